import test_tabs { css, open_tab, wait }
import ./helpers { left_alone_with }
import ./playing { cause_uproar, choose, leave_for_work, open_game, say, start_afresh }

data Recorder { spoken: List<Text> = [] }

Recorder is Speaker {
  fn warm_up(edit self) {}
  fn speak(edit self, words: Str, volume: F64) { @spoken.push("{words} at {volume.to_fixed(1)}") }
  fn hush(edit self) { @spoken.push("hush") }
}

test "with the voice on, he mutters softly and performs loudly"
    with test_tabs, Speaker = Recorder {} {
  tab = open_tab("/")
  say(tab, "Lovely casserole! Fossil gravy money!")
  leave_for_work(tab)
  choose(tab, ["Voice", "Listen at the door", "Sit down to dinner", "Voice"])
  say(tab, "Is that fossil worth money?")
  expect tab.is_visible("Scrapbook (2)")
  expect Speaker.spoken == [
    "Lovely casserole at 0.4",
    "Fossil gravy money at 0.4",
    "hush",
    "Lovely casserole at 1.0",
    "hush",
  ]
}

test "the voice performs the phrase that he chose, and not another"
    with test_tabs, Speaker = Recorder {} {
  tab = open_tab("/")
  say(tab, "Big feet! Lovely casserole! Purple hat!")
  leave_for_work(tab)
  choose(tab, ["Voice", "Sit down to dinner"])
  expect Speaker.spoken == ["hush", "Lovely casserole at 1.0"]
}

test "the voice does no harm in a browser that has no voices" with test_tabs {
  tab = open_tab("/")
  say(tab, "Lovely casserole!")
  leave_for_work(tab)
  choose(tab, ["Voice", "Listen at the door", "Sit down to dinner", "Voice"])
  expect tab.is_visible("Scrapbook (1)")
}

// Like a real voice, it goes on after `speak` has returned. This one never gets to the end.
pub data Drawler { saying: Text? = none }

pub Drawler is Speaker {
  fn warm_up(edit self) {}
  fn speak(edit self, words: Str, volume: F64) { @saying = Text(words) }
  fn hush(edit self) { @saying = none }
}

test "the voice breaks off when a stranger walks in on a mutter"
    with test_tabs, Speaker = Drawler {} {
  tab = open_tab("/")
  say(tab, "The body is under the patio!")
  leave_for_work(tab)
  choose(tab, ["Voice"])
  tab.click("Listen at the door")
  wait(1s)
  expect Speaker.saying == "The body is under the patio"
  tab.click("Let Inspector Finch in")
  expect Speaker.saying is none
}

test "whatever he's saying, and however its scene ends, the voice ends with it"
    with test_tabs, Speaker = Drawler {} {
  tab = open_game(left_alone_with(["Lovely casserole!"]))
  choose(tab, ["Voice", each("Listen at the door", "Sit down to dinner")])
  expect Speaker.saying == "Lovely casserole"

  if each(true, false) { tab.click("Let Gran in") } else { start_afresh(tab) }
  expect tab.count(css("[role=log] .quote")) == 0
  expect Speaker.saying is none
}

// Chromium starts to look for its voices when it's first asked about them, and has none until then.
data SlowStarter { has_been_asked: Bool = false, spoken: List<Text> = [] }

SlowStarter is Speaker {
  fn warm_up(edit self) { @has_been_asked = true }

  fn speak(edit self, words: Str, volume: F64) {
    if @has_been_asked { @spoken.push(words) }
    @has_been_asked = true
  }

  fn hush(edit self) {}
}

test "the first thing that he says with the voice on is heard"
    with test_tabs, Speaker = SlowStarter {} {
  tab = open_tab("/")
  say(tab, "Oh bother! Good grief!")
  leave_for_work(tab)
  choose(tab, ["Voice", "Listen at the door"])
  expect Speaker.spoken == ["Oh bother", "Good grief"]
}

test "the voice breaks off under the tea towel, and when the audience storms out"
    with test_tabs, Speaker = Drawler {} {
  tab = open_tab("/")
  tab.click("Voice")
  cause_uproar(tab)
  expect Speaker.saying == "The vicar is drunk"
  tab.click(each("Cover him", "Praise him"))
  expect Speaker.saying is none
}
