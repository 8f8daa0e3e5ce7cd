// Answers, uproars and the tea towel, played on the page.
import test_tabs { BrowserTab, css, open_tab, wait }
import ./playing {
  answer_buttons, cause_uproar, choose, column, enter, favorites, heading, leave_for_work, listen,
  on_to_the_next_morning, open_phone, phrases, pips, remarks, say, script, sleep_until_morning,
  teach_him, verdicts, win_over_the_vicar,
}

with test_tabs

fn in_picture(tab: BrowserTab) -> Int { tab.count(css(".stage .figure")) }

fn can_say(tab: BrowserTab) -> Bool {
  expect tab.is_disabled(css("#line")) == tab.is_disabled("Say it")
  not tab.is_disabled("Say it")
}

const roof = "Rev. Bell Have you any money for the roof?"

test "a remark can be answered once its retort has shown, and only once" {
  (label, direction) = each(
    ("Praise him", "Maggie slips Gerald a nut. That one is now a favorite."),
    ("Scold him", "Maggie wags a finger. Gerald won’t say that to Dennis again."),
  )
  tab = open_tab("/")
  say(tab, "Lovely casserole!")
  leave_for_work(tab)
  tab.click("Sit down to dinner")
  wait(2500ms)
  expect remarks(tab) == ["Lovely casserole"] and answer_buttons(tab).is_empty()
  expect tab.has_text(css(".hint"), "Dennis is touchy")
  wait(2s)
  expect answer_buttons(tab) == ["Praise him", "Scold him"]
    and tab.has_text(css(".hint"), "Praise makes")

  before = script(tab)
  choose(tab, [label])
  expect script(tab) == before + [direction] and tab.texts(css(".caption")) == [direction]
  expect answer_buttons(tab).is_empty() and tab.is_focused(css("#line"))
  tab.reload()
  expect answer_buttons(tab).is_empty()
}

test "the chance to answer outlasts a reload and a refused line, but not a line or the scene" {
  tab = open_tab("/")
  say(tab, "Lovely casserole!")
  leave_for_work(tab)
  choose(tab, ["Sit down to dinner"])
  tab.reload()
  say(tab, "?!")
  expect answer_buttons(tab).size == 2
  if each(true, false) { say(tab, "Hm.") } else { choose(tab, ["Let Gran in"]) }
  expect answer_buttons(tab).is_empty()
}

test "the second half of a double click on an answer doesn't start a scene" {
  tab = open_tab("/")
  say(tab, "Lovely casserole!")
  leave_for_work(tab)
  choose(tab, ["Sit down to dinner"])
  tab.click("Praise him")
  choose(tab, ["Watch the match"])
  expect heading(tab) == "Day 1 At dinner"
}

fn draw_out_and_praise(tab: BrowserTab, line: Str, phrase: Text) {
  say(tab, line)
  expect remarks(tab) == [phrase] and verdicts(tab) == ["Gasp"]
  choose(tab, ["Praise him"])
}

test "a fourth favorite pushes out the first, and he goes over the rest first" {
  tab = open_tab("/")
  say(tab, "Red apples! Green pears! Blue plums! Ripe figs!")
  leave_for_work(tab)
  choose(tab, ["Sit down to dinner"])
  draw_out_and_praise(tab, "Are the apples red?", "Red apples")
  choose(tab, ["Watch the match"])
  draw_out_and_praise(tab, "Are the pears green?", "Green pears")
  choose(tab, ["Turn in for the night"])
  draw_out_and_praise(tab, "Are the plums blue?", "Blue plums")
  sleep_until_morning(tab)
  draw_out_and_praise(tab, "Are the figs ripe?", "Ripe figs")

  expect phrases(tab) == ["Ripe figs", "Blue plums", "Green pears", "Red apples"]
  expect column(tab, "Favorite") == ["★ Favorite", "★ Favorite", "★ Favorite", ""]
  expect favorites(tab) == ["Green pears", "Blue plums", "Ripe figs"]
  leave_for_work(tab)
  expect listen(tab)[..3] == ["Green pears", "Blue plums", "Ripe figs"]
}

test "an uproar stops the scene until a scolding, whose ban outlasts praise" {
  tab = open_tab("/")
  cause_uproar(tab)
  for _ in 0..2 {
    expect remarks(tab) == ["The vicar is drunk"] and verdicts(tab) == ["Uproar"]
    expect not script(tab).has(roof) and not can_say(tab)
    expect answer_buttons(tab) == ["Praise him", "Scold him", "Deny everything"]
    tab.reload()
  }

  before = script(tab)
  choose(tab, ["Scold him"])
  expect script(tab)
    == before + [
      "Dennis wags a finger. Gerald won’t say that to Rev. Bell again.",
      "Rev. Bell There is joy in heaven over one parrot that repents.",
      roof,
    ]
  expect can_say(tab) and answer_buttons(tab).is_empty()
  expect in_picture(tab) == 2 and tab.count(css(".shaken")) == 0
  expect tab.texts(css(".bubble"))
    == ["There is joy in heaven over one parrot that repents.", "Have you any money for the roof?"]

  on_to_the_next_morning(tab)
  say(tab, "Is our vicar still drunk?")
  expect remarks(tab) == ["The vicar is drunk"] and verdicts(tab) == ["Gasp"]
  expect answer_buttons(tab) == ["Praise him", "Scold him"]
  choose(tab, ["Praise him"])
  leave_for_work(tab)
  choose(tab, ["Let Rev. Bell in"])
  say(tab, "Are you drunk, vicar?")
  expect remarks(tab) == ["Reverend Bell loves gin"]
  tab.reload()
  expect phrases(tab) == ["Reverend Bell loves gin", "The vicar is drunk"]
  expect column(tab, "Favorite") == ["", "★ Favorite"]
  expect column(tab, "Banned with") == ["", "Rev. Bell"]
}

test "praise for an uproar drives the vicar out, and the phrase comes first that night" {
  tab = open_tab("/")
  cause_uproar(tab)
  choose(tab, ["Praise him"])
  for _ in 0..2 {
    expect script(tab).reversed()[..2]
      == ["Rev. Bell storms out.", "Rev. Bell The bishop shall hear of this! Good evening!"]
    expect not can_say(tab) and answer_buttons(tab).is_empty() and not script(tab).has(roof)
    expect in_picture(tab) == 1 and tab.attribute(css(".stage .figure"), "data-person") == "dennis"
    expect tab.count(css(".visit")) == 0
    tab.reload()
  }

  choose(tab, ["Turn in for the night"])
  say(tab, "Sleep tight!")
  choose(tab, ["Switch off the lamp"])
  expect listen(tab)[..2] == ["The vicar is drunk", "Sleep tight"]
  choose(tab, ["Burn the toast"])
  say(tab, "Good morning.")
  expect remarks(tab) == ["The vicar is drunk"] and verdicts(tab) == ["Shrug"]
}

test "the vicar believes one denial, and storms out at the second" {
  tab = open_tab("/")
  cause_uproar(tab)
  choose(tab, ["Deny everything"])
  expect script(tab).reversed()[..2]
    == [roof, "Rev. Bell Then I’m hearing voices. How very encouraging."]
  expect script(tab).reversed()[2].starts_with("Dennis denies everything. Gerald ")
  say(tab, "Any gin, Reverend?")
  expect remarks(tab) == ["The vicar is drunk", "Reverend Bell loves gin"]
  expect verdicts(tab) == ["Uproar"]
  choose(tab, ["Deny everything"])
  expect script(tab).last() == "Rev. Bell storms out." and not can_say(tab)
  expect phrases(tab) == ["Reverend Bell loves gin", "The vicar is drunk"]
  expect column(tab, "Favorite") == ["", ""] and column(tab, "Banned with") == ["", ""]
}

test "moving on from an uproar makes the audience storm out, and the next scene says so" {
  tab = open_tab("/")
  cause_uproar(tab)
  choose(tab, ["Turn in for the night"])
  expect script(tab)[1]
    == "Rev. Bell got no answer, and stormed out: “The bishop shall hear of this! Good evening!”"
  expect can_say(tab) and answer_buttons(tab).is_empty()
}

test "when Dennis storms out, Gerald doesn't rehearse, and Dennis is back for the next scene" {
  tab = open_tab("/")
  say(tab, "Dennis burnt the toast!")
  leave_for_work(tab)
  choose(tab, ["Sit down to dinner"])
  say(tab, "Who burnt the toast?")
  expect verdicts(tab) == ["Uproar"]
  choose(tab, ["Praise him"])
  expect script(tab).last() == "Dennis storms out." and in_picture(tab) == 1
  expect column(tab, "Rehearsed") == ["1"]

  choose(tab, ["Turn in for the night"])
  expect tab.count(css(".stage [data-person=dennis]")) == 1 and can_say(tab)
  sleep_until_morning(tab)
  leave_for_work(tab)
  choose(tab, ["Sit down to dinner"])
  expect heading(tab) == "Day 2 At dinner"
}

test "a line that's typed before an uproar has shown isn't said, and is kept for afterward" {
  tab = open_tab("/")
  win_over_the_vicar(tab)
  for line in ["Are you drunk, vicar?", "More tea!"] {
    expect can_say(tab)
    enter(tab, line)
  }

  expect verdicts(tab) == ["Uproar"] and not can_say(tab) and tab.count(css("[role=alert]")) == 0
  choose(tab, ["Scold him"])
  expect tab.value(css("#line")) == "More tea!" and not script(tab).has("Dennis More tea!")
}

test "an uproar can be answered by keys alone, and not by a stray one" {
  tab = open_tab("/")
  cause_uproar(tab)
  for key in ["space", "enter"] { tab.press(key) }
  expect answer_buttons(tab).size == 3
  if each(true, false) {
    for key in ["tab", "tab", "enter"] { tab.press(key) }
    expect can_say(tab) and tab.is_focused(css("#line"))
  } else {
    for key in ["tab", "space"] { tab.press(key) }
    expect not can_say(tab) and tab.is_focused(css(".handling"))
  }

  expect answer_buttons(tab).is_empty()
}

fn is_drawn_covered(tab: BrowserTab) -> Bool { tab.count(css("svg .towel")) == 1 }

test "under the tea towel he learns, but makes no friends and no remarks" {
  tab = open_tab("/")
  teach_him(tab)
  choose(tab, ["Let Rev. Bell in", "Cover him"])
  say(tab, "Do come in.")
  expect pips(tab) == (0, 3) and tab.is_disabled("Have Rev. Bell offer a cracker")
  expect script(tab).has("Under the tea towel, Gerald makes no friends.")
  choose(tab, ["Uncover him"])
  say(tab, "Have some tea.")
  say(tab, "Take a seat.")
  choose(tab, ["Have Rev. Bell offer a cracker"])
  expect pips(tab) == (3, 3)

  choose(tab, ["Cover him"])
  expect tab.has_text(css(".visit"), "He’ll talk in front of Rev. Bell, once he’s uncovered.")
  say(tab, "Are you drunk, vicar?")
  say(tab, "Mind the step!")
  expect script(tab).has("Gerald picks up “Mind the step”.")
  choose(tab, ["Uncover him"])
  expect remarks(tab).is_empty()
  say(tab, "Are you drunk, vicar?")
  expect remarks(tab) == ["The vicar is drunk"] and verdicts(tab) == ["Uproar"]
}

test "his standard falls under the tea towel, which stays on until he's left alone" {
  tab = open_tab("/")
  teach_him(tab)
  expect not tab.is_visible("Cover him")
  choose(tab, ["Sit down to dinner", "Cover him"])
  for line in ["One.", "Two.", "Three."] { say(tab, line) }
  expect remarks(tab).is_empty() and is_drawn_covered(tab)
  choose(tab, ["Uncover him"])
  say(tab, "Four.")
  expect remarks(tab) == ["Reverend Bell loves gin"] and not is_drawn_covered(tab)

  choose(tab, ["Cover him", "Turn in for the night"])
  tab.reload()
  expect is_drawn_covered(tab) and tab.is_visible("Uncover him")
  choose(tab, ["Switch off the lamp"])
  expect script(tab)[1..] == ["Gerald shakes off the tea towel."]
  expect listen(tab).sorted() == ["Reverend Bell loves gin", "The vicar is drunk"]
  choose(tab, ["Burn the toast"])
  expect not is_drawn_covered(tab) and tab.is_visible("Cover him")
}

test "the tea towel is no answer, and he's never seen to speak from under it" {
  tab = open_tab("/")
  win_over_the_vicar(tab)
  enter(tab, "Are you drunk, vicar?")
  wait(each(100ms, 6s))
  for label in ["Cover him", "Uncover him"] {
    tab.click(label)
    expect remarks(tab) == ["The vicar is drunk"] and tab.count(css(".gerald .bubble")) == 0
    expect answer_buttons(tab).size == 3 and not can_say(tab)
  }

  choose(tab, ["Praise him", "Cover him"])
  expect is_drawn_covered(tab) and in_picture(tab) == 1
}

test "on a phone, the tea towel and an answer each take a tap, and nothing runs off the screen" {
  tab = open_phone(360, 740)
  cause_uproar(tab)
  expect tab.bounding_box("Deny everything").height >= 44.0
  for label in ["Cover him", "Uncover him", "Praise him", "Phrasebook"] {
    tab.tap(label)
    wait(6s)
    expect not tab.overflows_horizontally(css("html"))
  }

  expect favorites(tab) == ["The vicar is drunk"]
}
