// Every tab plays the same game. test/two_tabs.mjs has the clash that only a real browser can show.
import json
import test_tabs { BrowserTab, css, open_tab, wait }
import ./answers { Answer }
import ./game { Game }
import ./helpers { go_through, left_alone_with }
import ./house { saved_game }
import ./playing {
  answer_buttons, bookmark_key, cause_uproar, choose, forget_phrase, heading, latest_phrases,
  leave_for_work, listen, mutters, open_game, phrases, say, script, start_afresh, store_game,
  store_save, stored_bookmark, stored_game, stored_save,
}
import ./scenes { Scene }
import ./voice { Drawler, Speaker }

with test_tabs

test "the game survives a reload in mid-joke, and two tabs play the same one" {
  (first, second) = (open_tab("/"), open_tab("/"))
  first.type(css("#line"), "Oh bother!")
  first.click("Say it")
  first.reload()
  expect script(first).size == 5
  say(second, "Good grief!")
  say(first, "Blast!")
  expect script(first).size == 11 and script(second) == script(first)
  choose(second, ["Answer the phone"])
  expect script(first) == script(second)
}

test "each answer makes that one move, and a second tab can't answer again" {
  answer = each(Answer.all)
  (first, second) = (open_tab("/"), open_tab("/"))
  cause_uproar(first)
  var game = saved_game(first)
  expect second.is_disabled("Say it") and answer_buttons(second).size == 3

  choose(second, [answer.label])
  game.answer(answer)
  expect saved_game(first) == game and answer_buttons(first).size == 0
  expect script(first) == script(second)
}

test "forgetting makes that one move, and a second tab sees it" {
  (first, second) = (open_tab("/"), open_tab("/"))
  cause_uproar(first)
  var game = saved_game(first)
  forget_phrase(second, "Reverend Bell loves gin")
  game.forget(1)
  expect saved_game(first) == game and latest_phrases(first) == ["The vicar is drunk"]
}

// Two tabs outside the empty room, and all that he will mutter in it.
fn at_the_door() -> (BrowserTab, BrowserTab, List<Text>) {
  game = left_alone_with(["The vicar is drunk!", "The cat is asleep!", "Dennis is a fool!"])
  (open_game(game), open_tab("/"), game.unheard.map(id => game.memory.text(id)))
}

test "both tabs go to dinner, or to a new game, whether or not a mutter has just come" {
  set_time_limit(120s)
  (delay, is_starting_over) = (each(500ms, 600ms, 700ms), each(false, true))
  (first, second, _) = at_the_door()
  if is_starting_over { choose(second, ["Start over"]) }
  first.click("Listen at the door")
  wait(delay)
  choose(second, [if is_starting_over { "Forget it all" } else { "Sit down to dinner" }])

  expected = if is_starting_over { "Day 1 Burning the toast" } else { "Day 1 At dinner" }
  for tab in [first, second] {
    expect heading(tab) == expected
    tab.reload()
    expect heading(tab) == expected
  }

  expect stored_bookmark(second) is none
  if is_starting_over { expect stored_save(second) == json.encode(Game()) }
}

test "two tabs that listen at once both get each mutter, once and in order" {
  (first, second, all) = at_the_door()
  first.click("Listen at the door")
  wait(each(0ms, 1s))
  expect listen(second) == all and mutters(first) == all
}

test "a splice that one tab overheard stays in the phrasebook when another moves on" {
  (first, second, all) = at_the_door()
  first.click("Listen at the door")
  wait(6s)
  expect mutters(second) == ["The vicar is drunk", "The cat is asleep", "The vicar is a fool"]
  expect all.size > 4
  choose(second, ["Let Inspector Finch in"])
  first.reload()
  expect phrases(first).sorted()
    == ["Dennis is a fool", "The cat is asleep", "The vicar is a fool", "The vicar is drunk"]
}

test "a bookmark that's saved just after Start over skips none of the new game's mutters" {
  (first, second, _) = at_the_door()
  _ = listen(first)
  late = first.stored(:local, bookmark_key)
  first.close()
  start_afresh(second)
  second.store(:local, bookmark_key, late)

  say(second, "Oh bother! Good grief!")
  leave_for_work(second)
  expect mutters(second).is_empty()
  expect listen(second) == ["Oh bother", "Good grief"]
}

// A tab that was frozen, or that Back returns to, gets all of another tab's moves at once.
test "a tab that was left at the door can listen again once another has played on to the night" {
  var game = left_alone_with(["Oh bother!"])
  tab = open_game(game)
  choose(tab, ["Listen at the door"])
  go_through(edit game, [:lights_out, :asleep])
  store_game(tab, game)
  wait(20s)
  expect tab.count(css(".listen")) == 1 and mutters(tab).is_empty()
  choose(tab, ["Listen at the door"])
  expect mutters(tab) == ["Oh bother"]
}

const routes: List<List<Scene>> = [
  [],
  [:lights_out, :asleep],
  [:lights_out, :asleep, :toast, :leaving, :out_at_work],
]

test "whichever rehearsal a tab catches up with, and whenever, all of it can be overheard" {
  (route, time_at_door) = (each(routes), each(1s, 20s))
  tab = open_game(left_alone_with(["Oh bother! Good grief!"]))
  tab.click("Listen at the door")
  wait(time_at_door)

  // The other tab has started over, so it may even be the same scene of the same day.
  var game = left_alone_with(["Big feet! Purple hat!"])
  go_through(edit game, route)
  store_game(tab, game)
  wait(20s)
  if not route.is_empty() { choose(tab, ["Listen at the door"]) }
  expect mutters(tab) == game.unheard.map(id => game.memory.text(id))
}

test "the question is withdrawn if another tab leaves him alone or starts over" {
  (first, second) = (open_tab("/"), open_tab("/"))
  say(first, "Oh bother!")
  choose(first, ["Phrasebook", "Forget it"])
  expect first.is_visible("Yes, forget it")
  if each(true, false) { leave_for_work(second) } else { start_afresh(second) }
  expect not first.is_visible("Yes, forget it")
}

test "a yes never reaches another game's phrase, even if this tab didn't see the new game begin" {
  tab = open_tab("/")
  say(tab, "Good grief!")
  other_game = stored_save(tab)
  start_afresh(tab)
  say(tab, "Oh bother!")
  choose(tab, ["Phrasebook", "Forget it"])
  store_save(tab, other_game)
  wait(1s)
  expect not tab.is_visible("Yes, forget it")

  forget_phrase(tab, "Good grief")
  expect phrases(tab).is_empty()
}

test "whatever he's saying, the voice ends when another tab ends its scene"
    with Speaker = Drawler {} {
  tab = open_game(left_alone_with(["Lovely casserole!"]))
  choose(tab, ["Voice", each("Listen at the door", "Sit down to dinner")])
  expect Speaker.saying == "Lovely casserole"

  var game = stored_game(tab)
  game.go(:gran, 1)
  store_game(tab, game)
  expect tab.count(css("[role=log] .quote")) == 0
  expect Speaker.saying is none
}
