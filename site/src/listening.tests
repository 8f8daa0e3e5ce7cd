import json
import test_tabs { BrowserTab, open_tab, wait }
import ./helpers { left_alone_with }
import ./playing {
  bookmark_key, choose, heading, leave_for_work, listen, mutters, open_game, phrases, say,
  start_afresh, stored_bookmark, stored_save,
}

with test_tabs

fn at_the_door() -> (BrowserTab, BrowserTab, List<Text>) {
  game = left_alone_with(["The vicar is drunk!", "The cat is asleep!", "Dennis is a fool!"])
  (open_game(game), open_tab("/"), game.unheard.map(id => game.memory.text(id)))
}

test "both tabs go to dinner, or to a new game, whether or not a mutter has just come" {
  set_time_limit(120s)
  (delay, is_starting_over) = (each(500ms, 600ms, 700ms), each(false, true))
  (first, second, _) = at_the_door()
  if is_starting_over { choose(second, ["Start over"]) }
  first.click("Listen at the door")
  wait(delay)
  choose(second, [if is_starting_over { "Forget it all" } else { "Sit down to dinner" }])

  expected = if is_starting_over { "Day 1 Burning the toast" } else { "Day 1 At dinner" }
  for tab in [first, second] {
    expect heading(tab) == expected
    tab.reload()
    expect heading(tab) == expected
  }

  expect stored_bookmark(second) is none
  if is_starting_over { expect stored_save(second) == json.encode(Game()) }
}

test "two tabs that listen at once both get each mutter, once and in order" {
  (first, second, all) = at_the_door()
  first.click("Listen at the door")
  wait(each(0ms, 1s))
  expect listen(second) == all and mutters(first) == all
}

test "a splice that one tab overheard stays in the phrasebook when another moves on" {
  (first, second, all) = at_the_door()
  first.click("Listen at the door")
  wait(6s)
  expect mutters(second) == ["The vicar is drunk", "The cat is asleep", "The vicar is a fool"]
  expect all.size > 4
  choose(second, ["Let Inspector Finch in"])
  first.reload()
  expect phrases(first).sorted()
    == ["Dennis is a fool", "The cat is asleep", "The vicar is a fool", "The vicar is drunk"]
}

test "a bookmark that's saved just after Start over skips none of the new game's mutters" {
  (first, second, _) = at_the_door()
  _ = listen(first)
  late = first.stored(:local, bookmark_key)
  first.close()
  start_afresh(second)
  second.store(:local, bookmark_key, late)

  say(second, "Oh bother! Good grief!")
  leave_for_work(second)
  expect mutters(second).is_empty()
  expect listen(second) == ["Oh bother", "Good grief"]
}

test "he can be overheard to the end when nothing more can be saved" {
  (tab, _, all) = at_the_door()
  tab.set_storage_full(true)
  expect listen(tab) == all
  choose(tab, ["Let Inspector Finch in"])
  expect phrases(tab).size == all.size
  expect tab.screen().split_text("couldn't be saved").list().size == 2
}
