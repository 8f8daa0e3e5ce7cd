import test_tabs { css, open_tab, wait }
import ./helpers { left_alone_with }
import ./playing { bookmark_key, choose, leave_for_work, listen, mutters, open_game, phrases, say }

with test_tabs

test "a reload at the door loses no mutter, and repeats none" {
  tab = open_tab("/")
  say(tab, "Oh bother! Good grief!")
  leave_for_work(tab)
  tab.click("Listen at the door")
  wait(1s)
  tab.reload()
  choose(tab, ["Listen at the door"])
  expect mutters(tab) == ["Oh bother", "Good grief"]
}

test "he can be overheard to the end when nothing more can be saved" {
  game = left_alone_with(["The vicar is drunk!", "The cat is asleep!", "Dennis is a fool!"])
  (tab, all) = (open_game(game), game.unheard.map(id => game.memory.text(id)))
  tab.set_storage_full(true)
  expect listen(tab) == all
  choose(tab, ["Let Inspector Finch in"])
  expect phrases(tab).size == all.size
  expect tab.screen().split_text("couldn't be saved").list().size == 2
}

test "a bookmark that can't be read counts for nothing, and brings no warning" {
  tab = open_tab("/")
  say(tab, "Oh bother! Good grief!")
  leave_for_work(tab)
  tab.click("Listen at the door")
  wait(1s)
  expect mutters(tab) == ["Oh bother"]

  tab.store(:local, bookmark_key, "junk")
  tab.reload()
  expect tab.count(css(".alert")) == 0 and mutters(tab).is_empty()
  expect listen(tab) == ["Oh bother", "Good grief"]
}
