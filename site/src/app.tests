import test_tabs { css, open_tab }
import ./playing { choose, leave_for_work, say, script, start_afresh }

with test_tabs

test "starting over asks first, and then he forgets everything" {
  tab = open_tab("/")
  say(tab, "Lovely casserole!")
  leave_for_work(tab)
  choose(tab, ["Sit down to dinner", "Scrapbook (1)", "Start over"])
  tab.press("escape")
  expect tab.count(css("article")) == 1
  start_afresh(tab)
  tab.reload()
  expect script(tab).size == 2 and tab.is_visible("Scrapbook") and tab.count(css("aside")) == 0
}

test "every part fits a phone, even with one enormous word" {
  tab = open_tab("/")
  tab.resize(360, 740)
  say(tab, "Casserole {"W".repeat(108)}!")
  expect not tab.overflows_horizontally(css("html"))
  leave_for_work(tab)
  for step in ["Listen at the door", "Sit down to dinner", "Scrapbook (1)", "Phrasebook"] {
    choose(tab, [step])
    expect not tab.overflows_horizontally(css("html"))
  }
}

test "random play never breaks the page" {
  tab = open_tab("/")
  say(tab, "The rent is late! My boss is a toad!")
  tab.run_random_steps(80)
}
