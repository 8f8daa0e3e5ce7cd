import test_tabs { css, open_tab }
import ./playing { say, script }

with test_tabs

test "he doesn't learn half of the word at which a long line runs out of room" {
  tab = open_tab("/")
  say(tab, "{"Yes dear. ".repeat(11)}FETCH MY ASSISTANT")
  expect script(tab).filter(line => line.contains("FETCH MY A”")).is_empty()
}
