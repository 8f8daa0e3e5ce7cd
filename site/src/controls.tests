import test_tabs { css, open_tab, wait }
import ./playing { say, script }

with test_tabs

test "he doesn't learn half of the word at which a long line runs out of room" {
  tab = open_tab("/")
  say(tab, "{"Yes dear. ".repeat(11)}FETCH MY ASSISTANT")
  expect script(tab).size == 2
  expect tab.is_visible("A line can have 120 characters, and that has 128.")
  tab.type(css("#line"), "FETCH MY ASSISTANT")
  expect tab.count(css("form [role=alert]")) == 0
}

test "a line of any length is heard whole, or else is refused and kept whole to be mended" {
  (length, letter) = (each(119, 120, 121, 400), each("é", "𐐨"))
  line = "{letter.repeat(length - 1)}!"
  tab = open_tab("/")
  tab.paste(css("#line"), line)
  tab.click("Say it")
  wait(6s)

  expect tab.value(css("#line")) == if length <= 120 { "" } else { line }
  if length <= 120 {
    expect script(tab)[2] == "Dennis {line}" and tab.count(css("form [role=alert]")) == 0
  } else {
    expect script(tab).size == 2 and tab.has_text(css("form [role=alert]"), "120 characters")
  }
}
