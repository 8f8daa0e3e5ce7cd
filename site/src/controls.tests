import test_tabs { BrowserTab, css, open_tab, wait }
import ./playing { cause_uproar, choose, heading, say, script }

with test_tabs

test "he doesn't learn half of the word at which a long line runs out of room" {
  tab = open_tab("/")
  say(tab, "{"Yes dear. ".repeat(11)}FETCH MY ASSISTANT")
  expect script(tab).size == 2
  expect tab.is_visible("A line can have 120 characters, and that has 128.")
  tab.type(css("#line"), "FETCH MY ASSISTANT")
  expect tab.count(css("form [role=alert]")) == 0
}

test "a line of any length is heard whole, or else is refused and kept whole to be mended" {
  (length, letter) = (each(119, 120, 121, 400), each("é", "𐐨"))
  line = "{letter.repeat(length - 1)}!"
  tab = open_tab("/")
  tab.paste(css("#line"), line)
  tab.click("Say it")
  wait(6s)

  expect tab.value(css("#line")) == if length <= 120 { "" } else { line }
  if length <= 120 {
    expect script(tab)[2] == "Dennis {line}" and tab.count(css("form [role=alert]")) == 0
  } else {
    expect script(tab).size == 2 and tab.has_text(css("form [role=alert]"), "120 characters")
  }
}

test "a line with no words is refused, and kept to be mended" {
  line = each("?!", "&", "***", "+ _ °")
  tab = open_tab("/")
  say(tab, line)
  expect tab.is_visible("Type a word or two first.") and script(tab).size == 2
  expect tab.value(css("#line")) == line
  tab.type(css("#line"), "What?!")
  expect not tab.is_visible("Type a word or two first.")
}

test "a suggested line isn't heard until it's said, and doesn't outlast its scene" {
  tab = open_tab("/")
  tab.click("Give me a line")
  expect tab.value(css("#line")) == "The toast is on fire again!" and script(tab).size == 2
  choose(tab, ["Answer the phone"])
  expect tab.value(css("#line")) == ""
}

test "a half-typed line is still there after a look at the phrasebook" {
  tab = open_tab("/")
  tab.type(css("#line"), "I was just")
  choose(tab, ["Phrasebook", "The house"])
  expect tab.value(css("#line")) == "I was just"
}

test "a double click starts one scene, and the focus goes to the line" {
  tab = open_tab("/")
  tab.click("Answer the phone")
  expect tab.is_focused(css("#line"))
  tab.click("Lose the keys")
  wait(1s)
  expect heading(tab) == "Day 1 On the phone"
}

fn empty_line(tab: BrowserTab) -> Text? { tab.attribute(css("#line"), "placeholder") }

test "the empty line says why nothing can be said, until the next scene" {
  tab = open_tab("/")
  cause_uproar(tab)
  expect empty_line(tab) == "Answer him first."
  choose(tab, ["Praise him"])
  expect empty_line(tab) == "There’s nothing more to be said."
  choose(tab, ["Turn in for the night"])
  expect empty_line(tab) == "Anything at all. He’s only a bird."
}
