import test_tabs { css, open_tab, wait }
import ./playing {
  choose, enter, heading, leave_for_work, remarks, say, script, start_afresh, verdicts,
}

with test_tabs

test "a line is heard, picked up and answered" {
  tab = open_tab("/")
  say(tab, "Sorry. The toast is on fire!")
  expect script(tab) == [
    "Smoke pours from the toaster. Gerald leans in.",
    "Maggie Dennis, what’s that smell?",
    "Dennis Sorry. The toast is on fire!",
    "Gerald picks up “The toast is on fire”.",
    "Maggie Is breakfast meant to be black?",
  ]
  expect tab.value(css("#line")) == "" and tab.is_focused(css("#line"))
}

test "when the page says that once more should do it, it does" {
  tab = open_tab("/")
  choose(tab, ["Answer the phone"])
  for _ in 0..4 { say(tab, "Wrong number") }
  expect tab.texts(css(".direction"))[1..] == [
    "Gerald half listens. It hasn’t stuck yet.",
    "Gerald tilts his head. Once more should do it.",
    "Gerald picks up “Wrong number”.",
    "Gerald knows that one already.",
  ]
}

test "he isn't said to have heard a line before, when it's one that he made up himself" {
  tab = open_tab("/")
  say(tab, "Bob is tall! Sue is small!")
  leave_for_work(tab)
  choose(tab, ["Let Inspector Finch in"])
  say(tab, "Bob is small!")
  expect tab.texts(css(".direction"))[3] == "Gerald knows that one already."
}

test "a line with no words is refused, and kept to be mended" {
  line = each("?!", "&", "***", "+ _ °")
  tab = open_tab("/")
  say(tab, line)
  expect tab.is_visible("Type a word or two first.") and script(tab).size == 2
  expect tab.value(css("#line")) == line
  tab.type(css("#line"), "What?!")
  expect not tab.is_visible("Type a word or two first.")
}

test "a suggested line isn't heard until it's said, and doesn't outlast its scene" {
  tab = open_tab("/")
  tab.click("Give me a line")
  expect tab.value(css("#line")) == "The toast is on fire again!" and script(tab).size == 2
  choose(tab, ["Answer the phone"])
  expect tab.value(css("#line")) == ""
}

test "he splices two lines, and brings the result out at dinner after a pause" {
  tab = open_tab("/")
  say(tab, "The casserole is ready! The cat is disgusting!")
  leave_for_work(tab)
  expect tab.count(css("#line")) == 0
  tab.click("Sit down to dinner")
  wait(1s)
  expect script(tab).last() == "Dennis Well? How is my casserole?"
  wait(5s)
  expect script(tab)[3..] == [
    "Gerald The casserole is disgusting",
    "Dennis That’s it! It’s him or me! Saved in the scrapbook.",
  ]
  expect tab.texts(css("[role=log] .joint")) == ["is"]
  expect tab.texts(css("[role=log] .strand-1")) == ["disgusting"]
}

test "a question draws a gasp whatever follows its mark, and any other line only a laugh" {
  set_time_limit(120s)
  (line, verdict) = each(
    ("Is our vicar still drunk?!", "Gasp"),
    (`"Is our vicar still drunk?"`, "Gasp"),
    ("Is our vicar still drunk? 😀", "Gasp"),
    ("Is our vicar still drunk？", "Gasp"),
    ("Is our vicar still drunk???", "Gasp"),
    ("Is our vicar still drunk!", "Laugh"),
    ("Is our vicar still drunk? Tell me.", "Laugh"),
  )
  tab = open_tab("/")
  say(tab, "The vicar is drunk!")
  leave_for_work(tab)
  choose(tab, ["Sit down to dinner"])
  say(tab, line)
  expect remarks(tab) == ["The vicar is drunk"] and verdicts(tab) == [verdict]
}

test "lines that are typed in a hurry are all shown, in order" {
  tab = open_tab("/")
  for line in ["One", "Two"] { enter(tab, line) }

  wait(6s)
  expect tab.texts(css(".speech"))[1..] == [
    "Dennis One",
    "Maggie Is breakfast meant to be black?",
    "Dennis Two",
    "Maggie Whose fault is this?",
  ]
}

test "starting over asks first, and then he forgets everything" {
  tab = open_tab("/")
  say(tab, "Lovely casserole!")
  leave_for_work(tab)
  choose(tab, ["Sit down to dinner", "Scrapbook (1)", "Start over"])
  tab.press("escape")
  expect tab.count(css("article")) == 1
  start_afresh(tab)
  tab.reload()
  expect script(tab).size == 2 and tab.is_visible("Scrapbook") and tab.count(css("aside")) == 0
}

test "a half-typed line is still there after a look at the phrasebook" {
  tab = open_tab("/")
  tab.type(css("#line"), "I was just")
  choose(tab, ["Phrasebook", "The house"])
  expect tab.value(css("#line")) == "I was just"
}

test "a double click starts one scene, and the focus goes to the line" {
  tab = open_tab("/")
  tab.click("Answer the phone")
  expect tab.is_focused(css("#line"))
  tab.click("Lose the keys")
  wait(1s)
  expect heading(tab) == "Day 1 On the phone"
}

test "every part fits a phone, even with one enormous word" {
  tab = open_tab("/")
  tab.resize(360, 740)
  say(tab, "Casserole {"W".repeat(108)}!")
  expect not tab.overflows_horizontally(css("html"))
  leave_for_work(tab)
  for step in ["Listen at the door", "Sit down to dinner", "Scrapbook (1)", "Phrasebook"] {
    choose(tab, [step])
    expect not tab.overflows_horizontally(css("html"))
  }
}

test "random play never breaks the page" {
  tab = open_tab("/")
  say(tab, "The rent is late! My boss is a toad!")
  tab.run_random_steps(80)
}
