import test_tabs { css, open_tab, wait }
import ./playing { choose, directions, enter, leave_for_work, say, script }

with test_tabs

test "a line is heard, picked up and answered" {
  tab = open_tab("/")
  say(tab, "Sorry. The toast is on fire!")
  expect script(tab) == [
    "Smoke pours from the toaster. Gerald leans in.",
    "Maggie Dennis, what’s that smell?",
    "Dennis Sorry. The toast is on fire!",
    "Gerald picks up “The toast is on fire”.",
    "Maggie Is breakfast meant to be black?",
  ]
  expect tab.value(css("#line")) == "" and tab.is_focused(css("#line"))
}

test "when the page says that once more should do it, it does" {
  tab = open_tab("/")
  choose(tab, ["Answer the phone"])
  for _ in 0..4 { say(tab, "Wrong number") }
  expect directions(tab)[1..] == [
    "Gerald half listens. It hasn’t stuck yet.",
    "Gerald tilts his head. Once more should do it.",
    "Gerald picks up “Wrong number”.",
    "Gerald knows that one already.",
  ]
}

test "he isn't said to have heard a line before, when it's one that he made up himself" {
  tab = open_tab("/")
  say(tab, "Bob is tall! Sue is small!")
  leave_for_work(tab)
  choose(tab, ["Let Inspector Finch in"])
  say(tab, "Bob is small!")
  expect directions(tab)[3] == "Gerald knows that one already."
}

test "he splices two lines, and brings the result out at dinner after a pause" {
  tab = open_tab("/")
  say(tab, "The casserole is ready! The cat is disgusting!")
  leave_for_work(tab)
  expect tab.count(css("#line")) == 0
  tab.click("Sit down to dinner")
  wait(1s)
  expect script(tab).last() == "Dennis Well? How is my casserole?"
  wait(5s)
  expect script(tab)[3..] == [
    "Gerald The casserole is disgusting",
    "Dennis That’s it! It’s him or me! Saved in the scrapbook.",
  ]
  expect tab.texts(css("[role=log] .joint")) == ["is"]
  expect tab.texts(css("[role=log] .strand-1")) == ["disgusting"]
}

test "lines that are typed in a hurry are all shown, in order" {
  tab = open_tab("/")
  for line in ["One", "Two"] { enter(tab, line) }

  wait(6s)
  expect tab.texts(css(".speech"))[1..] == [
    "Dennis One",
    "Maggie Is breakfast meant to be black?",
    "Dennis Two",
    "Maggie Whose fault is this?",
  ]
}
