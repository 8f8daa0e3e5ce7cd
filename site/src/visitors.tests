import json
import test_tabs { BrowserTab, css, open_tab }
import ./helpers { left_alone_with }
import ./playing {
  cause_uproar, choose, go_to_bed, heading, leave_for_work, on_to_the_next_evening, pips, say,
  script, store_save,
}

with test_tabs

test "he says nothing to the vicar until a cracker and two calm lines have won him over" {
  tab = open_tab("/")
  say(tab, "Damn the sermon!")
  leave_for_work(tab)
  choose(tab, ["Let Rev. Bell in"])
  expect pips(tab) == (0, 3)
  say(tab, "What a sermon.")
  expect pips(tab) == (1, 3)
  say(tab, "WHAT A SERMON")
  expect pips(tab) == (0, 3)
  expect script(tab).has("Shouting! Gerald backs away from Rev. Bell.")
  choose(tab, ["Have Rev. Bell offer a cracker"])
  expect pips(tab) == (1, 3) and tab.is_disabled("Have Rev. Bell offer a cracker")
  say(tab, "A fine sermon.")
  say(tab, "A very fine sermon.")
  expect pips(tab) == (2, 3) and tab.count(css(".remark")) == 0

  go_to_bed(tab)
  choose(tab, ["Lose the keys"])
  leave_for_work(tab)
  expect tab.attribute(css("[aria-label='Let Rev. Bell in'] .meter"), "aria-label")
    == "Trust: 2 of 3"
  choose(tab, ["Let Rev. Bell in", "Have Rev. Bell offer a cracker"])
  expect tab.has_text(css(".visit"), "He’ll talk in front of Rev. Bell.")
  say(tab, "About your sermon.")
  expect tab.count(css(".remark")) == 1
}

test "a calm OK wins trust, and a NO loses it" {
  tab = open_tab("/")
  leave_for_work(tab)
  choose(tab, ["Let Rev. Bell in"])
  say(tab, "Do come in.")
  say(tab, "OK.")
  expect pips(tab) == (2, 3) and not script(tab).any(line => line.contains("picks up"))
  say(tab, "NO")
  expect pips(tab) == (1, 3) and script(tab).has("Gerald picks up “NO”.")
}

// Says each line in turn, and gives the visitor's trust after each.
fn trust_after(tab: BrowserTab, lines: [Str]) -> List<Int> {
  var points = List<Int>()
  for line in lines {
    say(tab, line)
    points.push(pips(tab).0)
  }

  points
}

test "two shouted words in a row frighten him, but initials beside a TV or a number don't" {
  tab = open_tab("/")
  leave_for_work(tab)
  choose(tab, ["Let Inspector Finch in", "Have Inspector Finch offer a cracker"])
  expect pips(tab) == (1, 7)
  lines = ["GET OUT of my house", "Watch BBC TV", "At 6 PM", "GET A LIFE you silly old fool"]
  expect trust_after(tab, lines) == [0, 1, 2, 1]
  expect script(tab).has("Gerald picks up “GET OUT”.")
}

test "initials that are apart are calm, and one shouted word after an I isn't" {
  tab = open_tab("/")
  leave_for_work(tab)
  choose(tab, ["Let Rev. Bell in"])
  expect trust_after(tab, ["the BBC and ITV", "OK", "I DO"]) == [1, 2, 1]
}

test "each visitor comes once an evening" {
  tab = open_tab("/")
  expect tab.count(css(".visitor")) == 0
  leave_for_work(tab)
  expect tab.count(css(".visitor")) == 6
  choose(tab, ["Let Gran in", "Let Mr. Grimsby in"])
  expect tab.texts(css(".visitor b")) == ["Mrs. Pry", "Rev. Bell", "Ms. Sharp", "Inspector Finch"]
}

test "a visitor who stormed out stays away for one day, and the doorstep says why" {
  tab = open_tab("/")
  cause_uproar(tab)
  if each(true, false) { choose(tab, ["Praise him"]) }
  expect tab.count(css(".excuse")) == 0

  on_to_the_next_evening(tab)
  tab.reload()
  expect tab.is_disabled("Let Rev. Bell in")
  expect tab.texts(css(".visitor:disabled :is(b, small)")) == ["Rev. Bell", "Stormed out yesterday"]

  on_to_the_next_evening(tab)
  expect tab.count(css(".excuse")) == 0
  choose(tab, ["Let Rev. Bell in"])
  expect heading(tab) == "Day 3 The vicar calls" and pips(tab) == (3, 3)
}

test "a visitor who stayed after an uproar can come the next day" {
  tab = open_tab("/")
  cause_uproar(tab)
  choose(tab, [each("Scold him", "Deny everything")])
  on_to_the_next_evening(tab)
  expect not tab.is_disabled("Let Rev. Bell in")
}

fn doorstep_fits(tab: BrowserTab) -> Bool {
  (top, doorstep) = (tab.bounding_box(css("#top")).y, tab.bounding_box(css(".doorstep")))
  tab.count(css(".visitor")) >= 5 and doorstep.y + doorstep.height - top <= 800.0
}

test "in a window of 1280 by 800, the doorstep fits all through a visit, and at dinner" {
  tab = open_tab("/")
  tab.resize(1280, 800)
  always(() => tab.count(css(".visit")) == 0 or doorstep_fits(tab), () => cause_uproar(tab))
  expect tab.is_visible("Deny everything") and doorstep_fits(tab)
  choose(tab, ["Sit down to dinner"])
  expect doorstep_fits(tab)
}

test "it fits even with a refused line, and with everyone else staying away" {
  walkouts = `[["gran",1],["neighbor",1],["vicar",1],["landlord",1],["boss",1]]`
  saved = json.encode(left_alone_with([]))
    .replace(`"day":1`, `"day":2`)
    .replace(`"walkouts":[]`, "\"walkouts\":{walkouts}")
  tab = open_tab("/")
  tab.resize(1280, 800)
  store_save(tab, saved)
  choose(tab, ["Let Inspector Finch in"])
  say(tab, "?!")
  expect tab.count(css(".excuse")) == 5 and tab.is_visible("Type a word or two first.")
  expect doorstep_fits(tab)
}
