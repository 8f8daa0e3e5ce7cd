// The ticket's cases for answers, uproars and the tea towel, played on the page.
import test_tabs { BrowserTab, css, open_tab, wait }
import ./playing { choose, leave_for_work, say, script }

with test_tabs

fn offered(tab: BrowserTab) -> List<Text> { tab.texts(css(".answers button")) }
fn remarks(tab: BrowserTab) -> List<Text> { tab.texts(css(".remark .quote")) }
fn verdicts(tab: BrowserTab) -> List<Text> { tab.texts(css(".retort .verdict")) }

fn listen(tab: BrowserTab) -> List<Text> {
  tab.click("Listen at the door")
  wait(1m)
  tab.texts(css(".mutter .quote"))
}

test "a remark can be answered once its retort has shown, and only once" {
  (label, direction) = each(
    ("Praise him", "Maggie slips Gerald a nut. That one is now a favorite."),
    ("Scold him", "Maggie wags a finger. Gerald won’t say that to Dennis again."),
  )
  tab = open_tab("/")
  say(tab, "Lovely casserole!")
  leave_for_work(tab)
  tab.click("Sit down to dinner")
  wait(2500ms)
  expect remarks(tab) == ["Lovely casserole"] and offered(tab).is_empty()
  wait(2s)
  expect offered(tab) == ["Praise him", "Scold him"]

  before = script(tab)
  choose(tab, [label])
  expect script(tab) == before + [direction] and tab.texts(css(".caption")) == [direction]
  expect offered(tab).is_empty() and tab.is_focused(css("#line"))
  tab.reload()
  expect offered(tab).is_empty()
}

test "the chance to answer outlasts a reload and a refused line, but not a line or the scene" {
  tab = open_tab("/")
  say(tab, "Lovely casserole!")
  leave_for_work(tab)
  choose(tab, ["Sit down to dinner"])
  tab.reload()
  say(tab, "?!")
  expect offered(tab).size == 2
  if each(true, false) { say(tab, "Hm.") } else { choose(tab, ["Let Gran in"]) }
  expect offered(tab).is_empty()
}

test "the second half of a double click on an answer doesn't start a scene" {
  tab = open_tab("/")
  say(tab, "Lovely casserole!")
  leave_for_work(tab)
  choose(tab, ["Sit down to dinner"])
  tab.click("Praise him")
  choose(tab, ["Watch the match"])
  expect tab.texts(css(".transcript h2")) == ["Day 1 At dinner"]
}

test "a fourth favorite pushes out the first, and he goes over the rest first" {
  tab = open_tab("/")
  say(tab, "Red apples! Green pears! Blue plums! Ripe figs!")
  leave_for_work(tab)
  steps: List<(List<Str>, Str, Text)> = [
    (["Sit down to dinner"], "Are the apples red?", "Red apples"),
    (["Watch the match"], "Are the pears green?", "Green pears"),
    (["Turn in for the night"], "Are the plums blue?", "Blue plums"),
    (["Switch off the lamp", "Burn the toast"], "Are the figs ripe?", "Ripe figs"),
  ]
  for (route, line, phrase) in steps {
    choose(tab, route)
    say(tab, line)
    expect remarks(tab) == [phrase] and verdicts(tab) == ["Gasp"]
    choose(tab, ["Praise him"])
  }

  leave_for_work(tab)
  expect listen(tab)[..3] == ["Green pears", "Blue plums", "Ripe figs"]
}
