import test_tabs { BrowserTab, css, open_tab, wait }
import ./playing { choose, leave_for_work, say }

with test_tabs

fn pose_of(tab: BrowserTab) -> Text { tab.attribute(css(".stage .parrot"), "class") else "" }

test "Gerald's pose follows what he's up to" {
  tab = open_tab("/")
  expect pose_of(tab).contains("idle")
  say(tab, "The casserole is disgusting!")
  expect pose_of(tab).contains("listening")
  leave_for_work(tab)
  tab.click("Sit down to dinner")
  expect pose_of(tab).contains("innocent")
  wait(2500ms)
  expect pose_of(tab).contains("performing")
  wait(2s)
  expect pose_of(tab).contains("smug")
}

test "the audience is shaken only once the remark has landed, and recovers once it's answered" {
  tab = open_tab("/")
  expect tab.count(css(".stage .figure")) == 2
  say(tab, "The casserole is ready! The cat is disgusting!")
  leave_for_work(tab)
  expect tab.count(css(".stage .figure")) == 0
  tab.click("Sit down to dinner")
  wait(2500ms)
  expect tab.count(css(".shaken")) == 0
  wait(2s)
  expect tab.count(css(".shaken")) == 1
  choose(tab, ["Scold him"])
  expect tab.count(css(".shaken")) == 0
}

test "after less than an uproar, everyone recovers at the next line" {
  tab = open_tab("/")
  say(tab, "Lovely casserole!")
  leave_for_work(tab)
  choose(tab, ["Sit down to dinner"])
  expect tab.count(css(".stage .flushed")) == 2
  say(tab, "Sorry.")
  expect tab.count(css(".stage .flushed")) == 0
}

test "the bubbles show who said what in the latest exchange" {
  tab = open_tab("/")
  say(tab, "The casserole is ready!")
  say(tab, "The cat is disgusting!")
  expect tab.texts(css(".speaker .bubble")) == ["The cat is disgusting!"]
  expect tab.texts(css(".audience .bubble")) == ["Whose fault is this?"]
  expect tab.texts(css(".caption")) == ["Gerald picks up “The cat is disgusting”."]

  leave_for_work(tab)
  choose(tab, ["Sit down to dinner"])
  expect tab.count(css(".speaker .bubble")) == 0
  expect tab.texts(css(".gerald .bubble")) == ["The casserole is disgusting"]
  expect tab.texts(css(".retort .verdict")) == ["Uproar"]
}

test "when he interrupts Maggie, it's her visitor who is drawn reacting" {
  tab = open_tab("/")
  expect tab.texts(css("form label")) == ["Dennis says"]
  say(tab, "Ancient fossil money!")
  leave_for_work(tab)
  choose(tab, ["Let Gran in", "Have Gran offer a cracker"])
  expect tab.texts(css("form label")) == ["Maggie says"]
  say(tab, "Is that fossil worth money?")
  expect tab.attribute(css(".shaken"), "data-person") == "gran"
  expect tab.attribute(css(".figure:not(.shaken)"), "data-person") == "maggie"
  expect tab.has_text(css(".retort"), "Fetch my solicitor!")
}

test "the caption goes once he speaks" {
  tab = open_tab("/")
  say(tab, "Dennis burnt the toast!")
  leave_for_work(tab)
  choose(tab, ["Sit down to dinner"])
  tab.type(css("#line"), "Who burnt the toast then?")
  tab.click("Say it")
  wait(1s)
  expect tab.texts(css(".caption")) == ["Gerald half listens. It hasn’t stuck yet."]
  wait(1s)
  expect tab.count(css(".gerald .bubble")) == 1 and tab.count(css(".caption")) == 0
  wait(5s)
  expect tab.texts(css(".retort .verdict")) == ["Uproar"] and tab.count(css(".caption")) == 0
}
