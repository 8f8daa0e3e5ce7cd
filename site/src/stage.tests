import test_tabs { BrowserTab, css, open_tab, wait }
import ./playing { choose, leave_for_work, say }

with test_tabs

fn pose_of(tab: BrowserTab) -> Text { tab.attribute(css(".stage .parrot"), "class") else "" }

test "Gerald's pose follows what he's up to" {
  tab = open_tab("/")
  expect pose_of(tab).contains("idle")
  say(tab, "The casserole is disgusting!")
  expect pose_of(tab).contains("listening")
  leave_for_work(tab)
  tab.click("Sit down to dinner")
  expect pose_of(tab).contains("innocent")
  wait(2500ms)
  expect pose_of(tab).contains("performing")
  wait(2s)
  expect pose_of(tab).contains("smug")
}
