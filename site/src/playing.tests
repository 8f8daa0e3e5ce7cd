// Steps that the page tests share.
import test_tabs { BrowserTab, css, wait }

pub fn say(tab: BrowserTab, line: Str) {
  tab.type(css("#line"), line)
  tab.click("Say it")
  wait(6s)
}

pub fn choose(tab: BrowserTab, invitations: [Str]) {
  for invitation in invitations {
    tab.click(invitation)
    wait(6s)
  }
}

pub fn leave_for_work(tab: BrowserTab) {
  choose(tab, ["Leave for work", "Shut the door behind you"])
}

pub fn script(tab: BrowserTab) -> List<Text> { tab.texts(css("[role=log] p")) }
