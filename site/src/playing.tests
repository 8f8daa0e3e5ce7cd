// Steps that the page tests share.
import test_tabs { BrowserTab, css, wait }

pub fn say(tab: BrowserTab, line: Str) {
  tab.type(css("#line"), line)
  tab.click("Say it")
  wait(6s)
}

pub fn choose(tab: BrowserTab, invitations: [Str]) {
  for invitation in invitations {
    tab.click(invitation)
    wait(6s)
  }
}

pub fn leave_for_work(tab: BrowserTab) {
  choose(tab, ["Leave for work", "Shut the door behind you"])
}

// He's taught two things about the vicar, and left alone with them.
pub fn teach_him(tab: BrowserTab) {
  say(tab, "The vicar is drunk!")
  say(tab, "Reverend Bell loves gin!")
  leave_for_work(tab)
}

pub fn win_over_the_vicar(tab: BrowserTab) {
  teach_him(tab)
  choose(tab, ["Let Rev. Bell in"])
  say(tab, "Do come in.")
  say(tab, "Have some tea.")
  choose(tab, ["Have Rev. Bell offer a cracker"])
}

pub fn cause_uproar(tab: BrowserTab) {
  win_over_the_vicar(tab)
  say(tab, "Are you drunk, vicar?")
}

pub fn script(tab: BrowserTab) -> List<Text> { tab.texts(css("[role=log] p")) }
pub fn remarks(tab: BrowserTab) -> List<Text> { tab.texts(css(".remark .quote")) }
pub fn verdicts(tab: BrowserTab) -> List<Text> { tab.texts(css(".retort .verdict")) }

pub fn listen(tab: BrowserTab) -> List<Text> {
  tab.click("Listen at the door")
  wait(1m)
  tab.texts(css(".mutter .quote"))
}
