// Steps that the page tests share: playing, then reading the page, then its storage and its tabs.
import json
import test_tabs { BrowserTab, css, in_row, open_blank_tab, open_tab, wait }
import ./bookmarks { Bookmark }
import ./game { Game }

pub fn say(tab: BrowserTab, line: Str) {
  tab.type(css("#line"), line)
  tab.click("Say it")
  wait(6s)
}

// Says the line by keyboard, and doesn't wait for what follows it.
pub fn enter(tab: BrowserTab, line: Str) {
  tab.type(css("#line"), line)
  tab.press("enter")
}

pub fn choose(tab: BrowserTab, invitations: [Str]) {
  for invitation in invitations {
    tab.click(invitation)
    wait(6s)
  }
}

pub fn leave_for_work(tab: BrowserTab) {
  choose(tab, ["Leave for work", "Shut the door behind you"])
}

const through_the_night = ["Turn in for the night", "Switch off the lamp", "Burn the toast"]

// From the evening until he's alone in the dark.
pub fn go_to_bed(tab: BrowserTab) { choose(tab, through_the_night[..2]) }

// From bedtime to the toast.
pub fn sleep_until_morning(tab: BrowserTab) { choose(tab, through_the_night[1..]) }

// From the evening to the toast.
pub fn on_to_the_next_morning(tab: BrowserTab) { choose(tab, through_the_night) }

// From the evening to the next day's empty house, where any of the evening's scenes can follow.
pub fn on_to_the_next_evening(tab: BrowserTab) {
  on_to_the_next_morning(tab)
  leave_for_work(tab)
}

// Gives all that he mutters.
pub fn listen(tab: BrowserTab) -> List<Text> {
  tab.click("Listen at the door")
  wait(1m)
  mutters(tab)
}

pub fn forget_phrase(tab: BrowserTab, phrase: Str) {
  tab.click("Phrasebook")
  tab.click(in_row(phrase, "Forget it"))
  choose(tab, ["Yes, forget it", "The house"])
}

pub fn start_afresh(tab: BrowserTab) { choose(tab, ["Start over", "Forget it all"]) }

// He's taught two things about the vicar, and left alone with them.
pub fn teach_him(tab: BrowserTab) {
  say(tab, "The vicar is drunk!")
  say(tab, "Reverend Bell loves gin!")
  leave_for_work(tab)
}

pub fn win_over_the_vicar(tab: BrowserTab) {
  teach_him(tab)
  choose(tab, ["Let Rev. Bell in"])
  say(tab, "Do come in.")
  say(tab, "Have some tea.")
  choose(tab, ["Have Rev. Bell offer a cracker"])
}

pub fn cause_uproar(tab: BrowserTab) {
  win_over_the_vicar(tab)
  say(tab, "Are you drunk, vicar?")
}

pub fn script(tab: BrowserTab) -> List<Text> { tab.texts(css("[role=log] p")) }
pub fn directions(tab: BrowserTab) -> List<Text> { tab.texts(css(".direction")) }
pub fn remarks(tab: BrowserTab) -> List<Text> { tab.texts(css(".remark .quote")) }
pub fn verdicts(tab: BrowserTab) -> List<Text> { tab.texts(css(".retort .verdict")) }
pub fn mutters(tab: BrowserTab) -> List<Text> { tab.texts(css(".mutter .quote")) }
pub fn latest_phrases(tab: BrowserTab) -> List<Text> { tab.texts(css("aside li")) }
pub fn answer_buttons(tab: BrowserTab) -> List<Text> { tab.texts(css(".answers button")) }

pub fn heading(tab: BrowserTab) -> Text {
  [only] = tab.texts(css(".transcript h2")) else panic("there isn't just one scene")
  only
}

// The points of trust that the visitor has earned, and how many they need.
pub fn pips(tab: BrowserTab) -> (Int, Int) {
  (tab.count(css(".visit .earned")), tab.count(css(".visit .meter span")))
}

// Looks in the phrasebook, and goes back to the part of the page that was showing.
pub fn look_up(tab: BrowserTab, selector: Str) -> List<Text> {
  showing = tab.texts(css("[role=tab][aria-selected=true]"))[0]
  tab.click("Phrasebook")
  found = tab.texts(css(selector))
  tab.click(showing)
  found
}

pub fn column(tab: BrowserTab, title: Str) -> List<Text> {
  at = look_up(tab, "thead th").find_where(it => it == title) else panic("there's no such column")
  look_up(tab, "tbody tr > :nth-child({at + 1})")
}

pub fn phrases(tab: BrowserTab) -> List<Text> { column(tab, "Phrase") }
pub fn favorites(tab: BrowserTab) -> List<Text> { look_up(tab, ".favorites q") }

// The keys are written out, so that a change to the page's own can't lose old saves unnoticed.
const save_key = "parrot"
pub const bookmark_key = "parrot.door"

pub fn stored_save(tab: BrowserTab) -> Text {
  tab.stored(:local, save_key) else panic("it wasn't saved")
}

pub fn stored_game(tab: BrowserTab) -> Game { json.decode<Game>(stored_save(tab)) }

pub fn stored_bookmark(tab: BrowserTab) -> Bookmark? {
  json.decode<Bookmark?>(tab.stored(:local, bookmark_key) else "null")
}

// The page takes what's stored by these for another tab's move.
pub fn store_save(tab: BrowserTab, saved: Str) { tab.store(:local, save_key, Text(saved)) }
pub fn store_game(tab: BrowserTab, game: Game) { store_save(tab, json.encode(game)) }

pub fn open_game(game: Game) -> BrowserTab {
  tab = open_tab("/")
  store_game(tab, game)
  tab
}

// The page finds this save as it loads.
pub fn load_save(saved: Str) -> BrowserTab {
  tab = open_tab("/")
  store_save(tab, saved)
  tab.reload()
  tab
}

// A touch screen has to be there before the page loads.
pub fn open_phone(width: Int, height: Int, saved: Game? = none) -> BrowserTab {
  tab = open_blank_tab()
  tab.add_touch_screen()
  tab.resize(width, height)
  if saved is some(game) { store_game(tab, game) }
  tab.visit("/")
  tab
}
