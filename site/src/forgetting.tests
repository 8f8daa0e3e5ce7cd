// Forgetting a phrase and teaching it again, played on the page.
import test_tabs { BrowserTab, css, in_row, open_tab, wait }
import ./playing {
  choose, column, directions, favorites, forget_phrase, go_to_bed, latest_phrases, leave_for_work,
  listen, look_up, open_phone, phrases, remarks, say, script, sleep_until_morning, stored_save,
  teach_him, verdicts,
}

with test_tabs

const drunk = "The vicar is drunk"
const setup = "Is our vicar still drunk?"

fn locked(tab: BrowserTab) -> List<Text> { look_up(tab, "tr:has(.forget:disabled) .phrase") }

test "a mistyped phrase is forgotten only after a yes, and never while he's alone" {
  tab = open_tab("/")
  say(tab, "The vicar is drnuk!")
  say(tab, "Reverend Bell loves gin!")
  before = stored_save(tab)
  tab.click("Phrasebook")
  tab.click(in_row("The vicar is drnuk", "Forget it"))
  expect tab.is_visible("Forget “The vicar is drnuk”?")
  choose(tab, ["No, keep it"])
  expect stored_save(tab) == before and phrases(tab).size == 2

  forget_phrase(tab, "The vicar is drnuk")
  for _ in 0..2 {
    expect phrases(tab) == ["Reverend Bell loves gin"] and look_up(tab, ".why-not").is_empty()
    expect latest_phrases(tab) == ["Reverend Bell loves gin needs practice"]
    tab.reload()
  }

  leave_for_work(tab)
  expect listen(tab) == ["Reverend Bell loves gin"]
  expect locked(tab) == ["Reverend Bell loves gin"]
  expect look_up(tab, ".why-not") == ["He can’t forget anything while he’s alone."]
}

test "a forgotten phrase is taught again by saying it, and then needs practice" {
  tab = open_tab("/")
  teach_him(tab)
  choose(tab, ["Sit down to dinner"])
  before = script(tab)
  forget_phrase(tab, drunk)
  expect script(tab) == before
  say(tab, setup)
  expect remarks(tab).is_empty() and latest_phrases(tab) == ["Reverend Bell loves gin"]

  say(tab, "The vicar is drunk.")
  expect script(tab).has("Gerald picks up “The vicar is drunk”.")
  tab.reload()
  expect latest_phrases(tab) == ["The vicar is drunk needs practice", "Reverend Bell loves gin"]
  choose(tab, ["Turn in for the night"])
  say(tab, setup)
  expect remarks(tab).is_empty()

  sleep_until_morning(tab)
  say(tab, setup)
  expect remarks(tab) == [drunk] and verdicts(tab) == ["Gasp"]
}

test "a forgotten favorite keeps its clipping, and isn't stale once it's taught again" {
  tab = open_tab("/")
  teach_him(tab)
  choose(tab, ["Sit down to dinner"])
  say(tab, setup)
  expect remarks(tab) == [drunk] and verdicts(tab) == ["Gasp"] and locked(tab) == [drunk]
  expect look_up(tab, ".why-not")
    == ["He can’t forget his latest remark while it can still be answered."]

  choose(tab, ["Praise him"])
  expect favorites(tab) == [drunk]
  forget_phrase(tab, drunk)
  expect look_up(tab, ".favorites").is_empty()
  choose(tab, ["Scrapbook (1)", "The evidence"])
  expect tab.texts(css("article :is(h3, .verdict, .answer, q)"))
    == [drunk, "Gasp", "Maggie praised him.", "The vicar is drunk!"]

  choose(tab, ["The house", "Turn in for the night"])
  say(tab, "The vicar is drunk.")
  expect phrases(tab) == [drunk, "Reverend Bell loves gin"]
  expect look_up(tab, "tbody tr:first-child > *")
    == [drunk, "Picked up", "0", "0", "", "", "Forget it"]

  sleep_until_morning(tab)
  leave_for_work(tab)
  choose(tab, ["Sit down to dinner"])
  say(tab, setup)
  expect remarks(tab) == [drunk] and verdicts(tab) == ["Gasp"]
}

test "forgetting a splice, or a phrase that he spliced, leaves him just the other three" {
  all: List<Text> = ["The cat is asleep", "The cat is drunk", "The vicar is asleep", drunk]
  lost = each("The cat is drunk", "The cat is asleep")
  tab = open_tab("/")
  say(tab, "The vicar is drunk!")
  say(tab, "The cat is asleep!")
  leave_for_work(tab)
  expect listen(tab).sorted() == all

  choose(tab, ["Sit down to dinner"])
  forget_phrase(tab, lost)
  kept = all.filter(it => it != lost)
  expect phrases(tab).sorted() == kept
  go_to_bed(tab)
  expect listen(tab).sorted() == kept and phrases(tab).sorted() == kept
  expect look_up(tab, ".secrets").is_empty()
}

test "a phrase that's forgotten before he practices it is never spliced" {
  tab = open_tab("/")
  say(tab, "The vicar is drunk!")
  say(tab, "The cat is asleep!")
  forget_phrase(tab, "The cat is asleep")
  leave_for_work(tab)
  expect look_up(tab, ".secrets").is_empty() and listen(tab) == [drunk]
}

test "a phrase that's taught again is still banned with whoever he was scolded for telling" {
  tab = open_tab("/")
  teach_him(tab)
  choose(tab, ["Sit down to dinner"])
  say(tab, setup)
  choose(tab, ["Scold him"])
  forget_phrase(tab, drunk)
  say(tab, "The vicar is drunk.")
  expect column(tab, "Banned with") == ["Dennis", ""]

  go_to_bed(tab)
  choose(tab, ["Answer the phone"])
  say(tab, setup)
  expect not remarks(tab).has(drunk)
  choose(tab, ["Burn the toast"])
  say(tab, setup)
  expect remarks(tab) == [drunk]
}

test "by keyboard, Escape and a stray Enter both keep the phrase, and a yes keeps the focus near" {
  tab = open_tab("/")
  say(tab, "Oh bother!")
  tab.click("Phrasebook")
  tab.focus("Forget it")
  for key in ["escape", "enter"] {
    tab.press("enter")
    expect tab.is_focused("No, keep it")
    tab.press(key)
    expect tab.is_focused("Forget it")
  }

  for key in ["enter", "tab", "enter"] { tab.press(key) }
  expect tab.count(css(".forget")) == 0 and tab.count(css(".phrasebook:focus-within")) == 1
}

test "on a phone it takes two taps, and the question fits even one enormous word" {
  tab = open_phone(360, 740)
  say(tab, "Casserole {"W".repeat(108)}!")
  tab.tap("Phrasebook")
  expect tab.bounding_box("Forget it").height >= 44.0
  tab.tap("Forget it")
  expect not tab.overflows_horizontally(css("html"))
    and not tab.overflows_horizontally(css("dialog"))
  tab.tap("Yes, forget it")
  expect tab.count(css(".forget")) == 0
}

test "a forgotten piece of a long outburst comes back only when it's said by itself" {
  opening = "If you burn that toast one more time I will leave you"
  tab = open_tab("/")
  say(tab, "{opening} for the milkman!")
  expect directions(tab).last() == "Gerald picks up “{opening}” and “for the milkman”."

  forget_phrase(tab, "for the milkman")
  say(tab, "{opening} for the milkman!")
  expect directions(tab).last() == "Gerald was told to forget some of that, and lets it go by."
  say(tab, "For the milkman.")
  expect directions(tab).last() == "Gerald picks up “For the milkman”."
}

test "a phrase can be forgotten from a search of the phrasebook, and no other goes with it" {
  tab = open_tab("/")
  say(tab, "The vicar is drunk!")
  say(tab, "The cat is asleep!")
  leave_for_work(tab)
  _ = listen(tab)
  choose(tab, ["Let Inspector Finch in", "Phrasebook"])
  tab.type("Search", "cat")
  wait(1s)
  expect phrases(tab) == ["The cat is drunk", "The cat is asleep"]

  forget_phrase(tab, "The cat is drunk")
  tab.reload()
  expect phrases(tab) == ["The vicar is asleep", "The cat is asleep", drunk]
}
