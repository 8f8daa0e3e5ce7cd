import test_tabs { css, open_tab, wait }
import ./helpers { played_for }
import ./playing {
  choose, enter, favorites, heading, leave_for_work, load_save, on_to_the_next_evening, open_game,
  phrases, remarks, say, script, start_afresh, store_save, stored_save, verdicts,
}

with test_tabs

test "a line is heard, picked up and answered" {
  tab = open_tab("/")
  say(tab, "Sorry. The toast is on fire!")
  expect script(tab) == [
    "Smoke pours from the toaster. Gerald leans in.",
    "Maggie Dennis, what’s that smell?",
    "Dennis Sorry. The toast is on fire!",
    "Gerald picks up “The toast is on fire”.",
    "Maggie Is breakfast meant to be black?",
  ]
  expect tab.value(css("#line")) == "" and tab.is_focused(css("#line"))
}

test "when the page says that once more should do it, it does" {
  tab = open_tab("/")
  choose(tab, ["Answer the phone"])
  for _ in 0..4 { say(tab, "Wrong number") }
  expect tab.texts(css(".direction"))[1..] == [
    "Gerald half listens. It hasn’t stuck yet.",
    "Gerald tilts his head. Once more should do it.",
    "Gerald picks up “Wrong number”.",
    "Gerald knows that one already.",
  ]
}

test "he isn't said to have heard a line before, when it's one that he made up himself" {
  tab = open_tab("/")
  say(tab, "Bob is tall! Sue is small!")
  leave_for_work(tab)
  choose(tab, ["Let Inspector Finch in"])
  say(tab, "Bob is small!")
  expect tab.texts(css(".direction"))[3] == "Gerald knows that one already."
}

test "a line with no words is refused, and kept to be mended" {
  line = each("?!", "&", "***", "+ _ °")
  tab = open_tab("/")
  say(tab, line)
  expect tab.is_visible("Type a word or two first.") and script(tab).size == 2
  expect tab.value(css("#line")) == line
  tab.type(css("#line"), "What?!")
  expect not tab.is_visible("Type a word or two first.")
}

test "a suggested line isn't heard until it's said, and doesn't outlast its scene" {
  tab = open_tab("/")
  tab.click("Give me a line")
  expect tab.value(css("#line")) == "The toast is on fire again!" and script(tab).size == 2
  choose(tab, ["Answer the phone"])
  expect tab.value(css("#line")) == ""
}

test "he splices two lines, and brings the result out at dinner after a pause" {
  tab = open_tab("/")
  say(tab, "The casserole is ready! The cat is disgusting!")
  leave_for_work(tab)
  expect tab.count(css("#line")) == 0
  tab.click("Sit down to dinner")
  wait(1s)
  expect script(tab).last() == "Dennis Well? How is my casserole?"
  wait(5s)
  expect script(tab)[3..] == [
    "Gerald The casserole is disgusting",
    "Dennis That’s it! It’s him or me! Saved in the scrapbook.",
  ]
  expect tab.texts(css("[role=log] .joint")) == ["is"]
  expect tab.texts(css("[role=log] .strand-1")) == ["disgusting"]
}

test "a question draws a gasp whatever follows its mark, and any other line only a laugh" {
  set_time_limit(120s)
  (line, verdict) = each(
    ("Is our vicar still drunk?!", "Gasp"),
    (`"Is our vicar still drunk?"`, "Gasp"),
    ("Is our vicar still drunk? 😀", "Gasp"),
    ("Is our vicar still drunk？", "Gasp"),
    ("Is our vicar still drunk???", "Gasp"),
    ("Is our vicar still drunk!", "Laugh"),
    ("Is our vicar still drunk? Tell me.", "Laugh"),
  )
  tab = open_tab("/")
  say(tab, "The vicar is drunk!")
  leave_for_work(tab)
  choose(tab, ["Sit down to dinner"])
  say(tab, line)
  expect remarks(tab) == ["The vicar is drunk"] and verdicts(tab) == [verdict]
}

test "lines that are typed in a hurry are all shown, in order" {
  tab = open_tab("/")
  for line in ["One", "Two"] { enter(tab, line) }

  wait(6s)
  expect tab.texts(css(".speech"))[1..] == [
    "Dennis One",
    "Maggie Is breakfast meant to be black?",
    "Dennis Two",
    "Maggie Whose fault is this?",
  ]
}

test "the game survives a reload in mid-joke, and two tabs play the same one" {
  (first, second) = (open_tab("/"), open_tab("/"))
  first.type(css("#line"), "Oh bother!")
  first.click("Say it")
  first.reload()
  expect script(first).size == 5
  say(second, "Good grief!")
  say(first, "Blast!")
  expect script(first).size == 11 and script(second) == script(first)
  choose(second, ["Answer the phone"])
  expect script(first) == script(second)
}

test "starting over asks first, and then he forgets everything" {
  tab = open_tab("/")
  say(tab, "Lovely casserole!")
  leave_for_work(tab)
  choose(tab, ["Sit down to dinner", "Scrapbook (1)", "Start over"])
  tab.press("escape")
  expect tab.count(css("article")) == 1
  start_afresh(tab)
  tab.reload()
  expect script(tab).size == 2 and tab.is_visible("Scrapbook") and tab.count(css("aside")) == 0
}

test "a half-typed line is still there after a look at the phrasebook" {
  tab = open_tab("/")
  tab.type(css("#line"), "I was just")
  choose(tab, ["Phrasebook", "The house"])
  expect tab.value(css("#line")) == "I was just"
}

test "a double click starts one scene, and the focus goes to the line" {
  tab = open_tab("/")
  tab.click("Answer the phone")
  expect tab.is_focused(css("#line"))
  tab.click("Lose the keys")
  wait(1s)
  expect heading(tab) == "Day 1 On the phone"
}

test "a saved game in which he performed without rehearsing is refused" {
  tab = open_tab("/")
  say(tab, "Lovely casserole!")
  leave_for_work(tab)
  choose(tab, ["Sit down to dinner"])
  store_save(tab, stored_save(tab).replace(`"rehearsals":1`, `"rehearsals":0`))
  tab.reload()
  expect tab.is_visible("The saved game couldn’t be read, so this is a new one.")
  say(tab, "Hello!")
  expect script(tab).size == 5 and tab.count(css(".alert")) == 0
}

// The version that saved this split words in other places, and took "TV" for shouting.
const earlier_save: [u8] = embed "samples/earlier_save.json"

test "a game that an earlier version saved has each phrase just as he learned it" {
  tab = load_save(earlier_save.utf8_lossy())
  say(tab, "Hello!")
  expect phrases(tab) == [
    "Hello", "Fish the toast", "Oh sh t the chips", "TV", "Fish the chips", "Oh sh t the toast",
    "m",
  ]
}

// The version that saved this broke a word at a "!", a "_" or a "°", and dropped a minus sign.
const half_words_save: [u8] = embed "samples/half_words_save.json"

test "a game that was saved with half words loads with no warning, and still has them" {
  tab = load_save(half_words_save.utf8_lossy())
  expect tab.count(css(".alert")) == 0
  expect phrases(tab) == ["It is 5 or 30 C bob smith", "t", "Oh sh"]
}

// The version that saved this had no answers, so its scene went on after the vicar's uproar.
const uproar_save: [u8] = embed "samples/uproar_save.json"

test "a game that was saved just after an uproar, before there were answers, plays on" {
  tab = load_save(uproar_save.utf8_lossy())
  expect tab.count(css(".alert")) == 0 and tab.count(css(".answers")) == 0
  expect tab.is_visible("Cover him")
  say(tab, "Not a penny.")
  expect script(tab).has("Dennis Not a penny.")
  tab.click("Scrapbook (1)")
  expect tab.texts(css("article h3")) == ["The vicar is drunk"]
  tab.click("The house")
  on_to_the_next_evening(tab)
  choose(tab, ["Let Rev. Bell in"])
  expect heading(tab) == "Day 2 The vicar calls"
}

// The version that saved this couldn't forget a phrase.
const trained_save: [u8] = embed "samples/trained_save.json"

test "a game that was saved before he could forget loads with no warning, and has every phrase" {
  tab = load_save(trained_save.utf8_lossy())
  expect tab.count(css(".alert")) == 0
  expect phrases(tab) == [
    "still",
    "The vicar is asleep",
    "The cat is drunk",
    "The cat is asleep",
    "The vicar is drunk",
  ]
  expect favorites(tab) == ["The cat is asleep"]
}

// The version that saved this dropped the ½ of "1½", and didn't take "?!" for a question.
const lost_fraction_save: [u8] = embed "samples/lost_fraction_save.json"

test "a game that was saved with a fraction lost keeps its phrases and its reactions" {
  tab = load_save(lost_fraction_save.utf8_lossy())
  expect tab.count(css(".alert")) == 0
  expect phrases(tab) == ["Is our vicar still drunk", "The vicar is drunk", "I drank 1 pints"]
  tab.click("Scrapbook (1)")
  expect tab.texts(css(".setup")) == ["Maggie: “Is our vicar still drunk?!”"]
  expect tab.texts(css("article .verdict")) == ["Laugh"]
}

test "a saved game whose remark was moved to a stranger is refused, and he isn't shown in uproar" {
  forged = earlier_save.utf8_lossy().replace(`"audience":"dennis"`, `"audience":"inspector"`)
  tab = load_save(forged)
  expect tab.is_visible("The saved game couldn’t be read, so this is a new one.")
  tab.click("Scrapbook")
  expect tab.texts(css(".tally")) == ["0 of 8 driven to uproar"]
}

test "the game goes on when nothing more can be saved" {
  tab = open_tab("/")
  tab.set_storage_full(true)
  say(tab, "Hello!")
  say(tab, "Goodbye!")
  expect script(tab).size == 8
  expect tab.has_text(css("body"), "Your changes couldn't be saved on this device.")
}

test "every part fits a phone, even with one enormous word" {
  tab = open_tab("/")
  tab.resize(360, 740)
  say(tab, "Casserole {"W".repeat(108)}!")
  expect not tab.overflows_horizontally(css("html"))
  leave_for_work(tab)
  for step in ["Listen at the door", "Sit down to dinner", "Scrapbook (1)", "Phrasebook"] {
    choose(tab, [step])
    expect not tab.overflows_horizontally(css("html"))
  }
}

test "random play never breaks the page" {
  tab = open_tab("/")
  say(tab, "The rent is late! My boss is a toad!")
  tab.run_random_steps(80)
}

test "a month of busy days can be loaded and played on" {
  set_time_limit(120s)
  tab = open_game(played_for(30))
  say(tab, "The rent is a walrus!")
  expect script(tab).has("Gerald picks up “The rent is a walrus”.")
  leave_for_work(tab)
  choose(tab, ["Listen at the door"])
  expect tab.count(css(".mutter")) > 0
  choose(tab, ["Scrapbook (12)"])
  expect tab.count(css("article")) == 12
}
