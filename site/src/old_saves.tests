// Each save in samples/ was written by an earlier version of the page, and has to go on loading.
import json
import test_tabs { css }
import ./attention
import ./helpers { load, played_for }
import ./playing {
  choose, favorites, heading, load_save, on_to_the_next_evening, phrases, say, script,
}
import ./words

// The first version wrote these two. It split words in other places, and took "TV" for shouting.
pub const one_remark: [u8] = embed "samples/one_remark.json"
pub const odd_spellings: [u8] = embed "samples/odd_spellings.json"

// The first version had none of these, and so no fields for them.
fn with_no_answers_towel_or_forgetting(saved: Str) -> Text {
  saved[..saved.size - 1]
      .replace(`},"lines":`, `,"phase":"talk"},"lines":`)
      .replace(`},"trust":`, `,"forgotten":[]},"trust":`)
    + `,"training":{"favorites":[],"bans":[]},"answers":[],"walkouts":[],"is_covered":false}`
}

test "a first-version save is written back as it was, with no answers, towel or forgetting" {
  saved = each(one_remark, odd_spellings).utf8_lossy()
  game = load(saved) else panic("it was refused")
  expect json.encode(game) == with_no_answers_towel_or_forgetting(saved.trim())
}

test "a first-version save keeps its odd spellings, and each visitor's trust" {
  game = load(odd_spellings.utf8_lossy()) else panic("it was refused")
  expect game.memory.ids().map(id => game.memory.text(id))
    == ["DON’T visit İSTANBUL", "ΟΔΟΣ STRAẞE CAFÉ Ⅷ", "\u{301} ǅ bro ken 9:30", "m", "owe"]
  expect game.trust.trusts(:gran) and game.trust.points(:boss) == 1
}

test "any phrase, spliced or picked up, old or new, is taught again by saying it calmly once" {
  saved = each(one_remark.utf8_lossy(), json.encode(played_for(1)))
  game = load(saved) else panic("it was refused")
  expect game.memory.phrases.size > 5
  for id in game.memory.ids() {
    var known = copy game.memory
    known.forget(id)
    expect attention.learn_from(edit known, words.sentences(known.text(id)), :phone, 2)
      == :picked_up([game.memory.phrases.size])
  }
}

test "a game that the first version saved has each phrase just as he learned it" with test_tabs {
  tab = load_save(one_remark.utf8_lossy())
  say(tab, "Hello!")
  expect phrases(tab) == [
    "Hello", "Fish the toast", "Oh sh t the chips", "TV", "Fish the chips", "Oh sh t the toast",
    "m",
  ]
}

// The version that saved this broke a word at a "!", a "_" or a "°", and dropped a minus sign.
const half_words: [u8] = embed "samples/half_words.json"

test "a game that was saved with half words loads with no warning, and still has them"
    with test_tabs {
  tab = load_save(half_words.utf8_lossy())
  expect tab.count(css(".alert")) == 0
  expect phrases(tab) == ["It is 5 or 30 C bob smith", "t", "Oh sh"]
}

// The version that saved this had no answers, so its scene went on after the vicar's uproar.
const unanswerable_uproar: [u8] = embed "samples/unanswerable_uproar.json"

test "a game that was saved just after an uproar, before there were answers, plays on"
    with test_tabs {
  tab = load_save(unanswerable_uproar.utf8_lossy())
  expect tab.count(css(".alert")) == 0 and tab.count(css(".answers")) == 0
  expect tab.is_visible("Cover him")
  say(tab, "Not a penny.")
  expect script(tab).has("Dennis Not a penny.")
  tab.click("Scrapbook (1)")
  expect tab.texts(css("article h3")) == ["The vicar is drunk"]
  tab.click("The house")
  on_to_the_next_evening(tab)
  choose(tab, ["Let Rev. Bell in"])
  expect heading(tab) == "Day 2 The vicar calls"
}

// The version that saved this couldn't forget a phrase.
const one_favorite: [u8] = embed "samples/one_favorite.json"

test "a game that was saved before he could forget loads with no warning, and has every phrase"
    with test_tabs {
  tab = load_save(one_favorite.utf8_lossy())
  expect tab.count(css(".alert")) == 0
  expect phrases(tab) == [
    "still",
    "The vicar is asleep",
    "The cat is drunk",
    "The cat is asleep",
    "The vicar is drunk",
  ]
  expect favorites(tab) == ["The cat is asleep"]
}

// The version that saved this dropped the ½ of "1½", and didn't take "?!" for a question.
const lost_fraction: [u8] = embed "samples/lost_fraction.json"

test "a game that was saved with a fraction lost keeps its phrases and its reactions"
    with test_tabs {
  tab = load_save(lost_fraction.utf8_lossy())
  expect tab.count(css(".alert")) == 0
  expect phrases(tab) == ["Is our vicar still drunk", "The vicar is drunk", "I drank 1 pints"]
  tab.click("Scrapbook (1)")
  expect tab.texts(css(".setup")) == ["Maggie: “Is our vicar still drunk?!”"]
  expect tab.texts(css("article .verdict")) == ["Laugh"]
}
