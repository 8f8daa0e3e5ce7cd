// A save that doesn't agree with itself is refused. Most are honest ones with one change.
import json
import test_tabs { css, open_tab }
import unicode
import ./helpers { go_through, left_alone_with, load }
import ./old_saves { odd_spellings, one_remark }
import ./playing {
  choose, leave_for_work, load_save, say, script, start_afresh, store_save, stored_save,
}

const warning = "The saved game couldn’t be read, so this is a new one."

// Gives the sample save once for each place that has `honest`, with just that one changed.
fn forgeries(honest: Str, forged: Str) -> List<Text> {
  parts = one_remark.utf8_lossy().split_text(honest).list().map(part => Text(part))
  List.filled_by(parts.size - 1, at => {
    parts[..at + 1].join(honest) + forged + parts[at + 1..].join(honest)
  })
}

// The sample has its one remark three times: as a line, in the retort to it, and for the scrapbook.
test "a save is refused if any copy of a remark has a stranger in the room" {
  (honest, forged) = each(
    (`"audience":"dennis"`, `"audience":"inspector"`),
    (`"speaker":"maggie"`, `"speaker":"inspector"`),
    (`"opening":{"scene":"dinner"`, `"opening":{"scene":"inspector"`),
    (
      `"dinner","day":1,"audience":"dennis","speaker":"maggie"`,
      `"inspector","day":1,"audience":"inspector","speaker":"dennis"`,
    ),
  )
  expect forgeries(honest, forged).map(saved => load(saved) is none) == [true, true, true]
}

test "a save is refused if any copy of a remark is of a phrase that he doesn't have" {
  expect forgeries(`"phrase":5`, `"phrase":6`).map(saved => load(saved) is none)
    == [true, true, true]
}

test "a save is refused if the scene that it shows a remark in has been given to a stranger" {
  expect load(forgeries(`"scene":"dinner"`, `"scene":"inspector"`)[0]) is none
}

test "a save is refused if a phrase was overheard that he never rehearsed" {
  expect forgeries(`"rehearsals":1`, `"rehearsals":0`).count(saved => load(saved) is none) == 6
}

test "a save is refused if a word isn't spelled like its key" {
  (honest, forged) = each(
    (`"spelling":"the"`, `"spelling":"XYZZY"`),
    (`"spelling":"toast"`, `"spelling":"toasts"`),
    (`"key":"toast"`, `"key":"Toast"`),
  )
  expect forgeries(honest, forged).map(saved => load(saved) is none) == [true, true]
}

test "a save is refused if a word is blank, or is really two" {
  forged = each(`"spelling":"","key":""`, `"spelling":"the old","key":"the old"`)
  expect load(one_remark.utf8_lossy().replace(`"spelling":"the","key":"the"`, forged)) is none
}

// Gives the sample save with each "the" respelled, in its key too.
fn with_word(spelling: Str) -> Text {
  quoted = json.encode(Text(spelling))
  one_remark.utf8_lossy()
    .replace(`"spelling":"the","key":"the"`, "\"spelling\":{quoted},\"key\":{quoted}")
}

test "a save is refused if a word is a tab, or is two with a no-break space between them" {
  expect load(with_word("old")) is not none
  expect load(with_word(each("\t", "the\u{a0}old"))) is none
}

test "a saved word has no space of any kind, and has more to it than what's invisible" {
  for code in 0..0x10000 {
    c = Char.of(code) else continue
    is_space = c.is_space() or c is '\u{200b}' | '\u{115f}' | '\u{1160}' | '\u{3164}' | '\u{ffa0}'
    if is_space { expect load(with_word("the{c}old")) is none }
    if is_space or unicode.is_default_ignorable(c) { expect load(with_word("{c}")) is none }
  }
}

test "a save's word may have other capitals than its key" {
  expect forgeries(`"spelling":"the"`, `"spelling":"THE"`).map(saved => load(saved) is not none)
    == [true, true]
}

test "a save is refused if he heard a sentence with nobody there to say it" {
  expect forgeries(`"scene":"toast"`, `"scene":"asleep"`).count(saved => load(saved) is none) == 5
}

test "a save is refused if he mutters with someone in the room" {
  expect load(forgeries(`{"aside":"alibi"}`, `{"mutter":0}`)[0]) is none
  expect load(forgeries(`"unheard":[]`, `"unheard":[0]`)[0]) is none
}

test "a save is refused if it has more trust than a person can earn, or less than none" {
  saved = odd_spellings.utf8_lossy()
  expect [-1, 0, 5, 6].map(
    points => load(saved.replace(`["boss",1]`, "[\"boss\",{points}]")) is none
  ) == [true, false, false, true]
}

// He has been scolded for one remark and praised for another, and a third is waiting.
fn save_with_answers() -> Text {
  var game = left_alone_with(["Red apples! Green pears! Blue plums!"])
  go_through(edit game, [:dinner])
  _ = game.say("Are the apples red?")
  game.answer(:scolding)
  go_through(edit game, [:television])
  _ = game.say("Are the pears green?")
  game.answer(:praise)
  go_through(edit game, [:lights_out])
  _ = game.say("Are the plums blue?")
  json.encode(game)
}

test "a save is refused if its favorites, bans and answers don't fit his remarks" {
  (honest, forged) = each(
    (`"favorites":[1]`, `"favorites":[9]`),
    (`"favorites":[1]`, `"favorites":[1,1]`),
    (`"bans":[{"phrase":0,"audience":"dennis"}]`, `"bans":[]`),
    (`[1,"praise"]`, `[3,"praise"]`),
    (`[1,"praise"]`, `[2,"praise"]`),
  )
  expect save_with_answers().contains(honest) and load(save_with_answers()) is not none
  expect load(save_with_answers().replace(honest, forged)) is none
}

test "a save is refused if he's covered, or has a remark to be answered, in an empty room" {
  (honest, forged) =
    each((`"is_covered":false`, `"is_covered":true`), (`"phase":"talk"`, `"phase":"unanswered"`))
  expect load(json.encode(left_alone_with([])).replace(honest, forged)) is none
}

test "a save is refused if he has forgotten a favorite, a remark to be answered or no phrase at all" {
  expect [0, 1, 2, 3, -1].map(
    id => load(save_with_answers().replace(`"forgotten":[]`, "\"forgotten\":[{id}]")) is none
  ) == [false, true, true, true, true]
}

test "a save is refused if he has forgotten a mutter, whether or not it has been overheard" {
  var game = left_alone_with(["Oh bother!"])
  if each(true, false) { game.overhear_next() }
  expect load(json.encode(game).replace(`"forgotten":[]`, `"forgotten":[0]`)) is none
}

test "a saved game in which he performed without rehearsing is refused" with test_tabs {
  tab = open_tab("/")
  say(tab, "Lovely casserole!")
  leave_for_work(tab)
  choose(tab, ["Sit down to dinner"])
  store_save(tab, stored_save(tab).replace(`"rehearsals":1`, `"rehearsals":0`))
  tab.reload()
  expect tab.is_visible(warning)
  say(tab, "Hello!")
  expect script(tab).size == 5 and tab.count(css(".alert")) == 0
}

test "a saved game whose remark was moved to a stranger is refused, and he isn't shown in uproar"
    with test_tabs {
  forged = one_remark.utf8_lossy().replace(`"audience":"dennis"`, `"audience":"inspector"`)
  tab = load_save(forged)
  expect tab.is_visible(warning)
  tab.click("Scrapbook")
  expect tab.texts(css(".tally")) == ["0 of 8 driven to uproar"]
}

test "a save that can't be read is kept aside, even after Start over" with test_tabs {
  tab = load_save("not a game")
  expect tab.is_visible(warning)
  say(tab, "Hello!")
  start_afresh(tab)
  tab.reload()
  expect tab.count(css(".alert")) == 0 and tab.stored(:local, "parrot.unread") == "not a game"
}
