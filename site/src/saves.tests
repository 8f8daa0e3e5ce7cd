// Which saved games load, and which are refused.
import json
import unicode
import ./attention
import ./game { Game }
import ./helpers { go_through, left_alone_with, played_for }
import ./words

// The first version wrote both of these, and it split words in other places than this one does.
const earlier_save: [u8] = embed "samples/earlier_save.json"
const awkward_save: [u8] = embed "samples/awkward_save.json"

fn load(saved: Str) -> Game? { json.try_decode<Game>(saved) }

fn with_new_fields(saved: Str) -> Text {
  saved[..saved.size - 1]
      .replace(`},"lines":`, `,"phase":"talk"},"lines":`)
      .replace(`},"trust":`, `,"forgotten":[]},"trust":`)
    + `,"training":{"favorites":[],"bans":[]},"answers":[],"walkouts":[],"is_covered":false}`
}

test "an honest save from an earlier version loads, and is written back with only blank new fields" {
  saved = each(earlier_save, awkward_save).utf8_lossy()
  game = load(saved) else panic("it was refused")
  expect json.encode(game) == with_new_fields(saved.trim())
}

test "an honest save keeps its awkward spellings, and each visitor's trust" {
  game = load(awkward_save.utf8_lossy()) else panic("it was refused")
  expect game.memory.ids().map(id => game.memory.text(id))
    == ["DON’T visit İSTANBUL", "ΟΔΟΣ STRAẞE CAFÉ Ⅷ", "\u{301} ǅ bro ken 9:30", "m", "owe"]
  expect game.trust.trusts(:gran) and game.trust.points(:boss) == 1
}

test "any phrase, spliced or picked up, old or new, is taught again by saying it calmly once" {
  saved = each(earlier_save.utf8_lossy(), json.encode(played_for(1)))
  game = load(saved) else panic("it was refused")
  expect game.memory.phrases.size > 5
  for id in game.memory.ids() {
    var known = copy game.memory
    known.forget(id)
    expect attention.listen(edit known, words.sentences(known.text(id)), :phone, 2)
      == :picked_up([game.memory.phrases.size])
  }
}

// Gives the sample save once for each place that has `honest`, with just that one changed.
fn forgeries(honest: Str, forged: Str) -> List<Text> {
  parts = earlier_save.utf8_lossy().split_text(honest).list().map(part => Text(part))
  List.filled_by(parts.size - 1, at => {
    parts[..at + 1].join(honest) + forged + parts[at + 1..].join(honest)
  })
}

// The sample has its one remark three times: as a line, in the retort to it, and for the scrapbook.
test "a save is refused if any copy of a remark has a stranger in the room" {
  (honest, forged) = each(
    (`"audience":"dennis"`, `"audience":"inspector"`),
    (`"speaker":"maggie"`, `"speaker":"inspector"`),
    (`"opening":{"scene":"dinner"`, `"opening":{"scene":"inspector"`),
    (
      `"dinner","day":1,"audience":"dennis","speaker":"maggie"`,
      `"inspector","day":1,"audience":"inspector","speaker":"dennis"`,
    ),
  )
  expect forgeries(honest, forged).map(saved => load(saved) is none) == [true, true, true]
}

test "a save is refused if any copy of a remark is of a phrase that he doesn't have" {
  expect forgeries(`"phrase":5`, `"phrase":6`).map(saved => load(saved) is none)
    == [true, true, true]
}

test "a save is refused if the scene that it shows a remark in has been given to a stranger" {
  expect load(forgeries(`"scene":"dinner"`, `"scene":"inspector"`)[0]) is none
}

test "a save is refused if a phrase was overheard that he never rehearsed" {
  expect forgeries(`"rehearsals":1`, `"rehearsals":0`).count(saved => load(saved) is none) == 6
}

test "a save is refused if a word isn't spelled like its key" {
  (honest, forged) = each(
    (`"spelling":"the"`, `"spelling":"XYZZY"`),
    (`"spelling":"toast"`, `"spelling":"toasts"`),
    (`"key":"toast"`, `"key":"Toast"`),
  )
  expect forgeries(honest, forged).map(saved => load(saved) is none) == [true, true]
}

test "a save is refused if a word is blank, or is really two" {
  forged = each(`"spelling":"","key":""`, `"spelling":"the old","key":"the old"`)
  expect load(earlier_save.utf8_lossy().replace(`"spelling":"the","key":"the"`, forged)) is none
}

// Gives the sample save with each "the" respelled, in its key too.
fn with_word(spelling: Str) -> Text {
  quoted = json.encode(Text(spelling))
  earlier_save.utf8_lossy()
    .replace(`"spelling":"the","key":"the"`, "\"spelling\":{quoted},\"key\":{quoted}")
}

test "a save is refused if a word is a tab, or is two with a no-break space between them" {
  expect load(with_word("old")) is not none
  expect load(with_word(each("\t", "the\u{a0}old"))) is none
}

test "a saved word has no space of any kind, and has more to it than what's invisible" {
  for code in 0..0x10000 {
    c = Char.of(code) else continue
    is_space = c.is_space() or c is '\u{200b}' | '\u{115f}' | '\u{1160}' | '\u{3164}' | '\u{ffa0}'
    if is_space { expect load(with_word("the{c}old")) is none }
    if is_space or unicode.is_default_ignorable(c) { expect load(with_word("{c}")) is none }
  }
}

test "a save's word may have other capitals than its key" {
  expect forgeries(`"spelling":"the"`, `"spelling":"THE"`).map(saved => load(saved) is not none)
    == [true, true]
}

test "a save is refused if he heard a sentence with nobody there to say it" {
  expect forgeries(`"scene":"toast"`, `"scene":"asleep"`).count(saved => load(saved) is none) == 5
}

test "a save is refused if he mutters with someone in the room" {
  expect load(forgeries(`{"aside":"alibi"}`, `{"mutter":0}`)[0]) is none
  expect load(forgeries(`"unheard":[]`, `"unheard":[0]`)[0]) is none
}

test "a save is refused if it has more trust than a person can earn, or less than none" {
  saved = awkward_save.utf8_lossy()
  expect [-1, 0, 5, 6].map(
    points => load(saved.replace(`["boss",1]`, "[\"boss\",{points}]")) is none
  ) == [true, false, false, true]
}

test "whatever is typed, the game that's saved loads again" (line: Text) {
  var game = left_alone_with([line, "{line}!"])
  game.eavesdrop()
  expect load(json.encode(game)) == game
  go_through(edit game, [:dinner])
  _ = game.say(line)
  expect load(json.encode(game)) == game
}

// He has been scolded for one remark and praised for another, and a third is waiting.
fn trained_save() -> Text {
  var game = left_alone_with(["Red apples! Green pears! Blue plums!"])
  go_through(edit game, [:dinner])
  _ = game.say("Are the apples red?")
  game.answer(:scolding)
  go_through(edit game, [:television])
  _ = game.say("Are the pears green?")
  game.answer(:praise)
  go_through(edit game, [:lights_out])
  _ = game.say("Are the plums blue?")
  json.encode(game)
}

test "a save is refused if its favorites, bans and answers don't fit his remarks" {
  (honest, forged) = each(
    (`"favorites":[1]`, `"favorites":[9]`),
    (`"favorites":[1]`, `"favorites":[1,1]`),
    (`"bans":[{"phrase":0,"audience":"dennis"}]`, `"bans":[]`),
    (`[1,"praise"]`, `[3,"praise"]`),
    (`[1,"praise"]`, `[2,"praise"]`),
  )
  expect trained_save().contains(honest) and load(trained_save()) is not none
  expect load(trained_save().replace(honest, forged)) is none
}

test "a save is refused if he's covered, or has a remark to be answered, in an empty room" {
  (honest, forged) =
    each((`"is_covered":false`, `"is_covered":true`), (`"phase":"talk"`, `"phase":"unanswered"`))
  expect load(json.encode(left_alone_with([])).replace(honest, forged)) is none
}

test "a save is refused if he has forgotten a favorite, a remark to be answered or no phrase at all" {
  expect [0, 1, 2, 3, -1].map(
    id => load(trained_save().replace(`"forgotten":[]`, "\"forgotten\":[{id}]")) is none
  ) == [false, true, true, true, true]
}

test "a save is refused if he has forgotten a mutter, whether or not it has been overheard" {
  var game = left_alone_with(["Oh bother!"])
  if each(true, false) { game.eavesdrop() }
  expect load(json.encode(game).replace(`"forgotten":[]`, `"forgotten":[0]`)) is none
}
