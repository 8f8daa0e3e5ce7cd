// Which saved games load, and which are refused.
import json
import ./game { Game }

// The first version wrote both of these, and it split words in other places than this one does.
const earlier_save: [u8] = embed "samples/earlier_save.json"
const awkward_save: [u8] = embed "samples/awkward_save.json"

fn load(saved: Str) -> Game? { json.try_decode<Game>(saved) }

test "an honest save from an earlier version loads, and is written back unchanged" {
  saved = each(earlier_save, awkward_save).utf8_lossy()
  game = load(saved) else panic("it was refused")
  expect json.encode(game) == saved.trim()
}

test "an honest save keeps its awkward spellings, and each visitor's trust" {
  game = load(awkward_save.utf8_lossy()) else panic("it was refused")
  expect game.memory.ids().map(id => game.memory.text(id))
    == ["DON’T visit İSTANBUL", "ΟΔΟΣ STRAẞE CAFÉ Ⅷ", "\u{301} ǅ bro ken 9:30", "m", "owe"]
  expect game.trust.trusts(:gran) and game.trust.points(:boss) == 1
}
