import ./memory { Heard, Memory }
import ./scenes { Scene }
import ./words { Word }

pub fn words_of(line: Str) -> List<Word> { words.sentences(line).flat_map(it => it.words) }

// A memory in which each sentence has been picked up whole.
pub fn knowing(line: Str, scene: Scene = :phone) -> Memory {
  var known = Memory()
  for at, sentence in words.sentences(line) {
    known.hear(Heard { sentence, scene, day: 1 })
    _ = known.pick_up(at, 0, sentence.words.size)
  }

  known
}
