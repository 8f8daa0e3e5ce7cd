import ./memory { Heard, Memory }
import ./reactions { Opening, Performance }
import ./scenes { Scene }
import ./words

// A memory in which each sentence has been picked up whole.
pub fn knowing(line: Str, scene: Scene = :phone) -> Memory {
  var known = Memory()
  for at, sentence in words.sentences(line) {
    known.hear(Heard { sentence, scene, day: 1 })
    _ = known.pick_up(at, 0, sentence.words.size)
  }

  known
}

pub fn after(line: Str, scene: Scene, day: Int = 9) -> Opening {
  audience = scene.audience else panic("the room is empty")
  Opening { scene, day, audience, speaker: audience, line }
}

pub fn told(phrase: Int, scene: Scene, timing: Int, day: Int = 1) -> Performance {
  Performance { phrase, opening: after("Well?", scene, day: day), motive: :boredom, timing }
}
