// How well a remark was timed, and so how the audience takes it.
import json { Json }
import ./meaning
import ./memory { Memory }
import ./people { Person, Reaction }
import ./scenes { Scene }
import ./words { Word }

// The pause after somebody has said something, in which the parrot might speak.
pub data Opening { scene: Scene, day: Int, audience: Person, speaker: Person, line: Text }

// What counted most with him when he chose a remark.
pub type Motive = echo | situation | audience | past_success | pride | boredom | praise

pub data Performance { phrase: Int, opening: Opening, motive: Motive, timing: Int }

Opening is Json
Motive is Json
Performance is Json

pub fn Performance.reaction(self) -> Reaction { reaction_to(@timing) }

table reaction_to(timing: Int) -> Reaction {
  ..=0  => :shrug
  1..=2 => :smirk
  3..=4 => :laugh
  5..=7 => :gasp
  else  => :uproar
}

pub fn timing(known: Memory, id: Int, opening: Opening, past: [Performance]) -> Int {
  remark = known.words(id)
  var score = 2 * echoes(remark, words.all_in(opening.line)) + sting(remark, opening.audience)
  if known.is_spliced(id) { score += 2 }
  if words.is_question(opening.line) { score += 1 }
  score - 3 * times_told(past, id, opening.audience)
}

// How many ideas a remark takes up from the line before it, up to two. Merely repeating the line
// doesn't count.
pub fn echoes(remark: [Word], line: [Word]) -> Int {
  if words.contains(line, remark) { return 0 }
  ideas = meaning.gist(line)
  min(meaning.gist(remark).count(stem => ideas.has(stem)), 2)
}

// How close to home a remark comes for this person.
pub fn sting(remark: [Word], person: Person) -> Int {
  ideas = meaning.gist(remark)
  var score = 0
  if ideas.any(stem => person.sore_spot.covers(stem)) { score += 3 }
  if ideas.any(stem => person.answers_to(stem)) { score += 2 }
  score
}

pub fn times_told(past: [Performance], id: Int, person: Person) -> Int {
  past.count(it => it.phrase == id and it.opening.audience == person)
}
