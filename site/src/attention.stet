// Decides which fragments of a line stick in the parrot's mind.
//
// Each time he hears two words together, his grip on that pair grows by how exciting it was. A
// fragment is a run of pairs that he has a firm grip on, so it may be just the part of a sentence
// that was repeated, or just the part that was shouted.
import json { Json }
import ./meaning
import ./memory { Heard, Memory }
import ./scenes { Scene }
import ./words { Sentence, Word }

pub const firm_grip = 3
const longest_fragment = 12

// What he made of a line. `grip` is how near the whole of it is to sticking.
pub type Uptake = picked_up(List<Int>) | familiar | ignored | not_yet(grip: Int)

Uptake is Json

pub fn learn_from(edit known: Memory, line: [Sentence], scene: Scene, day: Int) -> Uptake {
  claim known.heard == old known.heard + line.map(sentence => Heard { sentence, scene, day })
  claim known.has_only_learned_since(old known)
  claim identical(known.forgotten, old known.forgotten)
  claim known.has_only_been_retaught(old known.phrases.size, old known.heard.size)
  claim if result is :picked_up(ids) {
    every id in ids { known.has(id) }
  }

  var picked = List<Int>(), weakest = firm_grip
  for sentence in line {
    known.hear(Heard { sentence, scene, day })
    weakest = min(weakest, weakest_grip(known.heard, sentence.words))
    picked.append(pick_up_fragments(edit known, known.heard.size - 1))
  }

  if not picked.is_empty() { return :picked_up(picked) }
  if weakest < firm_grip { return :not_yet(weakest) }
  if line.any(sentence => has_forgotten_piece(known, sentence.words)) {
    :ignored
  } else {
    :familiar
  }
}

// A long sentence is picked up in pieces, so saying it again doesn't bring a forgotten one back.
fn has_forgotten_piece(known: Memory, said: [Word]) -> Bool {
  said.size > longest_fragment and firm_runs(known.heard, said).any(((from, to)) => {
    not known.remembered().any(id => words.contains(known.words(id), said[from..to]))
  })
}

fn pick_up_fragments(edit known: Memory, heard: Int) -> List<Int> {
  claim known.heard == old known.heard and known.has_only_learned_since(old known)
  claim every id in result { known.has(id) }
  claim identical(known.forgotten, old known.forgotten)
  claim known.has_only_been_retaught(old known.phrases.size, heard)

  said = copy known.heard[heard].sentence.words
  var picked = List<Int>()
  for (from, to) in firm_runs(known.heard, said) {
    if is_new(known, said[from..to], is_whole: to - from == said.size) {
      picked.push(known.pick_up(heard, from, to))
    }
  }

  picked
}

// Gives the start and the end of each fragment that's worth having.
fn firm_runs(heard: [Heard], said: [Word]) -> List<(Int, Int)> {
  var runs = List<(Int, Int)>(), from = 0
  for to in 1..=said.size {
    goes_on = to < said.size and to - from < longest_fragment
    if goes_on and grip(heard, said[to - 1..to + 1]) >= firm_grip { continue }

    // Fillers alone will do if they're the whole sentence, or as much of it as a fragment can hold.
    end = without_loose_end(said, from, to)
    is_full = to - from == min(said.size, longest_fragment)
    has_substance = is_full or not said[from..end].all(meaning.is_filler)
    is_firm = end - from > 1 or grip(heard, said[from..end]) >= firm_grip
    if has_substance and is_firm { runs.push((from, end)) }
    from = to
  }

  runs
}

// A fragment that breaks off in mid-sentence shouldn't end on a word such as "the".
fn without_loose_end(said: [Word], from: Int, to: Int) -> Int {
  var end = to
  while to < said.size and end - from > 1 and meaning.leads_on(said[end - 1]) { end -= 1 }
  end
}

// He has no use for a scrap of a phrase that he has, or has forgotten. A forgotten one comes back
// only as a whole sentence, and does so at once, since his grip on its pairs never weakens.
fn is_new(known: Memory, fragment: [Word], is_whole: Bool) -> Bool {
  claim every id in 0..known.phrases.size {
    if result and words.are_same(known.words(id), fragment) { is_whole and known.forgotten.has(id) }
  }

  for id in 0..known.phrases.size {
    phrase = known.words(id)
    if not words.contains(phrase, fragment) { continue }
    if not is_whole or (phrase.size == fragment.size and known.remembers(id)) { return false }
  }

  true
}

fn weakest_grip(heard: [Heard], said: [Word]) -> Int {
  var weakest = grip(heard, said[..min(2, said.size)])
  for to in 3..=said.size { weakest = min(weakest, grip(heard, said[to - 2..to])) }
  weakest
}

// Adds up the excitement of every time that he has heard these words together.
fn grip(heard: [Heard], run: [Word]) -> Int {
  var total = 0
  for it in heard {
    said = it.sentence.words
    for to in run.size..=said.size {
      found = said[to - run.size..to]
      if words.are_same(found, run) { total += excitement(it, found) }
    }
  }

  total
}

fn excitement(heard: Heard, run: [Word]) -> Int {
  var total = 1
  if heard.scene.is_hectic() { total += 1 }
  if heard.sentence.is_exclaimed { total += 2 }
  if run.all(word => word.is_loud_enough_to_stick) { total += 2 }
  total
}
