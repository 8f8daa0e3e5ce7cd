// All that the parrot has heard, and the phrases that he has made of it.
//
// A phrase holds no words of its own, only the places where he heard them. So he has no way to say
// a word that nobody typed, and each phrase can show where it came from.
import json { Json }
import ./scenes { Scene }
import ./words { Sentence, Word }

pub data Heard { sentence: Sentence, scene: Scene, day: Int }

// One word of one sentence that he heard.
pub data Place { heard: Int, at: Int }

pub data Phrase { places: List<Place>, rehearsals: Int = 0 }

// Both lists only grow, so a position in either serves as an id.
pub type Memory {
  pub readonly heard: List<Heard> = [],
  pub readonly phrases: List<Phrase> = [],
  // A forgotten phrase keeps its place, for its clippings and so that he can't stumble on it again.
  pub readonly forgotten: Set<Int> = Set(),
}
  // allow(slow-guard): It looks at each word of each phrase once, so its time is linear.
  claim every phrase in @phrases {
    is_traceable(@heard, phrase.places) and phrase.rehearsals >= 0
  }

  claim every id in @forgotten { 0 <= id < @phrases.size }
  claim every method { @has_kept(old self) }
  claim every method except [forget] { identical(@forgotten, old @forgotten) }

Heard is Json
Place is Json
Phrase is Json
pub Memory is Json

// Each place exists, and the word that he heard just before it is the word that he says before it.
fn is_traceable(heard: [Heard], places: [Place]) -> Bool {
  places.size > 0
    and (places.all(place => exists(heard, place)))
    and every i in 1..places.size { follows(heard, places[i - 1], places[i]) }
}

fn exists(heard: [Heard], place: Place) -> Bool {
  0 <= place.heard < heard.size and 0 <= place.at < heard[place.heard].sentence.words.size
}

fn follows(heard: [Heard], first: Place, second: Place) -> Bool {
  before = Place { heard: second.heard, at: second.at - 1 }
  exists(heard, first)
    and exists(heard, before)
    and word_at(heard, before).key == word_at(heard, first).key
}

fn word_at(heard: [Heard], place: Place) -> read Word {
  heard[place.heard].sentence.words[place.at]
}

spec fn was_heard(heard: [Heard], word: Word) -> Bool {
  any it in heard {
    any other in it.sentence.words { other == word }
  }
}

spec fn were_heard_together(heard: [Heard], first: Word, second: Word) -> Bool {
  any it in heard {
    any at in 1..it.sentence.words.size {
      are_spelled_alike(it.sentence.words[at - 1], first)
        and are_spelled_alike(it.sentence.words[at], second)
    }
  }
}

// This goes by the spellings that the player sees, and not by the keys that the code compares.
spec fn are_spelled_alike(a: Word, b: Word) -> Bool {
  words.folded(a.spelling) == words.folded(b.spelling)
}

pub fn Memory.new() -> Memory { Memory {} }

pub fn Memory.ids(self) -> List<Int> { List.filled_by(@phrases.size, id => id) }

pub fn Memory.has(self, id: Int) -> Bool { 0 <= id < @phrases.size }

pub fn Memory.remembers(self, id: Int) -> Bool {
  claim result == (0 <= id < @phrases.size and not @forgotten.has(id))

  @has(id) and not @forgotten.has(id)
}

pub fn Memory.remembered(self) -> List<Int> { @ids().filter(id => @remembers(id)) }

pub fn Memory.is_rehearsed(self, id: Int) -> Bool {
  claim result == (@times_rehearsed(id) > 0)

  @has(id) and @phrases[id].rehearsals > 0
}

// Whatever he mutters or performs is put into words here.
pub fn Memory.words(self, id: Int) -> List<Word> {
  require @has(id)
  claim result.size == @phrases[id].places.size and result.size > 0
  claim every i, place in @phrases[id].places {
    result[i] == @heard[place.heard].sentence.words[place.at]
  }

  claim every word in result { was_heard(@heard, word) }
  claim every i in 1..result.size { were_heard_together(@heard, result[i - 1], result[i]) }

  @phrases[id].places.map(place => word_at(@heard, place))
}

pub fn Memory.text(self, id: Int) -> Text {
  require @has(id)
  claim result == @words(id).map(word => word.spelling).join(" ")

  words.spell(@words(id))
}

// A phrase that's forgotten and taught again has a new id, but the same words.
pub fn Memory.have_same_words(self, a: Int, b: Int) -> Bool {
  claim result == (@has(a) and @has(b) and words.are_same(@words(a), @words(b)))

  if not @has(a) or not @has(b) { return false }
  (first, second) = (@phrases[a].places, @phrases[b].places)
  first.size == second.size and every i in 0..first.size {
    word_at(@heard, first[i]).key == word_at(@heard, second[i]).key
  }
}

// It's the earlier phrase itself, or that phrase taught again.
pub spec fn Memory.is_same_phrase(self, earlier: Int, id: Int) -> Bool {
  earlier == id or (@forgotten.has(earlier) and @have_same_words(earlier, id))
}

pub fn Memory.hear(edit self, take heard: Heard) {
  claim @heard == old @heard + [heard] and @phrases == old @phrases

  @heard.push(heard)
}

// Makes a phrase of the words `from..to` of a sentence that he heard, and returns its id.
pub fn Memory.pick_up(edit self, heard: Int, from: Int, to: Int) -> Int {
  require 0 <= heard < @heard.size and 0 <= from < to <= @heard[heard].sentence.words.size
  claim @has_added(old self, result)
  claim @phrases[result].places == places_in(Clip { heard, from, to })

  @phrases.push(Phrase { places: List.filled_by(to - from, i => Place { heard, at: from + i }) })
  @phrases.size - 1
}

// The head phrase's word at `head_at` is the tail phrase's word at `tail_at`.
pub data Joint { head: Int, head_at: Int, tail: Int, tail_at: Int }

pub fn Memory.is_joint(self, joint: Joint) -> Bool {
  if not @has(joint.head) or not @has(joint.tail) { return false }
  head_place = @phrases[joint.head].places.get(joint.head_at) else return false
  tail_place = @phrases[joint.tail].places.get(joint.tail_at) else return false
  word_at(@heard, head_place).key == word_at(@heard, tail_place).key
}

// Makes a phrase that runs up to the shared word as the head does, and on from it as the tail does.
pub fn Memory.splice(edit self, joint: Joint) -> Int {
  require @is_joint(joint)
  proved require @remembers(joint.head) and @remembers(joint.tail)
  claim @has_added(old self, result)
  claim @phrases[result].places
    == @phrases[joint.head].places[..=joint.head_at]
      + @phrases[joint.tail].places[joint.tail_at + 1..]

  (head, tail) = (@phrases[joint.head].places, @phrases[joint.tail].places)
  places = head[..joint.head_at + 1] + tail[joint.tail_at + 1..]
  @phrases.push(Phrase { places })
  @phrases.size - 1
}

// The only change since `before` is one new phrase, which he hasn't rehearsed.
spec fn Memory.has_added(self, before: Memory, id: Int) -> Bool {
  @heard == before.heard
    and id == before.phrases.size
    and @phrases.size == id + 1
    and @phrases[id].rehearsals == 0
    and every i in 0..id { @phrases[i] == before.phrases[i] }
}

// Nothing has left the record, and each phrase that he had before still has the words that it had.
pub spec fn Memory.has_kept(self, before: Memory) -> Bool {
  before.heard.is_prefix_of(@heard)
    and @phrases.size >= before.phrases.size
    and (every id in before.forgotten { @forgotten.has(id) })
    and every id, phrase in before.phrases {
      @phrases[id].places == phrase.places and @phrases[id].rehearsals >= phrase.rehearsals
    }
}

// From `first_phrase` on, a phrase has the words of an earlier one only if that's forgotten, and
// it's the whole of a sentence from `first_heard` on. So he never remembers two with the same
// words.
pub spec fn Memory.has_only_been_retaught(self, first_phrase: Int, first_heard: Int) -> Bool {
  every id in first_phrase..@phrases.size {
    every earlier in 0..id {
      if @have_same_words(earlier, id) {
        @forgotten.has(earlier) and @is_whole_sentence(id, first_heard)
      }
    }
  }
}

spec fn Memory.is_whole_sentence(self, id: Int, first_heard: Int) -> Bool {
  places = @phrases[id].places
  heard = places[0].heard
  heard >= first_heard
    and places.size == @heard[heard].sentence.words.size
    and every at, place in places { place.heard == heard and place.at == at }
}

// A phrase that he doesn't have yet has had no rehearsals.
pub spec fn Memory.times_rehearsed(self, id: Int) -> Int {
  if 0 <= id < @phrases.size { @phrases[id].rehearsals } else { 0 }
}

// He has every phrase that he had before, and has done no rehearsing.
pub spec fn Memory.has_only_learned_since(self, before: Memory) -> Bool {
  @phrases.size >= before.phrases.size and every id, phrase in @phrases {
    if id < before.phrases.size { phrase == before.phrases[id] } else { phrase.rehearsals == 0 }
  }
}

pub fn Memory.rehearse(edit self, id: Int) {
  require @has(id)
  claim @heard == old @heard and @phrases.size == old @phrases.size and @is_rehearsed(id)
  claim @times_rehearsed(id) == (old self).times_rehearsed(id) + 1
  claim every other in 0..@phrases.size { other == id or @phrases[other] == old @phrases[other] }

  @phrases[id].rehearsals += 1
}

pub fn Memory.forget(edit self, id: Int) {
  require @has(id)
  claim identical(self, Memory { ..old self, forgotten: @forgotten })
  claim every other: Int {
    @forgotten.has(other) == ((old @forgotten).has(other) or other == id)
  }

  @forgotten.add(id)
}

// A stretch of a phrase that comes from one sentence, where it's the words `from..to`.
pub data Clip { heard: Int, from: Int, to: Int }

spec fn places_in(clip: Clip) -> [Place] {
  range_list(clip.from, clip.to).map(at => Place { heard: clip.heard, at })
}

// The page shows these as the sentences that a phrase came from.
pub fn Memory.clips(self, id: Int) -> List<Clip> {
  claim result.flat_map(places_in) == @phrases[id].places
  claim every clip in result { clip.from < clip.to }

  var clips = List<Clip>()
  for done, place in @phrases[id].places {
    invariant clips.flat_map(places_in) == @phrases[id].places[..done]
    invariant every clip in clips { clip.from < clip.to }

    if clips.last() is some(last) and last.heard == place.heard and last.to == place.at {
      clips[clips.size - 1].to += 1
    } else {
      clips.push(Clip { heard: place.heard, from: place.at, to: place.at + 1 })
    }
  }

  clips
}

pub fn Memory.is_spliced(self, id: Int) -> Bool { @clips(id).size > 1 }
