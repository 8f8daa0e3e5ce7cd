// Whether the parrot speaks at an opening, and which of his phrases he picks.
import ./meaning
import ./memory { Memory }
import ./people { Person }
import ./reactions { Motive, Opening, Performance }
import ./training { Training }
import ./words { Word }

// He picks the phrase that appeals to him most, or holds his tongue if none reaches his standard.
pub fn choose(
  known: Memory,
  taught: Training,
  opening: Opening,
  past: [Performance],
  standard: Int,
) -> Performance? {
  claim if result is some(chosen) {
    known.is_rehearsed(chosen.phrase)
      and known.remembers(chosen.phrase)
      and chosen.opening == opening
      and not taught.forbids(known, chosen.phrase, opening.audience)
  }

  claim is_best_choice(result, known, taught, opening, past, standard)
  claim if result is some(chosen) {
    chosen.timing == reactions.timing(known, chosen.phrase, opening, past)
  }

  room = read_room(known, taught, opening, past)
  appeals: List<Int?> = List.filled_by(known.phrases.size, id => {
    is_allowed =
      is_ready(known, id, opening, past) and not taught.forbids(known, id, opening.audience)
    if is_allowed { some(appeal(known, id, room, past)) } else { none }
  })

  id = try winner(appeals, standard)
  motive = strongest(urges(known, id, room))
  Performance { phrase: id, opening, motive, timing: reactions.timing(known, id, opening, past) }
}

// Of the phrases that he could use, it's the one with the highest appeal, and the newest if several
// tie. It's none only if they're all below his standard.
pub spec fn is_best_choice(
  choice: Performance?,
  known: Memory,
  taught: Training,
  opening: Opening,
  past: [Performance],
  standard: Int,
) -> Bool {
  opaque
  room = read_room(known, taught, opening, past)
  match choice {
    some(chosen) => chosen.opening == opening
      and could_use(known, taught, chosen.phrase, opening, past)
      and appeal(known, chosen.phrase, room, past) >= standard
      and every id in 0..known.phrases.size {
        if could_use(known, taught, id, opening, past) {
          (appeal(known, id, room, past), id)
            <= (appeal(known, chosen.phrase, room, past), chosen.phrase)
        }
      }
    none => every id in 0..known.phrases.size {
      if could_use(known, taught, id, opening, past) { appeal(known, id, room, past) < standard }
    }
  }
}

// This is kept apart from `is_ready`, so that a slip there can't change the claim too.
spec fn could_use(
  known: Memory,
  taught: Training,
  id: Int,
  opening: Opening,
  past: [Performance],
) -> Bool {
  is_banned = any ban in taught.bans {
    ban.audience == opening.audience and known.is_same_phrase(ban.phrase, id)
  }

  known.times_rehearsed(id) > 0
    and not known.forgotten.has(id)
    and not is_banned
    and every it in past {
      if it.phrase == id {
        it.opening.day != opening.day or it.opening.scene != opening.scene
      }
    }
}

// What he makes of an opening, worked out once for all of his phrases.
data Room { opening: Opening, line: List<Word>, tastes: Map<Text, Int>, favorites: List<Int> }

fn read_room(known: Memory, taught: Training, opening: Opening, past: [Performance]) -> Room {
  Room {
    opening,
    line: words.all_in(opening.line),
    tastes: tastes(known, opening.audience, past),
    favorites: taught.favorites,
  }
}

// Each phrase has an appeal, or none if he can't use it now. A tie goes to the newer phrase.
fn winner(appeals: [Int?], standard: Int) -> Int? {
  claim is_winner(result, appeals, standard)

  var best: Int? = none, to_match = standard
  for id, found in appeals {
    // `best` is the winner of those seen so far.
    invariant is_winner(best, appeals[..id], standard)
    invariant if best is some(at) { appeals[at] == to_match } else { to_match == standard }

    if found is some(score) and score >= to_match {
      best = id
      to_match = score
    }
  }

  best
}

spec fn is_winner(chosen: Int?, appeals: [Int?], standard: Int) -> Bool {
  match chosen {
    some(id) => 0 <= id < appeals.size
      and appeals[id] is some(top)
      and top >= standard
      and every at, other in appeals {
        if other is some(score) { (score, at) <= (top, id) }
      }
    none => every other in appeals {
      if other is some(score) { score < standard }
    }
  }
}

// He has rehearsed it and not forgotten it, and hasn't already used it in this scene.
fn is_ready(known: Memory, id: Int, opening: Opening, past: [Performance]) -> Bool {
  known.is_rehearsed(id) and known.remembers(id) and not past.any(it => {
    it.phrase == id and it.opening.day == opening.day and it.opening.scene == opening.scene
  })
}

fn appeal(known: Memory, id: Int, room: Room, past: [Performance]) -> Int {
  told_today = past.count(it => it.phrase == id and it.opening.day == room.opening.day)
  staleness = 4 * reactions.times_told(past, id, room.opening.audience) + 3 * told_today
  urges(known, id, room).sum(urge => urge.strength) - staleness
}

data Urge { motive: Motive, strength: Int }

fn urges(known: Memory, id: Int, room: Room) -> List<Urge> {
  phrase = known.words(id)
  belongs_here = known.clips(id).any(clip => known.heard[clip.heard].scene == room.opening.scene)
  track_record = meaning.gist(phrase).sum(stem => room.tastes.get(stem) else 0)
  [
    Urge { motive: :echo, strength: 3 * reactions.echoes(phrase, room.line) },
    Urge { motive: :audience, strength: reactions.sting(phrase, room.opening.audience) },
    Urge { motive: :past_success, strength: track_record.clamp(-3, 3) },
    Urge { motive: :situation, strength: if belongs_here { 2 } else { 0 } },
    Urge { motive: :pride, strength: if known.is_spliced(id) { 2 } else { 0 } },
    Urge { motive: :praise, strength: if room.favorites.has(id) { 3 } else { 0 } },
  ]
}

fn strongest(all: [Urge]) -> Motive {
  all.filter(urge => urge.strength > 0).min_by(urge => -urge.strength)?.motive else :boredom
}

// How each idea has gone down with this person. A shrug counts against it, and a smirk is neutral.
fn tastes(known: Memory, person: Person, past: [Performance]) -> Map<Text, Int> {
  var found = Map<Text, Int>()
  for it in past {
    if it.opening.audience != person { continue }
    for stem in meaning.gist(known.words(it.phrase)) {
      found.get_or_insert(stem, 0) += it.reaction().stars - 1
    }
  }

  found
}
