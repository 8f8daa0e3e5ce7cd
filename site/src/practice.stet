// What the parrot does when the room is empty: he goes over his favorites and his new fragments,
// and tries joining the fragments to each other and to his old ones.
import random { Rng }
import ./meaning
import ./memory { Joint, Memory }
import ./words { Word }

const splices_per_session = 5
const shortest_session = 3
const longest_splice = 12
const phrases_in_mind = 16

// Returns the phrases that he muttered, in order.
pub fn practice(edit known: Memory, favorites: [Int], edit rng: Rng) -> List<Int> {
  proved require every id in favorites { known.is_rehearsed(id) and known.remembers(id) }
  claim favorites.is_prefix_of(result)
  claim known.heard == old known.heard
  claim every id in result { known.is_rehearsed(id) and known.remembers(id) }
  claim identical(known.forgotten, old known.forgotten)
  claim known.has_only_been_retaught(old known.phrases.size, known.heard.size)
  claim every id in 0..old known.phrases.size {
    known.has(id) and if (old known).is_rehearsed(id) { known.is_rehearsed(id) }
  }

  claim known.has_kept(old known)

  // Each mutter counts as one rehearsal, and nothing else does.
  claim every id in 0..known.phrases.size {
    known.times_rehearsed(id) == (old known).times_rehearsed(id) + result.count_of(id)
  }

  var session = List<Int>()
  for id in favorites {
    known.rehearse(id)
    session.push(id)
  }

  for step in plan(known) {
    id = choose(edit known, step, session, favorites.size, edit rng) else continue
    known.rehearse(id)
    session.push(id)
  }

  session
}

type Step = go_over(Int) | invent | fill_in

// He tries a splice after every second fragment, so that a listener doesn't wait long for one.
fn plan(known: Memory) -> List<Step> {
  claim every step in result {
    if step is :go_over(id) { known.remembers(id) }
  }

  fresh = unrehearsed(known)
  var steps = List<Step>()
  for at, id in fresh {
    steps.push(:go_over(id))
    if at % 2 == 1 and at / 2 < splices_per_session { steps.push(:invent) }
  }

  for _ in fresh.size / 2..splices_per_session { steps.push(:invent) }
  for _ in 0..shortest_session { steps.push(:fill_in) }
  steps
}

// The session began with his favorites, which have no bearing on the splices that he tries.
fn choose(
  edit known: Memory,
  step: Step,
  session: [Int],
  favorite_count: Int,
  edit rng: Rng,
) -> Int? {
  proved require every id in session { known.remembers(id) }
  claim known.heard == old known.heard and known.has_only_learned_since(old known)
  claim identical(known.forgotten, old known.forgotten)
  claim known.has_only_been_retaught(old known.phrases.size, known.heard.size)
  claim if result is some(id) { step == :go_over(id) or known.remembers(id) }

  match step {
    :go_over(id) => id
    :invent => known.splice(try choose_joint(known, session[favorite_count..], edit rng))
    :fill_in if session.size < shortest_session => rng.choice(old_phrases(known, session))
    :fill_in => none
  }
}

fn unrehearsed(known: Memory) -> List<Int> {
  known.remembered().filter(id => not known.is_rehearsed(id))
}

fn old_phrases(known: Memory, session: [Int]) -> List<Int> {
  known.remembered().filter(id => known.is_rehearsed(id) and not session.has(id))
}

fn choose_joint(known: Memory, session: [Int], edit rng: Rng) -> Joint? {
  proved require every id in session { known.remembers(id) }
  claim if result is some(joint) { is_original(known, joined(known, joint)) }
  claim if result is some(joint) { known.remembers(joint.head) and known.remembers(joint.tail) }

  recent = bring_to_mind(session + unrehearsed(known), edit rng)
  joints = joints_among(known, recent + bring_to_mind(old_phrases(known, session), edit rng))
  var weights = joints.map(joint => promise(known, joint, recent) * variety(known, joint, session))
  while rng.weighted(weights) is some(at) {
    if is_original(known, joined(known, joints[at])) { return joints[at] }
    weights[at] = 0.0
  }

  none
}

// Trying every pair would get slower each day, so he only thinks of a few phrases at a time.
fn bring_to_mind(ids: [Int], edit rng: Rng) -> List<Int> {
  rng.sample(ids, min(phrases_in_mind, ids.size))
}

// Every place where two of these phrases share a word.
fn joints_among(known: Memory, ids: [Int]) -> List<Joint> {
  claim every joint in result { ids.has(joint.head) and ids.has(joint.tail) }

  var uses = Map<Text, List<(Int, Int)>>(), joints = List<Joint>()
  for id in ids {
    invariant every _, spots in uses {
      every spot in spots { ids.has(spot.0) }
    }

    for at, word in known.words(id) {
      invariant every _, spots in uses {
        every spot in spots { ids.has(spot.0) }
      }

      uses.get_or_insert(word.key, []).push((id, at))
    }
  }

  for _, spots in uses {
    for (head, head_at) in spots {
      for (tail, tail_at) in spots {
        if head != tail { joints.push(Joint { head, head_at, tail, tail_at }) }
      }
    }
  }

  joints
}

fn joined(known: Memory, joint: Joint) -> List<Word> {
  known.words(joint.head)[..joint.head_at + 1] + known.words(joint.tail)[joint.tail_at + 1..]
}

// How likely he is to try a joint. Any shared word will do, but some make better sentences.
fn promise(known: Memory, joint: Joint, recent: [Int]) -> F64 {
  (head, tail) = (known.words(joint.head), known.words(joint.tail))
  (opening, ending) = (head[..joint.head_at], tail[joint.tail_at + 1..])
  if opening.is_empty() or ending.is_empty() { return 0.0 }
  if opening.size + 1 + ending.size > longest_splice { return 0.0 }

  (subjects, objects) = (meaning.gist(opening), meaning.gist(ending))
  var weight = 1.0
  if joint.tail_at > 0 { weight *= 30.0 }  // Otherwise two whole sentences run together.
  if ["is", "are", "was", "has"].has(head[joint.head_at].key) { weight *= 2.0 }
  if not subjects.is_empty() and not objects.is_empty() { weight *= 3.0 }
  if subjects.any(stem => objects.has(stem)) { weight /= 20.0 }
  for parent in [joint.head, joint.tail] {
    if known.is_spliced(parent) { weight /= 8.0 } else if recent.has(parent) { weight *= 3.0 }
  }

  weight
}

// He'd rather not start or end two of one session's splices in the same way.
fn variety(known: Memory, joint: Joint, session: [Int]) -> F64 {
  (head, tail) = (known.phrases[joint.head].places, known.phrases[joint.tail].places)
  is_worn = session.any(id => {
    places = known.phrases[id].places
    known.is_spliced(id) and (places.first() == head.first() or places.last() == tail.last())
  })

  if is_worn { 0.1 } else { 1.0 }
}

// A phrase that he has forgotten counts too, so that he doesn't reinvent it.
fn is_original(known: Memory, splice: [Word]) -> Bool {
  not known.heard.any(it => words.contains(it.sentence.words, splice))
    and not known.ids().any(id => words.are_same(known.words(id), splice))
}
