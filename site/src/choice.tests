import ./helpers { after, knowing, praised, told }
import ./memory { Heard, Joint }
import ./scenes { Scene }

fn rehearsed(take known: Memory) -> Memory {
  for id in known.ids() { known.rehearse(id) }
  known
}

fn pick(
  known: Memory,
  opening: Opening,
  past: [Performance] = [],
  standard: Int = 0,
  taught: Training = Training(),
) -> Text {
  chosen = choose(known, taught, opening, past, standard) else return "nothing"
  "{known.text(chosen.phrase)} ({chosen.motive.name})"
}

test "the perfect remark goes unsaid until he has rehearsed it" {
  known = knowing("The rent is late")
  expect pick(known, after("Where is my rent?", :landlord)) == "nothing"
  expect pick(rehearsed(known), after("Where is my rent?", :landlord)) == "The rent is late (echo)"
}

test "he picks by what was just said" {
  known = rehearsed(knowing("Nice hat. Nice weather. Big feet."))
  expect pick(known, after("Do you like my hat?", :dinner)) == "Nice hat (echo)"
  expect pick(known, after("What weather!", :dinner)) == "Nice weather (echo)"
}

test "he picks by who is listening" {
  known = rehearsed(knowing("Damn it. Hide the body. Big feet."))
  expect pick(known, after("Hello.", :vicar)) == "Damn it (audience)"
  expect pick(known, after("Hello.", :inspector)) == "Hide the body (audience)"
}

test "he picks by where he heard it" {
  known = rehearsed(knowing("Hello there", scene: :phone))
  expect pick(known, after("Hm.", :phone), standard: 2) == "Hello there (situation)"
  expect pick(known, after("Hm.", :dinner), standard: 2) == "nothing"
  expect pick(known, after("Hm.", :dinner)) == "Hello there (boredom)"
}

test "he favors the words that got a reaction from this person, and avoids those that didn't" {
  known = rehearsed(knowing("Purple hat. Purple socks. Big feet. Big ears."))
  opening = after("Hello.", :gran)
  expect pick(known, opening) == "Big ears (boredom)"
  expect pick(known, opening, past: [told(0, :gran, 8)]) == "Purple socks (past_success)"
  expect pick(known, opening, past: [told(0, :vicar, 8)]) == "Big ears (boredom)"
  expect pick(known, opening, past: [told(2, :gran, 0)]) == "Purple socks (boredom)"
}

test "he's proud of his own splices" {
  var known = knowing("Bob is tall. Sue is small.")
  _ = known.splice(Joint { head: 0, head_at: 1, tail: 1, tail_at: 1 })
  expect pick(rehearsed(known), after("Hm.", :dinner), standard: 2) == "Bob is small (pride)"
}

test "he doesn't use a phrase twice in one scene, however apt" {
  known = rehearsed(knowing("Grimsby wants rent money"))
  opening = after("My rent money?", :landlord, day: 3)
  expect pick(known, opening, past: [told(0, :landlord, 9, day: 3)]) == "nothing"
  expect pick(known, opening, past: [told(0, :landlord, 9, day: 2)]) != "nothing"
}

test "he tires of a phrase that this person has heard, or that he has used today" {
  known = rehearsed(knowing("Purple hat. Big ears."))
  opening = after("Hello.", :gran, day: 2)
  expect pick(known, opening, past: [told(1, :vicar, 1, day: 1)]) == "Big ears (boredom)"
  expect pick(known, opening, past: [told(1, :gran, 1, day: 1)]) == "Purple hat (boredom)"
  expect pick(known, opening, past: [told(1, :vicar, 1, day: 2)]) == "Purple hat (boredom)"
}

fn appeal_of(known: Memory, id: Int, opening: Opening, past: [Performance] = []) -> Int {
  appeal(known, id, read_room(known, Training(), opening, past), past)
}

test "what the last line and the audience add to a phrase's appeal" {
  known = knowing("Granny has a purple wig")
  expect appeal_of(known, 0, after("Hello.", :vicar)) == 0
  expect appeal_of(known, 0, after("Purple?", :vicar)) == 3
  expect appeal_of(known, 0, after("A wig, in purple?", :vicar)) == 6
  expect appeal_of(known, 0, after("Hello.", :gran)) == 3 + 2
}

test "a splice belongs to the scenes of both of its halves" {
  var known = knowing("Bob is tall", scene: :keys)
  known.hear(Heard { sentence: words.sentences("Sue is small")[0], scene: :dinner, day: 1 })
  tail = known.pick_up(1, 0, 3)
  id = known.splice(Joint { head: 0, head_at: 1, tail, tail_at: 1 })
  expect [Scene.keys, :dinner, :phone].map(scene => appeal_of(known, id, after("Hm.", scene)))
    == [2 + 2, 2 + 2, 2]
}

test "each past reaction counts by its strength, up to three points either way" {
  known = knowing("Purple hat. Purple socks.")
  opening = after("Hello.", :gran)

  // These timings get a shrug, a smirk, a laugh, a gasp and uproar.
  expect [0, 1, 3, 5, 8].map(timing => appeal_of(known, 1, opening, past: [told(0, :gran, timing)]))
    == [-1, 0, 1, 2, 3]
  expect appeal_of(known, 1, opening, past: List.filled(5, told(0, :gran, 8))) == 3
  expect appeal_of(known, 1, opening, past: List.filled(5, told(0, :gran, 0))) == -3
}

test "a phrase loses four points each time that this person heard it, and three for a use today" {
  known = knowing("Purple hat")
  opening = after("Hello.", :gran, day: 3)
  expect appeal_of(known, 0, opening, past: [told(0, :gran, 1), told(0, :gran, 1, day: 2)]) == -8
  expect appeal_of(known, 0, opening, past: [told(0, :vicar, 1, day: 3)]) == -3
}

test "praise adds 3 to a phrase's appeal with anyone, and nothing to its timing" {
  (known, taught) = (rehearsed(knowing("Purple hat. Big ears.")), praised([0, 0]))
  opening = after("Hello.", each(Scene.gran, :dinner))
  expect pick(known, opening, standard: 3, taught: taught) == "Purple hat (praise)"
  expect pick(known, opening, standard: 4, taught: taught) == "nothing"
  expect choose(known, taught, opening, [], 3)?.timing == 0
}

test "he passes over a phrase that's banned with this audience, even if it's a favorite" {
  known = rehearsed(knowing("Purple hat. Big ears."))
  var taught = Training()
  taught.scold(0, :gran)
  taught.praise(0)
  expect pick(known, after("Your hat?", :gran), taught: taught) == "Big ears (boredom)"
  expect pick(known, after("Your hat?", :vicar), taught: taught) == "Purple hat (echo)"
}

test "he passes over a forgotten phrase, but the reactions to it still count for others" {
  var known = rehearsed(knowing("Purple hat. Purple socks. Big ears."))
  known.forget(0)
  expect pick(known, after("Your hat?", :gran)) == "Big ears (boredom)"
  expect pick(known, after("Hello.", :gran), past: [told(0, :gran, 8)])
    == "Purple socks (past_success)"
}

test "a phrase that's taught again is no longer stale, but is still banned" {
  var known = rehearsed(knowing("Purple hat. PURPLE HAT.")), taught = Training()
  known.forget(0)
  taught.scold(0, :vicar)
  (opening, past) = (after("Your hat?", :gran, day: 1), [told(0, :gran, 1)])
  expect appeal_of(known, 1, opening, past: past) == 3
  expect choose(known, taught, opening, past, 3)?.timing == 3
  expect pick(known, after("Your hat?", :vicar), taught: taught) == "nothing"
}
