import ./helpers { knowing }
import ./memory { Heard }

fn mutters(edit known: Memory, seed: Int, favorites: [Int] = []) -> List<Text> {
  var rng = random.new(seed)
  session = practice(edit known, favorites, edit rng)
  session.map(id => known.text(id))
}

test "he goes over two fragments, and then joins them both ways" (seed: Int) {
  var known = knowing("The toast is on fire. Your mother is lovely.")
  said = mutters(edit known, seed)
  expect said[..2] == ["The toast is on fire", "Your mother is lovely"]
  expect said[2..].sorted() == ["The toast is lovely", "Your mother is on fire"]
}

test "the last word of one phrase can be the first of another" (seed: Int) {
  var known = knowing("Feed the cat. Cat burglar.")
  expect mutters(edit known, seed) == ["Feed the cat", "Cat burglar", "Feed the cat burglar"]
}

test "with no shared word there's no splice, and later he goes over old ones" (seed: Int) {
  var known = knowing("Good morning. Oh bother.")
  expect mutters(edit known, seed) == ["Good morning", "Oh bother"]
  expect mutters(edit known, seed).sorted() == ["Good morning", "Oh bother"]
  expect known.phrases.map(it => it.rehearsals) == [2, 2]
}

test "with nothing to practice he's silent" {
  var known = Memory()
  expect mutters(edit known, 1).is_empty()
}

test "however much he has picked up, he goes over all of it, and tries five splices" {
  var known = knowing(List.filled_by(30, n => "Cat{n} is dog{n}.").join(" "))
  expect mutters(edit known, 1).size == 35
  expect known.ids().all(id => known.is_rehearsed(id))
  expect known.ids().count(id => known.is_spliced(id)) == 5
}

test "he never invents the same phrase twice" (seed: Int) {
  var known = knowing("The rent is in the post. My boss is a dragon. I hid the cat in a box.")
  for _ in 0..6 { _ = mutters(edit known, seed) }
  texts = known.ids().map(id => known.text(id).lower_ascii())
  expect texts.size > 8 and Set.of(texts).size == texts.size
}

test "his first splice can use a fragment that he hasn't yet gone over" (seed: Int) {
  var known = knowing("Bob is tall. Good morning. Sue is small.")
  expect ["Bob is small", "Sue is tall"].has(mutters(edit known, seed)[2])
}

test "a splice has at most twelve words" (seed: Int) {
  var fits = knowing("b c d e f g is. is h j k l m.")
  expect mutters(edit fits, seed)[2..] == ["b c d e f g is h j k l m"]
  var too_long = knowing("b c d e f g is. is h j k l m n.")
  expect mutters(edit too_long, seed)[2..].is_empty()
}

test "he doesn't invent what he has heard somebody say" (seed: Int) {
  var known = knowing("Bob is tall. Sue is small.")
  known.hear(Heard { sentence: words.sentences("I think Bob is small")[0], scene: :phone, day: 1 })
  expect mutters(edit known, seed)[2..] == ["Sue is tall"]
}

test "he goes over his favorites first, with one mutter each" (seed: Int) {
  var known = knowing("Good morning. Oh bother. Big feet. Sleep tight.")
  for id in 0..3 { known.rehearse(id) }
  expect mutters(edit known, seed, favorites: [2, 0]) == ["Big feet", "Good morning", "Sleep tight"]
  expect known.phrases.map(it => it.rehearsals) == [2, 1, 2, 1]

  said = mutters(edit known, seed, favorites: [1])
  expect said[0] == "Oh bother" and said.size == 3 and Set.of(said).size == 3
}

test "his favorites make no difference to the splices that he tries" (seed: Int) {
  var plain = knowing("The rent is in the post. My boss is a dragon. I hid the cat in a box.")
  _ = mutters(edit plain, seed)
  var fond = copy plain
  _ = mutters(edit plain, seed)
  _ = mutters(edit fond, seed, favorites: [2, 4])
  expect fond.phrases.map(it => it.places) == plain.phrases.map(it => it.places)
}

test "he neither goes over a forgotten phrase nor splices it, whether or not it was rehearsed" (
  seed: Int,
) {
  var known = knowing("Bob is tall. Sue is small.")
  if each(true, false) { known.rehearse(1) }
  known.forget(1)
  for _ in 0..2 { expect mutters(edit known, seed) == ["Bob is tall"] }
}

test "he doesn't reinvent a forgotten splice" (seed: Int) {
  var known = knowing("Bob is tall. Sue is small.")
  known.forget(known.splice(Joint { head: 0, head_at: 1, tail: 1, tail_at: 1 }))
  expect mutters(edit known, seed) == ["Bob is tall", "Sue is small", "Sue is tall"]
}

test "he goes on splicing what he made from a forgotten phrase" (seed: Int) {
  var known = knowing("Bob is tall. Sue is small. Ann is late.")
  _ = known.splice(Joint { head: 0, head_at: 1, tail: 1, tail_at: 1 })
  for id in [0, 1] { known.forget(id) }
  expect mutters(edit known, seed).sorted()
    == ["Ann is late", "Ann is small", "Bob is late", "Bob is small"]
}
