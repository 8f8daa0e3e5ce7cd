// Says the lines in turn, and gives all that he picked up.
fn learned(lines: [Str], scene: Scene = :phone) -> List<Text> {
  var known = Memory()
  for line in lines { _ = learn_from(edit known, words.sentences(line), scene, 1) }
  known.ids().map(id => known.text(id))
}

test "a calm line sticks the third time, and is then familiar" {
  var known = Memory()
  line = words.sentences("Tell him I'm out.")
  expect learn_from(edit known, line, :phone, 1) == :not_yet(1)
  expect learn_from(edit known, line, :phone, 1) == :not_yet(2)
  expect learn_from(edit known, line, :phone, 1) == :picked_up([0])
  expect learn_from(edit known, line, :phone, 1) == :familiar
  expect known.phrases.size == 1
}

test "in a flap it sticks the second time" {
  expect learned(["Oh bother"], scene: :toast).is_empty()
  expect learned(["Oh bother", "Oh bother"], scene: :toast) == ["Oh bother"]
}

test "an exclamation sticks at once, without the calm sentence beside it" {
  expect learned(["Good morning. The toast is on fire!"]) == ["The toast is on fire"]
  expect learned(["No!"]) == ["No"]
}

test "only the shouted part of a calm line sticks" {
  expect learned(["I find it a TOTAL DISGRACE really"]) == ["TOTAL DISGRACE"]
  expect learned(["That is RIDICULOUS"]) == ["RIDICULOUS"]
}

test "TV sticks at once only as part of a shout" {
  expect learned(["The TV is broken"], scene: :toast) == []
  expect learned(["THE TV IS BROKEN"], scene: :toast) == ["THE TV IS BROKEN"]
}

test "only the repeated part of three lines sticks, without a loose end" {
  lines = ["Please feed the cat", "Did you feed the dog", "I always feed the fish"]
  expect learned(lines) == ["feed"]
  expect learned(["Say not today", "Well not today Bob", "Sorry not today"]) == ["not today"]
}

test "fillers and scraps of what he knows aren't picked up" {
  expect learned(["Pop it in the bin", "Sit in the car", "Look in the box"]).is_empty()
  expect learned(["The rent is in the post!", "A card is in the post"])
    == ["The rent is in the post"]
  expect learned(["I love you too!", "I love you!"]) == ["I love you too", "I love you"]
}

test "an & sticks inside a fragment, but not alone or as a loose end" {
  expect learned(["I want FISH & CHIPS & peas"]) == ["FISH & CHIPS"]
  expect learned(["Fish & chips", "Gin & tonic", "Salt & pepper"]).is_empty()
}

test "a long outburst is picked up in pieces" {
  expect learned(["b c d e f g h j k l m n o p!"]) == ["b c d e f g h j k l m n", "o p"]
}

test "a long outburst sticks even if it's all fillers" {
  expect learned(["No no no no no no no no no no no no no!"])
    == ["No no no no no no no no no no no no"]
}

test "times, money and starred oaths are picked up as they were typed" {
  phrase = each(
    "I'll be home at 6 p.m.",
    "Fish & chips",
    "It's 100% your fault",
    "The rent is £500",
    "It's 3 a.m. and I'm starving",
    "F*** the vicar",
    "He snores 24/7",
    "I owe M&S $20",
  )
  expect learned(["{phrase}!"], scene: :toast) == [phrase]
}

test "a ! inside a word is part of it, and one between words still ends a sentence" {
  expect learned(["Oh sh!t!"], scene: :toast) == ["Oh sh!t"]
  expect learned(["No!No!"], scene: :toast) == ["No!No"]
  expect learned(["Help! Fire!"], scene: :toast) == ["Help", "Fire"]
}

test "a ! inside a word doesn't exclaim it, so it sticks the third time" {
  expect words.tone(words.sentences("Oh sh!t")) == :calm
  expect learned(["Oh sh!t", "Oh sh!t"]).is_empty()
  expect learned(["Oh sh!t", "Oh sh!t", "Oh sh!t"]) == ["Oh sh!t"]
}

test "temperatures, sums and user names are picked up as they were typed" {
  phrase = each("It is -5 or 30°C", "bob_smith says 2+2 is 5")
  expect learned(["{phrase}!"], scene: :toast) == [phrase]
}

test "the punctuation between words isn't picked up" {
  expect learned(["Well...maybe not!"], scene: :toast) == ["maybe not"]
  expect learned(["Dennis - the toast!"], scene: :toast) == ["Dennis the toast"]
  expect learned(["no,no,no!"], scene: :toast) == ["no no no"]
  expect learned(["Oh sh*t, the toast!"], scene: :toast) == ["Oh sh*t the toast"]
}

test "the hectic scenes are the toast, the keys, leaving and the match" {
  expect Scene.all.filter(scene => not learned(["Oh bother", "Oh bother"], scene: scene).is_empty())
    == [:toast, :keys, :leaving, :television]
}

test "a line is only as near to sticking as its least familiar pair" {
  // These are all fillers, so no single word sticks at its third hearing.
  earlier = each("So it. It is.", "So it. Is here.", "It is. Is here.")
  var known = Memory()
  _ = learn_from(edit known, words.sentences(earlier), :phone, 1)
  expect learn_from(edit known, words.sentences("So it is here"), :phone, 1) == :not_yet(1)
}

type Pick = Int where 0 <= it < 6

test "whatever is exclaimed sticks at once, and is familiar only if he already had it" (
  lines: List<(Pick, List<Pick>, Pick)>,
) {
  vocabulary = ["no", "the", "it", "is", "and", "toast"]
  var known = Memory()
  for (first, rest, repeats) in lines {
    opening = ([first] + rest).map(at => "{vocabulary[at]} ").join("")
    line = words.sentences("{opening.repeat(repeats + 1)}!")
    said = line[0].words

    // He has all of a short sentence, and the start of a long one, up to any loose end.
    var kept = min(said.size, 12)
    while said.size > 12 and kept > 1 and ["the", "and"].has(said[kept - 1].key) { kept -= 1 }
    had_it = known.ids().any(id => words.contains(known.words(id), said[..kept]))

    if learn_from(edit known, line, :phone, 1) == :familiar { expect had_it }
    expect known.ids().any(id => words.contains(known.words(id), said[..kept]))
  }
}

fn forgetting(line: Str) -> Memory {
  var known = Memory()
  _ = learn_from(edit known, words.sentences(line), :phone, 1)
  known.forget(0)
  known
}

test "he picks up neither a forgotten phrase nor a scrap of it from another sentence" {
  var known = forgetting("The vicar is drunk!")
  line = each("Is our vicar still DRUNK?", "I hear the vicar is drunk", "The vicar is late")
  expect learn_from(edit known, words.sentences(line), :phone, 1) == :not_yet(1)
  expect known.remembered().is_empty()
}

test "a forgotten phrase sticks at once as a whole sentence, and is then familiar" {
  var known = forgetting("That is a TOTAL DISGRACE")
  line = words.sentences("Total disgrace. Total disgrace.")
  expect learn_from(edit known, line, :phone, 1) == :picked_up([1])
  expect learn_from(edit known, line, :phone, 1) == :familiar
  expect known.remembered() == [1] and known.text(1) == "Total disgrace"
}

test "a whole sentence is a phrase of its own, even if it's shorter or longer than a forgotten one" {
  var known = forgetting("I love you too!")
  _ = learn_from(edit known, words.sentences("I love you! I love you too much!"), :phone, 1)
  expect known.remembered().map(id => known.text(id)) == ["I love you", "I love you too much"]
}

test "he isn't said to know a long outburst while a piece of it is forgotten" {
  outburst = "b c d e f g h j k l m n o p!"
  var known = forgetting(outburst)
  expect learn_from(edit known, words.sentences(outburst), :phone, 1) == :ignored
  expect learn_from(edit known, words.sentences("b c d e f g h j k l m n"), :phone, 1)
    == :picked_up([2])
  expect learn_from(edit known, words.sentences(outburst), :phone, 1) == :familiar
}
