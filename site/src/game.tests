import ./helpers { go_through, left_alone_with, load, say_all }

fn remarks(game: Game) -> List<Text> { game.performances.map(it => game.memory.text(it.phrase)) }

test "a day runs from the morning to the small hours, with each scene at most once" {
  var game = Game()
  expect game.next_scenes() == [:phone, :keys, :leaving]
  game.go(:dinner, 1)
  expect game.scene == :toast
  go_through(edit game, [:keys])
  expect game.next_scenes() == [:phone, :leaving]
  go_through(edit game, [:leaving, :out_at_work, :gran, :dinner])
  expect not game.next_scenes().has(:gran) and game.next_scenes().has(:vicar)
  go_through(edit game, [:lights_out, :asleep])
  expect game.day == 1 and game.next_scenes() == [:toast, :phone, :keys]
  go_through(edit game, [:keys])
  expect game.day == 2 and game.next_scenes() == [:toast, :phone, :leaving]
}

test "he keeps a phrase to himself until he has had the room alone" {
  var game = Game()
  for _ in 0..12 {
    say_all(edit game, ["This casserole is a crime!", "Casserole?"])
  }

  expect remarks(game).is_empty()
  go_through(edit game, [:leaving, :out_at_work, :dinner])
  expect remarks(game) == ["This casserole is a crime"]
}

test "he hears nothing from the hall, and nothing that wasn't typed" {
  var game = left_alone_with([])
  expect not game.say("Can you hear me!")
  go_through(edit game, [:dinner])
  expect game.memory.heard.is_empty()
}

test "he rehearses whether or not anyone listens" {
  var game = left_alone_with(["Oh bother!", "Good grief!"])
  game.eavesdrop()
  expect game.lines == [:mutter(0)] and game.unheard == [1]
  go_through(edit game, [:dinner])
  game.eavesdrop()
  expect game.overheard == Set.of([0]) and game.memory.is_rehearsed(1)
}

test "he waits for a better moment, but settles for a dull remark in the end" {
  var game = left_alone_with(["Big feet!"])
  go_through(edit game, [:dinner])
  say_all(edit game, ["Hm.", "Yes."])
  expect remarks(game).is_empty()
  say_all(edit game, ["Quite."])
  expect remarks(game) == ["Big feet"]
}

test "when he interrupts, the next cue still comes, and he lets it go by" {
  var game = left_alone_with(["Purple hat!", "Secret ingredient stew!"])
  go_through(edit game, [:dinner])
  say_all(edit game, ["Is my hat purple?"])
  expect remarks(game) == ["Purple hat"]
  expect game.lines.last() == :cue("Can you guess the secret ingredient?")
}

test "the landlord has to come back before he hears about the rent" {
  var game = left_alone_with(["We spent the rent!"])
  go_through(edit game, [:landlord])
  game.offer_cracker()
  game.offer_cracker()
  say_all(edit game, ["The rent.", "The rent.", "The rent.", "The rent."])
  expect game.trust.points(:landlord) == 3 and remarks(game).is_empty()

  go_through(edit game, [:lights_out, :asleep, :keys, :leaving, :out_at_work, :landlord])
  expect game.stranger() == :landlord
  say_all(edit game, ["About the rent."])
  expect game.stranger() is none and remarks(game).last() == "We spent the rent"
}

test "shouting sets a stranger back, and an exclamation wins nothing" {
  var game = left_alone_with([])
  go_through(edit game, [:boss])
  say_all(edit game, ["Hello.", "Come in!"])
  expect game.trust.points(:boss) == 1
  say_all(edit game, ["MIND THE STEP"])
  expect game.trust.points(:boss) == 0
}

test "nothing is forgotten while he's alone, and nor is a remark that can still be answered" {
  var game = left_alone_with(["Red apples! Green pears!"])
  alone = copy game
  game.forget(0)
  expect game == alone

  go_through(edit game, [:dinner])
  say_all(edit game, ["Are the apples red?"])
  waiting = copy game
  for id in [0, -1, 2] { game.forget(id) }
  expect game == waiting
  game.forget(1)
  expect game.memory.remembered() == [0] and game.can_answer(:praise)

  game.answer(:praise)
  game.forget(0)
  expect game.memory.remembered().is_empty() and game.training.favorites.is_empty()
}

type Small = Int where 0 <= it < 8

type Move =
  | speak(List<Small>, is_excited: Bool)
  | move_on(Small)
  | listen
  | feed
  | answer(Answer)
  | towel(Bool)
  | forget(Small)

// This keeps its own record of what was typed and muttered, and shares no code with the claims.
test "however the game is played, he keeps to the rules" (moves: List<Move>, seed: Int) {
  vocabulary = ["the", "rent", "is", "late", "toast", "vicar", "my", "gin"]
  var game = left_alone_with(["the rent is late!", "my toast is gin!"])
  var typed = " the rent is late | my toast is gin |"
  var muttered = Set.of(game.unheard.map(id => game.memory.text(id)))
  for move in moves {
    performed_before = game.performances.size
    match move {
      :speak(picks, is_excited) => {
        line = picks.map(at => vocabulary[at]).join(" ")
        if game.say(if is_excited { "{line}!" } else { line }) { typed.add(" {line} |") }
      }
      :move_on(at) => game.go(game.next_scenes()[at % game.next_scenes().size], seed)
      :listen => game.eavesdrop()
      :feed => game.offer_cracker()
      :answer(answer) => game.answer(answer)
      :towel(is_on) => game.set_covered(is_on)
      :forget(id) => game.forget(id)
    }

    for text in remarks(game)[performed_before..] {
      expect muttered.has(text) and game.stranger() is none
    }

    for id in game.unheard { muttered.add(game.memory.text(id)) }
  }

  for text in muttered {
    said = text.words().list()
    expect typed.contains(" {said[0]} ")
    for i in 1..said.size { expect typed.contains(" {said[i - 1]} {said[i]} ") }
  }

  expect load(json.encode(game)) == game
}

type Few = Int where 0 <= it < 5
type Lesson = speak(List<Few>, is_excited: Bool) | forget(Small) | repeat(Small) | sleep

// Each night adds splices, which make the next one slower.
type Lessons = List<Lesson> where it.size <= 40

fn phrases(game: Game) -> List<Text> { game.memory.remembered().map(id => game.memory.text(id)) }

// This goes by the words alone. There are so few that he keeps running into what he has forgotten.
test "a forgotten phrase comes back just when it's said as a whole sentence" (
  lessons: Lessons,
  seed: Int,
) {
  set_time_limit(120s)
  vocabulary = ["rent", "is", "late", "toast", "gin"]
  var game = left_alone_with(["rent is late!", "toast is gin!"]), forgotten = List<Text>()
  go_through(edit game, [:lights_out])
  for lesson in lessons {
    if game.is_in_uproar() { game.answer(:scolding) }
    (had, performed) = (phrases(game), game.performances.size)
    match lesson {
      :speak(picks, is_excited) => {
        line = picks.map(at => vocabulary[at]).join(" ")
        _ = game.say(if is_excited { "{line}!" } else { line })
        forgotten.retain(it => it != line)
      }
      :forget(at) => if game.memory.remembered().reversed().get(at) is some(id) {
        game.answer(:praise)
        game.forget(id)
        forgotten.push(game.memory.text(id))
        expect phrases(game) == had.filter(it => it != game.memory.text(id))
      }
      :repeat(at) => if at < forgotten.size {
        line = forgotten.remove(at)
        expect game.say(line) and phrases(game) == had + [line]
      }
      :sleep => for scene in [Scene.asleep, :toast, :leaving, :out_at_work, :lights_out] {
        game.go(scene, seed)
        expect not game.unheard.any(id => forgotten.has(game.memory.text(id)))
      }
    }

    expect not (remarks(game)[performed..] + phrases(game)).any(it => forgotten.has(it))
    expect Set.of(phrases(game)).size == phrases(game).size
  }

  expect load(json.encode(game)) == game
}

type Courtesy = talk | exclaim | shout | feed | move_on(Small) | towel

// The points are counted here from the README alone.
test "however visitors are treated, each has the trust that they've earned" (
  courtesies: List<Courtesy>,
) {
  needed = [0, 0, 2, 3, 3, 4, 5, 7]
  var game = left_alone_with([]), points = [0; 8], calm_lines = 0, crackers = 0
  var is_covered = false
  go_through(edit game, [:vicar])
  for courtesy in courtesies {
    listener = game.scene.audience
    var gain = 0
    match courtesy {
      :talk => {
        say_all(edit game, ["Do sit down. Have some tea."])
        if not is_covered { calm_lines += 1 }
        if not is_covered and calm_lines <= 2 { gain = 1 }
      }
      :exclaim => say_all(edit game, ["Do sit down!"])
      :shout => {
        say_all(edit game, ["SIT DOWN. HAVE SOME TEA."])
        gain = -1
      }
      :feed => {
        game.offer_cracker()
        if not is_covered { crackers += 1 }
        if not is_covered and crackers == 1 { gain = 1 }
      }
      :move_on(at) => {
        game.go(game.next_scenes()[at % game.next_scenes().size], 1)
        calm_lines = 0
        crackers = 0
      }
      :towel => {
        is_covered = not is_covered
        game.set_covered(is_covered)
      }
    }

    if game.scene.is_empty() { is_covered = false }
    if listener is some(person) and points[Int(person)] < needed[Int(person)] {
      points[Int(person)] = max(points[Int(person)] + gain, 0)
    }

    for at, person in Person.all {
      expect game.trust.points(person) == points[at]
      expect game.trust.trusts(person) == (points[at] == needed[at])
    }
  }
}

test "whatever is typed, the game that's saved loads again" (line: Text) {
  var game = left_alone_with([line, "{line}!"])
  game.eavesdrop()
  expect load(json.encode(game)) == game
  go_through(edit game, [:dinner])
  _ = game.say(line)
  expect load(json.encode(game)) == game
}
