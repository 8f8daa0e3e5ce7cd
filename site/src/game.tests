import ./helpers { go_through, left_alone_with, load, remarks_in, say_all }

test "a day runs from the morning to the small hours, with each scene at most once" {
  var game = Game()
  expect game.next_scenes() == [:phone, :keys, :leaving]
  game.go(:dinner, 1)
  expect game.scene == :toast
  go_through(edit game, [:keys])
  expect game.next_scenes() == [:phone, :leaving]
  go_through(edit game, [:leaving, :out_at_work, :gran, :dinner])
  expect not game.next_scenes().has(:gran) and game.next_scenes().has(:vicar)
  go_through(edit game, [:lights_out, :asleep])
  expect game.day == 1 and game.next_scenes() == [:toast, :phone, :keys]
  go_through(edit game, [:keys])
  expect game.day == 2 and game.next_scenes() == [:toast, :phone, :leaving]
}

test "he keeps a phrase to himself until he has had the room alone" {
  var game = Game()
  for _ in 0..12 {
    say_all(edit game, ["This casserole is a crime!", "Casserole?"])
  }

  expect remarks_in(game).is_empty()
  go_through(edit game, [:leaving, :out_at_work, :dinner])
  expect remarks_in(game) == ["This casserole is a crime"]
}

test "he hears nothing from the hall, and nothing that wasn't typed" {
  var game = left_alone_with([])
  expect not game.say("Can you hear me!")
  go_through(edit game, [:dinner])
  expect game.memory.heard.is_empty()
}

test "he rehearses whether or not anyone listens" {
  var game = left_alone_with(["Oh bother!", "Good grief!"])
  game.overhear_next()
  expect game.lines == [:mutter(0)] and game.unheard == [1]
  go_through(edit game, [:dinner])
  game.overhear_next()
  expect game.overheard == Set.of([0]) and game.memory.is_rehearsed(1)
}

test "he waits for a better moment, but settles for a dull remark in the end" {
  var game = left_alone_with(["Big feet!"])
  go_through(edit game, [:dinner])
  say_all(edit game, ["Hm.", "Yes."])
  expect remarks_in(game).is_empty()
  say_all(edit game, ["Quite."])
  expect remarks_in(game) == ["Big feet"]
}

test "when he interrupts, the next cue still comes, and he lets it go by" {
  var game = left_alone_with(["Purple hat!", "Secret ingredient stew!"])
  go_through(edit game, [:dinner])
  say_all(edit game, ["Is my hat purple?"])
  expect remarks_in(game) == ["Purple hat"]
  expect game.lines.last() == :cue("Can you guess the secret ingredient?")
}

test "the landlord has to come back before he hears about the rent" {
  var game = left_alone_with(["We spent the rent!"])
  go_through(edit game, [:landlord])
  game.offer_cracker()
  game.offer_cracker()
  say_all(edit game, ["The rent.", "The rent.", "The rent.", "The rent."])
  expect game.trust.points(:landlord) == 3 and remarks_in(game).is_empty()

  go_through(edit game, [:lights_out, :asleep, :keys, :leaving, :out_at_work, :landlord])
  expect game.stranger() == :landlord
  say_all(edit game, ["About the rent."])
  expect game.stranger() is none and remarks_in(game).last() == "We spent the rent"
}

test "shouting sets a stranger back, and an exclamation wins nothing" {
  var game = left_alone_with([])
  go_through(edit game, [:boss])
  say_all(edit game, ["Hello.", "Come in!"])
  expect game.trust.points(:boss) == 1
  say_all(edit game, ["MIND THE STEP"])
  expect game.trust.points(:boss) == 0
}

test "nothing is forgotten while he's alone, and nor is a remark that can still be answered" {
  var game = left_alone_with(["Red apples! Green pears!"])
  alone = copy game
  game.forget(0)
  expect game == alone

  go_through(edit game, [:dinner])
  say_all(edit game, ["Are the apples red?"])
  waiting = copy game
  for id in [0, -1, 2] { game.forget(id) }
  expect game == waiting
  game.forget(1)
  expect game.memory.remembered() == [0] and game.can_answer(:praise)

  game.answer(:praise)
  game.forget(0)
  expect game.memory.remembered().is_empty() and game.training.favorites.is_empty()
}

test "whatever is typed, the game that's saved loads again" (line: Text) {
  var game = left_alone_with([line, "{line}!"])
  game.overhear_next()
  expect load(json.encode(game)) == game
  go_through(edit game, [:dinner])
  _ = game.say(line)
  expect load(json.encode(game)) == game
}

test "an uproar at a cue holds no cue back, so none comes after the answer" {
  var game = left_alone_with(["The casserole is ready! The cat is disgusting!"])
  go_through(edit game, [:dinner])
  expect game.is_in_uproar()
  game.answer(:scolding)
  expect game.lines.last() == :reply(:placated) and game.can_say_a_line()
}
