import ./helpers { go_through, left_alone_with, say_all }

test "the hints lead through a first day" {
  var game = Game()
  expect hint(game).contains("with feeling")
  say_all(edit game, ["One! Two! Three!"])
  expect hint(game).contains("a few more")
  say_all(edit game, ["Four!"])
  expect hint(game).contains("practices alone")
  go_through(edit game, [:leaving, :out_at_work])
  expect hint(game).contains("surprise")
  go_through(edit game, [:dinner])
  expect hint(game).starts_with("Dennis is touchy about cooking.")
}

test "the hints don't count on a phrase that he has forgotten" {
  var game = left_alone_with(["One! Two! Three!"])
  go_through(edit game, [:dinner])
  for id in 0..3 { game.forget(id) }
  expect hint(game).contains("with feeling")
  say_all(edit game, ["Four!"])
  expect hint(game).contains("a few more")
}

test "the hints say what's left to try on a stranger" {
  var game = left_alone_with([])
  go_through(edit game, [:inspector])
  expect hint(game).contains("Talk calmly")
  say_all(edit game, ["Good evening.", "Do sit down."])
  expect hint(game).contains("a cracker would")
  game.offer_cracker()
  expect hint(game).contains("Try again tomorrow")
}

test "the hints explain each answer, and what will come of it" {
  var game = left_alone_with(["Lovely casserole!", "Dennis burnt toast!", "Dennis hates gravy!"])
  go_through(edit game, [:dinner])
  expect hint(game).starts_with("Praise makes that phrase a favorite.")
  expect hint(game, is_retort_pending: true).starts_with("Dennis is touchy")
  say_all(edit game, ["Who burnt the toast?"])
  expect hint(game).contains("just once for a denial")
  game.answer(:denial)
  say_all(edit game, ["Who hates gravy?"])
  expect hint(game).starts_with("Dennis won’t believe another denial")
  game.answer(:praise)
  expect hint(game).contains("Dennis won’t sulk")
  expect walkout_hint(:gran).contains("Gran won’t come tomorrow")
}

test "the hints explain the tea towel" {
  var game = left_alone_with(["Big feet!"])
  go_through(edit game, [:dinner])
  expect hint(game).ends_with("cover him.")
  game.set_covered(true)
  expect hint(game).contains("Uncover him when")
  go_through(edit game, [:gran])
  expect hint(game).starts_with("Gran can’t earn his trust while he’s covered")
}
