import ./helpers { go_through, left_alone_with, say_all }

test "the hints lead through a first day" {
  var game = Game()
  expect hint(game).contains("with feeling")
  say_all(edit game, ["One! Two! Three!"])
  expect hint(game).contains("a few more")
  say_all(edit game, ["Four!"])
  expect hint(game).contains("practices alone")
  go_through(edit game, [:leaving, :out_at_work])
  expect hint(game).contains("surprise")
  go_through(edit game, [:dinner])
  expect hint(game).starts_with("Dennis is touchy about cooking.")
}

test "the hints say what's left to try on a stranger" {
  var game = left_alone_with([])
  go_through(edit game, [:inspector])
  expect hint(game).contains("Talk calmly")
  say_all(edit game, ["Good evening.", "Do sit down."])
  expect hint(game).contains("a cracker would")
  game.offer_cracker()
  expect hint(game).contains("Try again tomorrow")
}
