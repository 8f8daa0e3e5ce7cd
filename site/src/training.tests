import ./helpers { knowing, praised }

test "he keeps the three phrases most recently praised, and each just once" {
  expect praised([5, 6, 7, 8]).favorites == [6, 7, 8]
  expect praised([5, 6, 7, 6]).favorites == [5, 7, 6]
  expect praised([5, 6, 7, 5, 8]).favorites == [7, 5, 8]
}

test "a scolding ends a favorite, and one that had dropped out doesn't come back" {
  var taught = praised([5, 6, 7, 8])
  taught.scold(7, :gran)
  expect taught.favorites == [6, 8]
}

test "a ban is of one phrase with one person, and praise never lifts it" {
  known = knowing("Zero. One. Two. Three. Four. Five. Six. Seven.")
  var taught = Training()
  taught.scold(7, :gran)
  taught.praise(7)
  expect taught.favorites == [7] and taught.forbids(known, 7, :gran)
  expect not taught.forbids(known, 7, :vicar) and not taught.forbids(known, 6, :gran)
}
