import ./helpers { told }

test "the best come first, a tie goes to the earlier, and a shrug is left out" {
  all = [told(0, :gran, 3), told(1, :gran, 0), told(2, :vicar, 9), told(3, :boss, 3)]
  expect best(all).map(it => it.phrase) == [2, 0, 3]
}

test "a full scrapbook gives up its weakest page for a better remark, but not for an equal one" {
  full = List.filled_by(12, id => told(id, :gran, if id == 4 { 2 } else { 5 }))
  expect best(full + [told(12, :gran, 2)]).last()?.phrase == 4
  expect best(full + [told(12, :gran, 3)]).last()?.phrase == 12
}

test "each person counts once toward the scandal, by their strongest reaction" {
  all = [told(0, :gran, 8), told(1, :gran, 9), told(2, :gran, 1), told(3, :boss, 7)]
  expect scandalized(all) == 1
  expect strongest_reaction(all, :boss) == :gasp and strongest_reaction(all, :vicar) is none
}

type Timing = Int where -2 <= it <= 9

test "the scrapbook has what going down the scores would give, each once" (timings: List<Timing>) {
  all = List.filled_by(timings.size, id => told(id, :gran, timings[id]))
  var expected = List<Int>()
  for score in reverse 1..10 {
    for id, timing in timings {
      if timing == score and expected.size < 12 { expected.push(id) }
    }
  }

  expect best(all).map(it => it.phrase) == expected
}
