import ./helpers { knowing }

test "two phrases are joined at the word that they share" {
  var known = knowing("The toast is ON FIRE. Your mother IS a saint.")
  id = known.splice(Joint { head: 1, head_at: 2, tail: 0, tail_at: 2 })
  expect known.text(id) == "Your mother IS ON FIRE"
  expect known.clips(id) == [Clip { heard: 1, from: 0, to: 3 }, Clip { heard: 0, from: 3, to: 5 }]
  expect known.is_spliced(id) and not known.is_spliced(0)
}

test "different words make no joint" {
  known = knowing("The toast is on fire. Your mother is a saint.")
  expect not known.is_joint(Joint { head: 1, head_at: 1, tail: 0, tail_at: 2 })
  expect not known.is_joint(Joint { head: 1, head_at: 9, tail: 0, tail_at: 2 })
  expect not known.is_joint(Joint { head: 2, head_at: 2, tail: 0, tail_at: 2 })
}

test "a saved memory is refused if it has a pair of words that he never heard together" {
  saved = json.encode(knowing("one two three"))
  expect json.try_decode<Memory>(saved) is not none
  expect json.try_decode<Memory>(saved.replace(`"at":1`, `"at":2`)) is none
}
