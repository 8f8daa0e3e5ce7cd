test "a scene gives each of its five cues once, whatever the day" {
  scene = each(Scene.all.filter(it => not it.is_empty()))
  day = each(1, 2, 3, 400)
  cues = [0, 1, 2, 3, 4, 5, 6].filter_map(turn => beat_at(scene, day, turn)?.cue)
  expect cues.size == 5 and Set.of(cues).size == 5
}

test "a scene opens differently the next day" {
  expect beat_at(:toast, 1, 0)?.cue == "Dennis, what’s that smell?"
  expect beat_at(:toast, 2, 0)?.cue == "Whose fault is this?"
}

test "nobody speaks in an empty room" {
  expect beat_at(each(Scene.out_at_work, Scene.asleep), 1, 0) is none
}
