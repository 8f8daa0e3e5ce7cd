// The example in README.md has to play just as it's shown there.
import test_tabs { open_tab }
import ./game { Game }
import ./helpers { remarks_in, say_all }
import ./playing { choose, leave_for_work, listen, say, script, verdicts }
import ./scenes { Scene }

const overheard: List<Text> = [
  "My casserole smells lovely",
  "Smells like a dead rat",
  "My casserole smells like a dead rat",
]

test "two lines over the toast are spliced behind the door, and ruin dinner" with test_tabs {
  tab = open_tab("/")
  say(tab, "My casserole smells lovely!")
  say(tab, "Smells like a dead rat!")
  expect script(tab) == [
    "Smoke pours from the toaster. Gerald leans in.",
    "Maggie Dennis, what’s that smell?",
    "Dennis My casserole smells lovely!",
    "Gerald picks up “My casserole smells lovely”.",
    "Maggie Is breakfast meant to be black?",
    "Dennis Smells like a dead rat!",
    "Gerald picks up “Smells like a dead rat”.",
    "Maggie Whose fault is this?",
  ]

  leave_for_work(tab)
  expect listen(tab) == overheard
  choose(tab, ["Sit down to dinner"])
  expect verdicts(tab) == ["Uproar"]
  choose(tab, ["Deny everything"])
  expect script(tab) == [
    "Dennis has cooked. It is brown.",
    "Gerald is exactly where he was left, and slightly out of breath.",
    "Dennis Well? How is my casserole?",
    "Gerald My casserole smells like a dead rat",
    "Dennis That’s it! It’s him or me! Saved in the scrapbook.",
    "Maggie denies everything. Gerald is just an ordinary bird.",
    "Dennis Didn’t he? I must get my ears looked at.",
  ]
}

test "the example leaves nothing to chance" (seed: Int) {
  var game = Game()
  say_all(edit game, ["My casserole smells lovely!", "Smells like a dead rat!"])
  for scene in [Scene.leaving, :out_at_work] { game.go(scene, seed) }
  expect game.unheard.map(id => game.memory.text(id)) == overheard
  game.go(:dinner, seed)
  expect remarks_in(game) == ["My casserole smells like a dead rat"] and game.is_in_uproar()
}
