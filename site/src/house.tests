import test_tabs { BrowserTab, css, open_tab, wait }
import ./helpers { go_through, left_alone_with, played_for }
import ./playing {
  choose, heading, leave_for_work, mutters, on_to_the_next_evening, open_game, script, start_afresh,
  stored_bookmark, stored_game, stored_save,
}
import ./scenes

with test_tabs

// What he has been overheard to mutter since the last press is saved beside the game.
pub fn saved_game(tab: BrowserTab) -> Game {
  var game = stored_game(tab)
  if stored_bookmark(tab) is some(it) {
    expect it.day == game.day and it.scene == game.scene
    while game.unheard.size > it.to_come { game.overhear_next() }
  }

  game
}

test "listening at the door on day 3 earns the absent inspector nothing" {
  tab = open_tab("/")
  playing.say(tab, "Hello there!")
  leave_for_work(tab)
  for _ in 1..3 { on_to_the_next_evening(tab) }
  choose(tab, ["Listen at the door"])
  expect heading(tab) == "Day 3 Nobody home"
  expect mutters(tab) == ["Hello there"]
  expect tab.attribute(css("[aria-label='Let Inspector Finch in'] .meter"), "aria-label")
    == "Trust: 0 of 7"
}

// Each visitor has one point, so a point more or a point less would show.
fn morning_of(day: Int) -> Game {
  var game = left_alone_with(["The toast is late!", "My boss is a toad!"])
  for scene in Scene.all.filter(it => it.visitor() is not none) {
    go_through(edit game, [scene])
    game.offer_cracker()
  }

  go_through(edit game, [:lights_out, :asleep, :toast])
  while game.day < day {
    go_through(edit game, [:leaving, :out_at_work, :lights_out, :asleep, :toast])
  }

  game
}

// The page has its own seed, so only what it leaves at the door says what he chose to rehearse.
fn expect_only_rehearsal(before: Game, after: Game) {
  expect after.trust == before.trust and after.memory.heard == before.memory.heard
  for id, phrase in after.memory.phrases {
    earlier = before.memory.phrases.get(id)?.rehearsals else 0
    expect phrase.rehearsals == earlier + after.unheard.count(it => it == id)
  }
}

test "in every scene, each thing that the player does makes that one move and changes nothing else" {
  set_time_limit(120s)
  day = each(2, 40)
  var game = morning_of(day)
  tab = open_game(game)
  while game.day == day {
    if game.stranger() is some(visitor) {
      choose(tab, ["Have {visitor.title} offer a cracker"])
      game.offer_cracker()
      expect saved_game(tab) == game
    }

    if game.scene.is_empty() {
      tab.click("Listen at the door")
      wait(2m)
      while not game.unheard.is_empty() { game.overhear_next() }
    } else {
      line = if Int(game.scene) % 2 == 0 { "It is {game.scene.name} time" } else { "IT IS LATE" }
      playing.say(tab, line)
      _ = game.say(line)
      for is_on in [true, false] {
        expect saved_game(tab) == game
        tab.click(if is_on { "Cover him" } else { "Uncover him" })
        game.set_covered(is_on)
      }
    }

    expect saved_game(tab) == game
    next = game.next_scenes()[0]
    choose(tab, [scenes.invitation(next)])
    if next.is_empty() {
      expect_only_rehearsal(game, saved_game(tab))
      game = saved_game(tab)
    } else {
      game.go(next, 0)
      expect saved_game(tab) == game
    }
  }

  start_afresh(tab)
  expect saved_game(tab) == Game()
}

// A tab's write can land on top of one that it hasn't seen, so it's only safe if there's none.
test "between presses, the page never writes the saved game, whatever it's in the middle of" {
  set_time_limit(120s)
  tab = open_game(left_alone_with(["Lovely casserole! Big casserole dish!"]))
  presses = [
    "Voice", "Listen at the door", "Phrasebook", "The house", "Listen at the door",
    "Sit down to dinner", "Scold him", "Give me a line", "Say it", "Cover him", "Let Gran in",
    "Uncover him", "Have Gran offer a cracker", "Turn in for the night", "Switch off the lamp",
    "Listen at the door", "Start over", "Forget it all",
  ]
  for label in presses {
    tab.click(label)
    written = stored_save(tab)
    always(() => stored_save(tab) == written, () => wait(5s))
  }
}

test "the game goes on when nothing more can be saved" {
  tab = open_tab("/")
  tab.set_storage_full(true)
  playing.say(tab, "Hello!")
  playing.say(tab, "Goodbye!")
  expect script(tab).size == 8
  expect tab.has_text(css("body"), "Your changes couldn't be saved on this device.")
}

test "a month of busy days can be loaded and played on" {
  set_time_limit(120s)
  tab = open_game(played_for(30))
  playing.say(tab, "The rent is a walrus!")
  expect script(tab).has("Gerald picks up “The rent is a walrus”.")
  leave_for_work(tab)
  choose(tab, ["Listen at the door"])
  expect tab.count(css(".mutter")) > 0
  choose(tab, ["Scrapbook (12)"])
  expect tab.count(css("article")) == 12
}
