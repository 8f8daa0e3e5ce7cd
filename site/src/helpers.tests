// What the tests share to set up a game or a memory. The steps on the page are in playing.tests.
import json
import ./game { Game }
import ./memory { Heard, Memory }
import ./reactions { Opening, Performance }
import ./scenes { Scene }
import ./training { Training }
import ./words

// Turns a generated number into one of the choices.
pub fn one_of(choices: [Str], pick: Int) -> Text { choices[pick % choices.size] }

// A memory in which each sentence has been picked up whole.
pub fn knowing(line: Str, scene: Scene = :phone) -> Memory {
  var known = Memory()
  for at, sentence in words.sentences(line) {
    known.hear(Heard { sentence, scene, day: 1 })
    _ = known.pick_up(at, 0, sentence.words.size)
  }

  known
}

pub fn after(line: Str, scene: Scene, day: Int = 9) -> Opening {
  audience = scene.audience else panic("the room is empty")
  Opening { scene, day, audience, speaker: audience, line }
}

pub fn told(phrase: Int, scene: Scene, timing: Int, day: Int = 1) -> Performance {
  Performance { phrase, opening: after("Well?", scene, day: day), motive: :boredom, timing }
}

pub fn praised(phrases: [Int]) -> Training {
  var taught = Training()
  for phrase in phrases { taught.praise(phrase) }
  taught
}

// It's none if the save is refused.
pub fn load(saved: Str) -> Game? { json.try_decode<Game>(saved) }

pub fn remarks_in(game: Game) -> List<Text> {
  game.performances.map(it => game.memory.text(it.phrase))
}

pub fn say_all(edit game: Game, lines: [Str]) {
  for line in lines { _ = game.say(line) }
}

pub fn go_through(edit game: Game, route: [Scene]) {
  for scene in route {
    game.go(scene, 1)
    if game.scene != scene { panic("that scene can't come next") }
  }
}

// A game in which he has heard the lines over the toast, and is now home alone.
pub fn left_alone_with(lines: [Str]) -> Game {
  var game = Game()
  say_all(edit game, lines)
  go_through(edit game, [:leaving, :out_at_work])
  game
}

// Plays every scene of every day, and says each line that the page suggests. Each uproar gets a
// scolding, so that its scene goes on.
pub fn played_for(days: Int) -> Game {
  var game = Game(), seed = 0
  while game.day <= days {
    game.offer_cracker()
    loop {
      if game.is_in_uproar() { game.answer(:scolding) }
      _ = game.say((game.beat() else break).idea)
    }

    seed += 1
    game.go(game.next_scenes()[0], seed)
  }

  game
}
