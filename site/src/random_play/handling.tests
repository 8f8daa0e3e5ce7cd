// Random play against a plain record of answers, walkouts, the tea towel and forgetting. The record
// is kept from the README's rules alone.
import json
import ../answers { Answer }
import ../game { Game }
import ../helpers { go_through, left_alone_with, load, say_all }
import ../people { Person }
import ../scenes { Scene }

const taught: List<Text> = [
  "Dennis burnt toast!",
  "Vicar loves gin!",
  "Granny wig ferret!",
  "Reverend drunk sherry!",
  "Mother dead teeth!",
  "Red apples!",
]

const setups: List<Text> = [
  "Toast burnt?",
  "Gin loves vicar?",
  "Ferret wig?",
  "Sherry drunk?",
  "Teeth dead?",
  "Apples red?",
]

const evening: List<Scene> = [:dinner, :gran, :vicar]

type Setup = Int where 0 <= it < 6
type Company = Int where 0 <= it < 3

type Move =
  | speak(Setup)
  | speak_and_answer(Setup, Answer)
  | answer(Answer)
  | towel(Bool)
  | call(Company)
  | sleep
  | forget(Setup)
  | teach(Setup)

// Each day makes the next one slower to play, and this many moves is about ten days.
type Moves = List<Move> where it.size <= 60

data Record {
  favorites: List<Int> = [],
  bans: List<(Text, Person)> = [],
  forgotten: List<Text> = [],
  fooled: List<Person> = [],
  walkouts: List<(Person, Int)> = [],
  answers: List<Answer?> = [],
  is_open: Bool = false,
  is_uproar: Bool = false,
  is_deserted: Bool = false,
  is_covered: Bool = false,
}

// Takes in whatever he has just said.
fn Record.watch(edit self, game: Game) {
  for remark in game.performances[@answers.size..] {
    expect not (@is_covered or @is_uproar or @is_deserted)
    said = game.memory.text(remark.phrase)
    expect not @bans.has((said, remark.opening.audience)) and not @forgotten.has(said)
    @answers.push(none)
    @is_open = true
    @is_uproar = remark.timing >= 8
    if @is_uproar { expect game.lines.last() == :retort(remark) }
  }
}

fn Record.speak(edit self, edit game: Game, line: Str) {
  is_allowed = not @is_uproar and not @is_deserted and not game.scene.is_empty()
  expect game.say(line) == is_allowed
  if is_allowed {
    @is_open = false
    @forgotten.retain(it => "{it}!" != line)
  }

  @watch(game)
}

fn Record.forget(edit self, edit game: Game, line: Str) {
  id = game.memory.ids().last_where(it => "{game.memory.text(it)}!" == line)
    else panic("not taught")
  text = game.memory.text(id)
  is_open = @is_open and game.performances.last()?.phrase == id
  before = copy game
  game.forget(id)
  if is_open or game.scene.is_empty() or @forgotten.has(text) {
    expect game == before
    return
  }

  expect game.memory.phrases == before.memory.phrases and game.trust == before.trust
  expect game.performances == before.performances and game.progress == before.progress
  @forgotten.push(text)
  @favorites.retain(it => it != id)
}

fn Record.answer(edit self, edit game: Game, answer: Answer) {
  before = copy game
  game.answer(answer)
  if not @is_open or (answer == :denial and not @is_uproar) {
    expect game == before
    return
  }

  expect game.memory == before.memory and game.trust == before.trust
  expect game.performances == before.performances
  expect game.progress.standard == before.progress.standard
  remark = game.performances[@answers.size - 1]
  (phrase, person) = (remark.phrase, remark.opening.audience)
  if answer != :denial { @favorites.retain(it => it != phrase) }
  if answer == :praise { @favorites.push(phrase) }
  if @favorites.size == 4 { _ = @favorites.remove(0) }
  if answer == :scolding { @bans.push((game.memory.text(phrase), person)) }

  @is_deserted = @is_uproar and (answer == :praise or (answer == :denial and @fooled.has(person)))
  if @is_deserted { @walkouts.push((person, game.day)) }
  if answer == :denial { @fooled.push(person) }

  is_cue_due = @is_uproar and not @is_deserted and (setups + taught).has(remark.opening.line)
  expect game.lines[before.lines.size..].filter(it => it is :cue(_))
    == if is_cue_due and game.beat() is some(beat) { [:cue(beat.cue)] } else { [] }

  @answers[@answers.size - 1] = answer
  @is_open = false
  @is_uproar = false
}

fn Record.go(edit self, edit game: Game, next: Scene) {
  before = copy game
  is_barred = next is :gran | :vicar
    and @walkouts.any(it => { next.audience == it.0 and it.1 + 1 == game.day })

  game.go(next, 1)
  if is_barred
      or next == before.scene
      or (next.hour == :evening and before.earlier_today.has(next)) {
    expect game == before
    return
  }

  expect game.scene == next
  if @is_uproar and before.scene.audience is some(person) { @walkouts.push((person, before.day)) }
  (@is_open, @is_uproar, @is_deserted) = (false, false, false)
  if next.is_empty() {
    @is_covered = false
    expect game.unheard[..@favorites.size] == @favorites
    expect @favorites.all(id => game.unheard.count(it => it == id) == 1)
  }

  @watch(game)
}

fn Record.compare(self, game: Game) {
  expect game.training.favorites == @favorites and game.is_covered == @is_covered
  expect game.performances.map(it => game.answer_to(it)) == @answers
  expect Answer.all.map(it => game.can_answer(it)) == [@is_open, @is_open, @is_uproar]
  for id in game.memory.ids() {
    text = game.memory.text(id)
    expect Person.all.all(it => game.training.forbids(game.memory, id, it) == @bans.has((text, it)))
  }
}

// Gran and the vicar have been won over, and he has practiced something to say to everyone.
fn primed() -> Game {
  var game = left_alone_with([])
  for scene in [Scene.gran, :vicar] {
    go_through(edit game, [scene])
    game.offer_cracker()
    say_all(edit game, ["Hello.", "Welcome."])
  }

  go_through(edit game, [:lights_out, :asleep, :toast])
  say_all(edit game, [taught.join(" ")])
  go_through(edit game, [:leaving, :out_at_work])
  game
}

fn play(moves: [Move]) -> Record {
  var game = primed(), record = Record {}
  for move in moves {
    match move {
      :speak(at) => record.speak(edit game, setups[at])
      :speak_and_answer(at, answer) => {
        record.speak(edit game, setups[at])
        record.answer(edit game, answer)
      }
      :answer(answer) => record.answer(edit game, answer)
      :towel(is_on) => {
        before = copy game
        game.set_covered(is_on)
        record.is_covered = is_on and not game.scene.is_empty()
        expect game.memory == before.memory and game.trust == before.trust
        expect game.progress == before.progress
      }
      :forget(at) => record.forget(edit game, taught[at])
      :teach(at) => record.speak(edit game, taught[at])
      :call(at) => record.go(edit game, evening[at])
      :sleep => for scene in [Scene.lights_out, :asleep, :toast, :leaving, :out_at_work] {
        record.go(edit game, scene)
      }
    }

    record.compare(game)
  }

  expect load(json.encode(game)) == game
  record
}

test "however he's answered, covered and made to forget, the game agrees with the record" (
  first: Company,
  moves: Moves,
) {
  set_time_limit(120s)
  _ = play([Move.call(first)] + moves)
}

test "a denial is believed once by each person, and not once a day" {
  record = play([
    :call(2),
    :speak_and_answer(1, :denial),
    :call(1),
    :speak_and_answer(2, :denial),
    :sleep,
    :call(2),
    :speak_and_answer(3, :denial),
    :sleep,
    :call(2),
    :call(1),
  ])
  expect record.fooled == [:vicar, :gran, :vicar] and record.walkouts == [(:vicar, 3)]
}
