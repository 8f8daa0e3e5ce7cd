// The whole game: the days and scenes of the house, and the parrot's part in them. Its state comes
// first, then the moves, then what the page can ask of it, and last the moves' own steps.
import json { Json }
import random
import ./answers { Answer }
import ./attention
import ./choice
import ./lines { Aside, Line }
import ./memory { Heard, Memory }
import ./people { Person }
import ./practice
import ./reactions { Opening, Performance }
import ./scenes { Scene }
import ./script { Beat }
import ./training { Ban, Training }
import ./trust { Trust }
import ./words { Sentence, Tone }

part game_spec

// His standard for a remark drops by one at each opening that he lets pass.
const first_standard = 6
const standard_after_a_remark = 8

const gentle_words_per_visit = 2

type Day = Int where it >= 1
type Count = Int where it >= 0

// A remark stays unanswered until it's answered, or the household says its next line.
pub type Phase = talk | unanswered | stormed_out

// What starts afresh with each scene.
pub data Progress {
  turn: Count = 0,
  standard: Count = first_standard,
  gentle_words: Count = 0,
  has_had_cracker: Bool = false,
  phase: Phase = :talk,
}

pub type Game {
  pub readonly day: Day = 1,
  pub readonly scene: Scene = :toast,
  pub readonly earlier_today: List<Scene> = [],
  pub readonly progress: Progress = Progress {},
  pub readonly lines: List<Line> = [],
  // The mutters of this rehearsal that the player has yet to overhear.
  pub readonly unheard: List<Int> = [],
  // The phrases that the player has overheard at any time.
  pub readonly overheard: Set<Int> = Set(),
  pub readonly memory: Memory = Memory(),
  pub readonly trust: Trust = Trust(),
  pub readonly performances: List<Performance> = [],
  pub readonly training: Training = Training(),
  // How each remark was answered, by its position in `performances`.
  pub readonly answers: Map<Int, Answer> = Map(),
  // The day on which each person last stormed out.
  pub readonly walkouts: Map<Person, Day> = Map(),
  pub readonly is_covered: Bool = false,
}
  claim every it in @performances { may_perform(@memory, @trust, it) }
  claim every line in @lines { is_in_character(line, @memory, @trust, @scene) }
  claim every id in @unheard { is_in_character(:mutter(id), @memory, @trust, @scene) }
  claim every id in @overheard { @memory.is_rehearsed(id) }
  claim every id in @training.favorites { @memory.is_rehearsed(id) and @memory.remembers(id) }
  claim every it in @memory.heard { not it.scene.is_empty() }
  claim not (@is_covered and @scene.is_empty())

  // Each answer is to a remark that he made, and each scolding has left its ban.
  claim every at, answer in @answers {
    @performances.get(at) is some(it)
      and (answer != :scolding
        or @training.bans.has(Ban { phrase: it.phrase, audience: it.opening.audience }))
  }

  // Only his latest remark can be waiting for an answer, and only in its own scene.
  claim if @progress.phase == :unanswered {
    @performances.last() is some(it)
      and it.opening.scene == @scene
      and @memory.remembers(it.phrase)
      and not @answers.has(@performances.size - 1)
  }

  // Each of these says what a method may change. A private step that's excepted lets off nothing
  // else, since whatever calls it is still held to the claim.

  // He hears only what's typed, and rehearses only when he has the room to himself.
  claim every method except [say] { @memory.heard == old @memory.heard }
  claim every method {
    @scene.is_empty() or @memory.has_only_learned_since(old @memory)
  }

  // He rehearses only as a scene begins, and what he rehearsed can't be reworded afterward.
  claim every method except [go, rehearse] { @memory.has_only_learned_since(old @memory) }
  claim every method { @memory.has_kept(old @memory) }

  // A move adds at most one remark, here and now, of a phrase that he had already rehearsed.
  claim every method {
    @performances == old @performances or @has_performed_since(old self)
  }

  claim every pub method except [say, go] { @performances == old @performances }

  // Until the scene ends, a mutter waits for the player to listen.
  claim every method except [go, set_scene, rehearse, overhear_next] { @unheard == old @unheard }

  // No move shifts anyone's trust by more than a point, or that of anyone who isn't in the room.
  claim every method {
    every person: Person {
      gain = @trust.points(person) - (old self).trust.points(person)
      if old @scene.audience == person { -1 <= gain <= 1 } else { gain == 0 }
    }
  }

  // Once it's won, it's never lost.
  claim every method {
    every person: Person {
      if (old self).trust.trusts(person) { @trust.trusts(person) }
    }
  }

  claim every pub method except [say, offer_cracker] { identical(@trust, old @trust) }

  // He keeps quiet wherever he has to, and nothing that keeps him quiet lapses by itself.
  claim every method { @has_performed_only_when_free(old self) }
  claim every method { @has_undone_no_forgetting(old self) }
  claim every method { @has_gained_no_second_copy(old self) }
  claim every method { @has_kept_each_answer(old self) }
  claim every method { @has_undone_no_walkout(old self) }
  claim every method { @has_let_no_uproar_lapse(old self) }

  // He forgets nothing unless he's told to.
  claim every method except [forget] { identical(@memory.forgotten, old @memory.forgotten) }

  // Only an answer trains him, though a favorite can be forgotten. Only the player or an empty room
  // moves the tea towel.
  claim every method except [answer, forget] { identical(@training, old @training) }
  claim every method except [answer] { identical(@answers, old @answers) }
  claim every method except [go, set_scene, set_covered] { @is_covered == old @is_covered }
  claim every method except [go, settle_walkout, answer] { identical(@walkouts, old @walkouts) }

Phase is Json
Progress is Json
pub Game is Json

pub fn Game.new() -> Game {
  claim every person: Person {
    result.trust.points(person) == 0
      and result.trust.trusts(person) == (person is :maggie | :dennis)
  }

  claim result.memory.heard.is_empty() and result.memory.phrases.is_empty()
  claim result.performances.is_empty()

  var game = Game {}
  game.give_cue()
  game
}

// The household says a line. Returns false if it has no words, or no line can be said now.
pub fn Game.say(edit self, line: Str) -> Bool {
  spec is_stopped = old (@is_in_uproar() or @progress.phase == :stormed_out)
  claim result == not (old @scene.is_empty() or is_stopped or words.sentences(line).is_empty())
  claim if not result { identical(self, old self) }
  claim if result {
    @memory.heard
      == old @memory.heard + words.sentences(line)
        .map(sentence => Heard { sentence, scene: old @scene, day: old @day })
  }

  claim if result {
    @lines.get(old @lines.size) is some(:typed(said)) and said == line
  }

  claim if result { @has_weighed_up(old self, words.tone(words.sentences(line))) }
  claim @progress.has_had_cracker == old @progress.has_had_cracker

  // He has a chance to speak after the line and, if he lets that pass, another after the cue.
  claim if result {
    (past, standard) = (old @performances, old @progress.standard)
    @chose_well(@scene.speaker, line, past, standard)
      and (@has_spoken_after(@scene.speaker, past)
        or @chose_well_at_cue(past, max(standard - 1, 0)))
  }

  // An earlier remark can no longer be answered, and no cue follows an uproar.
  claim if result and @performances == old @performances { @progress.phase == :talk }
  claim if result and @is_in_uproar() { @lines.last() is some(:retort(_)) }

  sentences = words.sentences(line)
  if not @can_say_a_line() or sentences.is_empty() { return false }

  uptake = attention.learn_from(edit @memory, sentences, @scene, @day)
  @lines.push(:typed(line))
  @lines.push(:uptake(uptake))
  @weigh_up_stranger(words.tone(sentences))
  @progress.turn += 1
  @progress.phase = :talk

  // If he interrupts the speaker, he lets the next cue go by. An uproar holds it back.
  if @pipe_up(@scene.speaker, line) {
    if not @is_in_uproar() { @let_cue_go_by() }
  } else {
    @give_cue()

    // Without this step, the claim about his chances takes a long search.
    prove @chose_well_at_cue(old @performances, max(old @progress.standard - 1, 0))
  }

  true
}

// Does nothing if that scene can't come next. The seed decides what he tries in an empty room.
pub fn Game.go(edit self, next: Scene, seed: Int) {
  claim if old @next_scenes().has(next) { @scene == next } else { identical(self, old self) }

  // There's one mutter to overhear for each rehearsal, and no other.
  claim if old @next_scenes().has(next) {
    every id in 0..@memory.phrases.size {
      @memory.times_rehearsed(id) == (old self).memory.times_rehearsed(id) + @unheard.count_of(id)
    }
  }

  claim if old @next_scenes().has(next) { @chose_well_at_cue(old @performances, first_standard) }

  // Left alone, he shakes off the tea towel and goes over his favorites first.
  claim if old @next_scenes().has(next) {
    @is_covered == (old @is_covered and not next.is_empty())
      and if next.is_empty() { @training.favorites.is_prefix_of(@unheard) }
  }

  // Whoever is left in uproar storms out.
  claim every person: Person {
    is_left = old (@next_scenes().has(next) and @is_in_uproar() and @scene.audience == person)
    @walkouts.get(person) == if is_left { some(old @day) } else { (old @walkouts).get(person) }
  }

  if not @next_scenes().has(next) { return }

  was_alone = @scene.is_empty()
  outraged = @settle_walkout()
  @pass_the_time()
  @set_scene(next, outraged)
  if next.is_empty() { @rehearse(seed) } else { @open_scene(was_alone) }
}

// The player, who is listening at the door, overhears one more mutter.
pub fn Game.overhear_next(edit self) {
  claim if (old @unheard).first() is some(next) {
    @lines == old @lines + [:mutter(next)]
      and @unheard == (old @unheard)[1..]
      and @overheard.has(next)
  } else {
    identical(self, old self)
  }

  id = @unheard.first() else return
  _ = @unheard.remove(0)
  @overheard.add(id)
  @lines.push(:mutter(id))
}

pub fn Game.offer_cracker(edit self) {
  // A stranger's first cracker of the visit earns a point, unless he's covered. Any other does
  // nothing.
  claim if old @stranger() is some(person) and not old (@progress.has_had_cracker or @is_covered) {
    @trust.points(person) == (old self).trust.points(person) + 1
      and @progress == Progress { ..old @progress, has_had_cracker: true }
  } else {
    identical(self, old self)
  }

  if not @can_offer_cracker() { return }
  @progress.has_had_cracker = true
  @warm_to_stranger(:fed)
}

// Does nothing if that answer isn't on offer.
pub fn Game.answer(edit self, answer: Answer) {
  claim identical(@memory, old @memory) and identical(@trust, old @trust)
  claim @progress == Progress { ..old @progress, phase: @progress.phase }

  spec is_offered = old (@is_in_uproar() or (@progress.phase == :unanswered and answer != :denial))
  claim if is_offered and @performances.last() is some(it) {
    @answers.get(@performances.size - 1) == answer
      and @training.has_learned(old @training, answer, it.phrase, it.opening.audience)
      and @has_taken(answer, it.opening.audience, old self)
  } else {
    identical(self, old self)
  }

  remark = @open_remark() else return
  if not @can_answer(answer) { return }

  audience = remark.opening.audience
  outcome = answers.outcome(answer, @has_heard_a_denial(audience))
  match answer {
    :praise => @training.praise(remark.phrase)
    :scolding => @training.scold(remark.phrase, audience)
    :denial => {}
  }

  @answers[@performances.size - 1] = answer
  @progress.phase = :talk
  @lines.push(:answer(answer))
  if remark.reaction() != :uproar { return }

  @lines.push(:reply(outcome))
  if outcome == :storms_out {
    @progress.phase = :stormed_out
    @walkouts[audience] = @day
    @lines.push(:walkout)
  } else if remark.opening.speaker != audience {
    // He interrupted the household's line, so its cue is still to come.
    @let_cue_go_by()
  }
}

// Puts the tea towel on or takes it off, if there's anyone in the room to do it.
pub fn Game.set_covered(edit self, is_covered: Bool) {
  claim identical(self, Game {
    ..old self,
    is_covered: is_covered and not @scene.is_empty(),
    lines: @lines,
  })

  if @scene.is_empty() or @is_covered == is_covered { return }
  @is_covered = is_covered
  @lines.push(:towel(if is_covered { :put_on } else { :taken_off }))
}

// Does nothing if that phrase can't be forgotten now.
pub fn Game.forget(edit self, id: Int) {
  spec is_open = old (@progress.phase == :unanswered and @performances.last()?.phrase == id)
  claim if 0 <= id < @memory.phrases.size and not old @scene.is_empty() and not is_open {
    @memory.forgotten.has(id) and not @training.favorites.has(id)
  } else {
    identical(self, old self)
  }

  // It changes no other phrase, no ban, no remark or its answer, and nobody's trust.
  claim identical(self, Game { ..old self, memory: @memory, training: @training })
  claim @memory.heard == old @memory.heard and @memory.phrases == old @memory.phrases
  claim identical(@training.bans, old @training.bans)
  claim @training.favorites.filter(it => it != id)
    == (old @training.favorites).filter(it => it != id)
  claim every other: Int {
    other == id or @memory.forgotten.has(other) == (old @memory.forgotten).has(other)
  }

  if not @can_forget(id) { return }
  @memory.forget(id)
  @training.forget(id)
}

pub fn Game.beat(self) -> Beat? { script.beat_at(@scene, @day, @progress.turn) }

// The visitor, for as long as he doesn't trust them.
pub fn Game.stranger(self) -> Person? {
  claim every person: Person {
    (result == person) == (@scene.audience == person and @trust.points(person) < person.wariness)
  }

  person = try @scene.audience
  if @trust.trusts(person) { none } else { person }
}

pub fn Game.next_scenes(self) -> List<Scene> {
  claim every next: Scene {
    is_offended = next.audience is some(person)
      and person is not :maggie | :dennis
      and @walkouts.get(person) is some(day)
      and day + 1 == @day
    result.has(next) == (@due_scenes().has(next) and not is_offended)
  }

  @due_scenes().filter(next => not @is_boycotted(next))
}

// The scenes that could come next, if every visitor were willing.
pub fn Game.due_scenes(self) -> List<Scene> {
  Scene.all.filter(next => {
    is_done = next == @scene or @earlier_today.has(next)
    scenes.can_follow(@scene.hour, next.hour) and (@scene.hour == :night or not is_done)
  })
}

// A visitor who stormed out stays away the next day.
pub fn Game.is_boycotted(self, scene: Scene) -> Bool {
  scene.visitor() is some(person) and @walkouts.get(person) == @day - 1
}

pub fn Game.can_say_a_line(self) -> Bool {
  not @scene.is_empty() and not @is_in_uproar() and not @has_stormed_out()
}

pub fn Game.has_use_for_gentle_words(self) -> Bool {
  @progress.gentle_words < gentle_words_per_visit
}

pub fn Game.can_offer_cracker(self) -> Bool {
  @stranger() is not none and not @progress.has_had_cracker and not @is_covered
}

// The remark that can still be answered.
pub fn Game.open_remark(self) -> Performance? {
  if @progress.phase == :unanswered { @performances.last() } else { none }
}

pub fn Game.is_in_uproar(self) -> Bool {
  // An uproar takes a timing of 8. That's written out, so that a slip in `reactions.reaction_to`
  // can't change the claim too.
  claim result
    == (@progress.phase == :unanswered and @performances.last() is some(it) and it.timing >= 8)

  @open_remark()?.reaction() == :uproar
}

pub fn Game.has_stormed_out(self) -> Bool { @progress.phase == :stormed_out }

pub fn Game.can_answer(self, answer: Answer) -> Bool {
  if answer == :denial { @is_in_uproar() } else { @open_remark() is not none }
}

pub fn Game.answer_to(self, remark: Performance) -> Answer? {
  @answers.get(try @performances.find(remark))
}

pub fn Game.has_heard_a_denial(self, person: Person) -> Bool {
  @answers.any((at, it) => it == :denial and @performances[at].opening.audience == person)
}

pub fn Game.can_forget(self, id: Int) -> Bool {
  @memory.remembers(id) and not @scene.is_empty() and @open_remark()?.phrase != id
}

// Returns whoever storms out because their scene is ending in uproar.
fn Game.settle_walkout(edit self) -> Person? {
  if not @is_in_uproar() { return none }
  person = try @scene.audience
  @walkouts[person] = @day
  person
}

// The scene is over for today, and the end of the night begins a new day.
fn Game.pass_the_time(edit self) {
  if @scene.hour == :night {
    @day += 1
    @earlier_today = []
  } else {
    @earlier_today.push(@scene)
  }
}

// Clears the last scene away. The new one says if anyone stormed out, or if the tea towel came off.
fn Game.set_scene(edit self, next: Scene, outraged: Person?) {
  proved require next != @scene
  claim @scene == next and @progress == Progress {}

  @scene = next
  @progress = Progress {}
  @lines = []
  @unheard = []
  if outraged is some(person) { @lines.push(:left_in_uproar(person)) }
  if next.is_empty() and @is_covered {
    @is_covered = false
    @lines.push(:towel(:shaken_off))
  }
}

fn Game.rehearse(edit self, seed: Int) {
  proved require @scene.is_empty()

  var rng = random.new(seed)
  @unheard = practice.practice(edit @memory, @training.favorites, edit rng)
}

// The audience has the first word.
fn Game.open_scene(edit self, was_alone: Bool) {
  proved require @progress.phase == :talk

  if was_alone { @lines.push(:aside(:alibi)) }
  @give_cue()
  if @stranger() is not none { @keep_distance() }
}

// He judges a stranger by how the household talks to them.
fn Game.weigh_up_stranger(edit self, tone: Tone) {
  claim @has_weighed_up(old self, tone)
  claim @progress == Progress { ..old @progress, gentle_words: @progress.gentle_words }
  claim @performances == old @performances and identical(@memory, old @memory)

  stranger = @stranger() else return
  if tone == :frightening {
    @trust.note(stranger, :fright)
    @lines.push(:aside(:frightened))
  } else if tone == :calm and not @is_covered and @has_use_for_gentle_words() {
    @progress.gentle_words += 1
    @warm_to_stranger(:warmed)
  } else {
    @keep_distance()
  }
}

fn Game.keep_distance(edit self) {
  @lines.push(:aside(if @is_covered { :muffled } else { :denial }))
}

fn Game.warm_to_stranger(edit self, aside: Aside) {
  stranger = @stranger() else return
  @trust.note(stranger, :kindness)
  @lines.push(:aside(if @trust.trusts(stranger) { :won_over } else { aside }))
}

fn Game.give_cue(edit self) {
  proved require @progress.phase == :talk
  claim @chose_well_at_cue(old @performances, old @progress.standard)
  claim @has_only_spoken_since(old self)

  audience = @scene.audience else return
  beat = @beat() else return
  @lines.push(:cue(beat.cue))
  _ = @pipe_up(audience, beat.cue)
}

fn Game.let_cue_go_by(edit self) {
  if @beat() is some(beat) { @lines.push(:cue(beat.cue)) }
}

// Gives him his chance after a line, and returns whether he took it.
fn Game.pipe_up(edit self, speaker: Person, line: Str) -> Bool {
  proved require @progress.phase == :talk
  proved require speaker == @scene.speaker or @scene.audience == speaker
  claim @chose_well(speaker, line, old @performances, old @progress.standard)
  claim result == @has_spoken_after(speaker, old @performances)
  claim result or @performances == old @performances
  claim if not result and @scene.audience is some(person) and @trust.trusts(person) {
    @progress.standard == max(old @progress.standard - 1, 0)
  }

  claim @has_only_spoken_since(old self)

  audience = @scene.audience else return false
  if not @trust.trusts(audience) { return false }

  opening = Opening { scene: @scene, day: @day, audience, speaker, line }
  chosen = if @is_covered {
    none
  } else {
    choice.choose(@memory, @training, opening, @performances, @progress.standard)
  }

  performance = chosen else {
    @progress.standard = max(@progress.standard - 1, 0)
    return false
  }

  @progress.standard = standard_after_a_remark
  @progress.phase = :unanswered
  @performances.push(performance)
  @lines.push(:remark(performance))
  @lines.push(:retort(performance))
  true
}
