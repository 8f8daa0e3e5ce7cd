// The saved game, and the pace at which its lines are shown.
import storage
import ./answers { Answer }
import ./bookmarks
import ./clippings
import ./game { Game }
import ./lines { Line }
import ./listening
import ./reactions { Performance }
import ./scenes { Scene }
import ./voice

live saved = storage.slot("parrot", Game(), on.outside_change: take_in_game())

pub live now = {
  var game = @saved.value
  bookmarks.overhear_up_to(edit game, listening.bookmark)
  game
}

pub live is_unreadable = @saved.is_unreadable

// This tells one scene from any other, even if another tab has played a whole day in between.
pub live occasion = (@now.day, @now.scene)

live is_silenced = @now.is_covered or @now.has_stormed_out()

// A phrase takes a while to say, and whoever walks in mustn't hear the end of it. Nor may it go on
// under the tea towel, or after the audience has gone.
task fall_silent {
  restart on @occasion, @is_silenced

  voice.break_off()
}

// A move is played and saved all at once, but a joke needs timing, so its last lines are held back.
var held_back = 0
pub live shown: List<Line> = @now.lines[..max(@now.lines.size - @held_back, 0)]

// The picture shows the lines since the player last spoke, or since the answer that ended an
// uproar.
live typed_at = @shown.find_last_where(line => line is :typed(_)) else 0
live reply_at = @shown.find_last_where(line => line is :reply(_)) else 0
pub live exchange_start = max(@typed_at, @reply_at - 1)
pub live exchange: List<Line> = @shown[@exchange_start..]

// A remark isn't counted until the audience has been seen to react, so as not to spoil it.
pub live performed: List<Performance> =
  @now.performances.filter(it => { not @now.lines[@shown.size..].has(:retort(it)) })

pub live clipped = clippings.best(@performed)

// Nor can it be answered until then.
pub live is_retort_pending = @now.lines[@shown.size..].any(line => line is :retort(_))
pub live offered_answers = Answer.all.filter(it => not @is_retort_pending and @now.can_answer(it))

pub live is_stopped = not @is_retort_pending and not @now.can_say_a_line()

// Every move that's pressed for is saved through this, so that a claim can rule out any other write
// of the game. What has been overheard since the last one is saved with it.
fn play<R: Owned>(move: pure fn(edit Game) -> R) -> R {
  bookmark = listening.bookmark
  outcome = @saved.change(it => {
    make_move(edit it, game => bookmarks.overhear_up_to(edit game, bookmark))
    make_move(edit it, move)
  })

  listening.tidy_up(@saved.value)
  outcome
}

// The game's own claims cover only its methods. These are proved for each closure that's played,
// whatever it calls.
fn make_move<R: Owned>(edit state: Game, move: pure fn(edit Game) -> R) -> R {
  claim state.is_one_move_on_from(old state)
  claim state.has_performed_only_when_free(old state)
  claim state.has_undone_no_forgetting(old state)
  claim state.has_gained_no_second_copy(old state)
  claim state.has_kept_each_answer(old state)
  claim state.has_undone_no_walkout(old state)
  claim state.has_let_no_uproar_lapse(old state)

  move(edit state)
}

pub fn say(line: Str) -> Bool {
  before = @now.lines.size
  typed = Text(line)
  if not play(it => it.say(typed)) { return false }
  play_out(@now.lines.size - before - 1)
  true
}

pub fn go(next: Scene) {
  seed = Random.below(1_000_000_000)
  play(it => it.go(next, seed))
  play_out(@now.lines.size - 1)
}

pub fn answer(given: Answer) {
  before = @now.lines.size
  play(it => it.answer(given))
  play_out(@now.lines.size - before - 1)
}

pub fn set_covered(is_covered: Bool) {
  play(it => it.set_covered(is_covered))
  play_out(0)
}

pub fn offer_cracker() {
  play(it => it.offer_cracker())
  play_out(0)
}

pub fn forget(id: Int) { play(it => it.forget(id)) }

pub fn eavesdrop() {
  listening.advance(@saved.value)
  if @now.lines.last() is some(:mutter(id)) { voice.mutter(@now.memory.text(id)) }
}

pub fn start_over() {
  @saved.set(Game())
  take_in_game()
}

// The game has been replaced, here or by another tab.
fn take_in_game() {
  listening.tidy_up(@saved.value)
  play_out(0)
}

pub fn catch_up() { play_out(0) }

action play_out(count: Int) {
  restart if running

  @held_back = count.clamp(0, @now.lines.size)
  while @held_back > 0 {
    next = @now.lines.get(@now.lines.size - @held_back) else break
    await sleep(pause_before(next))
    @held_back -= 1
    if next is :remark(it) { voice.perform(@now.memory.text(it.phrase)) }
  }
}

table pause_before(line: Line) -> Duration {
  :remark(_)            => 1200ms
  :retort(_)            => 1300ms
  :reply(_) or :walkout => 1300ms
  :cue(_)               => 800ms
  else                  => 400ms
}
