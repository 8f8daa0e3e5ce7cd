// The saved game, and the moves that the player makes in it.
import storage
import ./answers { Answer }
import ./bookmarks
import ./game { Game }
import ./listening
import ./pacing
import ./scenes { Scene }
import ./voice

// `saved.value` lacks any mutters that have been overheard since the last move. It's read only to
// hand to listening.stet, whose bookmark counts on from it.
live saved = storage.slot("parrot", Game(), on.outside_change: catch_up_with_save())

// The game with those mutters in it. Whatever the page shows or decides goes by this.
pub live now = {
  var game = @saved.value
  bookmarks.overhear_up_to(edit game, listening.bookmark)
  game
}

pub live is_unreadable = @saved.is_unreadable

// This tells one scene from any other, even if another tab has played a whole day in between.
pub live occasion = (@now.day, @now.scene)

// Every move that's pressed for is saved through this, so that a claim can rule out any other write
// of the game. What has been overheard since the last one is saved with it.
fn play<R: Owned>(move: pure fn(edit Game) -> R) -> R {
  bookmark = listening.bookmark
  outcome = @saved.change(it => {
    make_move(edit it, game => bookmarks.overhear_up_to(edit game, bookmark))
    make_move(edit it, move)
  })

  listening.drop_stale_bookmark(@saved.value)
  outcome
}

// The game's own claims cover only its methods. These are proved for each closure that's played,
// whatever it calls.
fn make_move<R: Owned>(edit state: Game, move: pure fn(edit Game) -> R) -> R {
  claim state.is_one_move_on_from(old state)
  claim state.has_performed_only_when_free(old state)
  claim state.has_undone_no_forgetting(old state)
  claim state.has_gained_no_second_copy(old state)
  claim state.has_kept_each_answer(old state)
  claim state.has_undone_no_walkout(old state)
  claim state.has_let_no_uproar_lapse(old state)

  move(edit state)
}

pub fn say(line: Str) -> Bool {
  next_line = @now.lines.size
  typed = Text(line)
  if not play(it => it.say(typed)) { return false }
  pacing.play_out_from(next_line)
  true
}

pub fn go(next: Scene) {
  seed = Random.below(1_000_000_000)
  play(it => it.go(next, seed))
  pacing.play_out_from(0)
}

pub fn answer(given: Answer) {
  next_line = @now.lines.size
  play(it => it.answer(given))
  pacing.play_out_from(next_line)
}

pub fn set_covered(is_covered: Bool) {
  play(it => it.set_covered(is_covered))
  pacing.catch_up()
}

pub fn offer_cracker() {
  play(it => it.offer_cracker())
  pacing.catch_up()
}

pub fn forget(id: Int) { play(it => it.forget(id)) }

// This isn't pressed for, so it moves the bookmark and leaves the saved game alone.
pub fn overhear_next() {
  listening.mark_next_overheard(@saved.value)
  if @now.lines.last() is some(:mutter(id)) { voice.mutter(@now.memory.text(id)) }
}

pub fn start_over() {
  @saved.set(Game())
  catch_up_with_save()
}

// The save has been replaced, by starting over or by another tab, so the bookmark and the lines
// that were held back may be from a game that's gone.
fn catch_up_with_save() {
  listening.drop_stale_bookmark(@saved.value)
  pacing.catch_up()
}
