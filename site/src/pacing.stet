// A move is played and saved all at once, but a joke needs timing, so its lines are shown and
// spoken one by one.
import ./answers { Answer }
import ./clippings
import ./house
import ./lines { Line }
import ./reactions { Performance }
import ./voice

// How many of the scene's last lines have yet to show.
var held_back = 0
pub live shown: List<Line> = house.now.lines[..max(house.now.lines.size - @held_back, 0)]

// The picture shows the lines since the player last spoke, or since the answer that ended an
// uproar.
live typed_at = @shown.find_last_where(line => line is :typed(_)) else 0
live reply_at = @shown.find_last_where(line => line is :reply(_)) else 0
pub live exchange_start = max(@typed_at, @reply_at - 1)
pub live exchange: List<Line> = @shown[@exchange_start..]

// A remark isn't counted until the audience has been seen to react, so as not to spoil it.
pub live performed: List<Performance> =
  house.now.performances.filter(it => { not house.now.lines[@shown.size..].has(:retort(it)) })

pub live clipped = clippings.best(@performed)

// Nor can it be answered until then.
pub live is_retort_pending = house.now.lines[@shown.size..].any(line => line is :retort(_))

pub live offered_answers =
  Answer.all.filter(it => not @is_retort_pending and house.now.can_answer(it))

pub live is_stopped = not @is_retort_pending and not house.now.can_say_a_line()

// Shows the line at this position at once, and each later one after its pause.
pub action play_out_from(first: Int) {
  restart if running

  @held_back = max(house.now.lines.size - (first + 1), 0)
  while @held_back > 0 {
    next = house.now.lines.get(house.now.lines.size - @held_back) else break
    await sleep(pause_before(next))
    @held_back -= 1
    if next is :remark(it) { voice.perform(house.now.memory.text(it.phrase)) }
  }
}

// Shows every line at once.
pub fn catch_up() {
  play_out_from.stop()
  @held_back = 0
}

table pause_before(line: Line) -> Duration {
  :remark(_)            => 1200ms
  :retort(_)            => 1300ms
  :reply(_) or :walkout => 1300ms
  :cue(_)               => 800ms
  else                  => 400ms
}

live is_silenced = house.now.is_covered or house.now.has_stormed_out()

// A phrase takes a while to say, and whoever walks in mustn't hear the end of it. Nor may it go on
// under the tea towel, or after the audience has gone.
task fall_silent {
  restart on house.occasion, @is_silenced

  voice.break_off()
}
