// The speech bubbles and the caption over the picture. They repeat the end of the transcript, which
// is what a screen reader hears.
import ./house
import ./narration
import ./pacing
import ./people
import ./quotes { Quote }

pub view Bubbles() {
  // Once he speaks, the directions before his remark no longer describe the picture.
  live remark_at = pacing.exchange.find_last_where(line => line is :remark(_)) else 0
  live first = pacing.exchange_start + @remark_at
  live positions = List.filled_by(pacing.shown.size - @first, i => @first + i)
  live caption = @positions.filter_map(at => narration.direction(house.now, at)).last()

  // The tea towel takes his bubble away, and lifting it doesn't bring it back.
  live is_hushed = pacing.exchange[@remark_at..].any(line => line is :towel(_))

  <div class="bubbles" aria-hidden="true" key={house.now.scene}>
    <div class="speaker">
      for i, line in pacing.exchange key pacing.exchange_start + i {
        if line is :typed(text) { <p class="bubble">{text}</p> }
      }
    </div>
    <div class="gerald">
      for i, line in pacing.exchange key pacing.exchange_start + i {
        if line is :remark(it) and not @is_hushed {
          <p class="bubble" class.wordy={house.now.memory.text(it.phrase).size > 50}>
            <Quote id={it.phrase}/>
          </p>
        }
      }
    </div>
    <div class="audience">
      for i, line in pacing.exchange key pacing.exchange_start + i {
        match line {
          :cue(text) => <p class="bubble">{text}</p>
          :retort(it) => <p class="bubble retort">
            <span class="verdict reaction-{it.reaction().name}">{it.reaction().label}</span>
            {people.retort(it.opening.audience, it.reaction())}
          </p>
          :reply(outcome) => if house.now.scene.audience is some(audience) {
            <p class="bubble" class.parting={pacing.shown.has(:walkout)}>
              {people.reply(audience, outcome)}
            </p>
          }
          else => {}
        }
      }
    </div>
    if @caption is some(direction) { <p class="caption" key={direction}>{direction}</p> }
  </div>
}
