// The scene so far, written out like a play.
import ./house
import ./lines { Line }
import ./narration
import ./pacing
import ./people
import ./phrasebook { LatestPhrases }
import ./quotes { Quote }
import ./scenes

pub view Transcript() {
  <section class="transcript" aria-label="The scene so far">
    <h2><small>"Day {house.now.day}"</small>" "{house.now.scene.title}</h2>
    <div class="lines" role="log" tabindex="0" follow={pacing.shown.size}>
      <p class="direction">{scenes.setting(house.now.scene)}</p>
      for i, line in pacing.shown key i { <ScriptLine line={line} at={i}/> }
    </div>
    <LatestPhrases/>
  </section>
}

view ScriptLine(line: Line, at: Int) {
  live speaker = house.now.scene.speaker
  live audience = house.now.scene.audience else @speaker

  match line {
    :cue(text) => <p class="speech"><b>{@audience.title}</b>" {text}"</p>
    :typed(text) => <p class="speech"><b>{@speaker.title}</b>" {text}"</p>
    :uptake(_) | :aside(_) | :answer(_) | :walkout | :left_in_uproar(_) | :towel(_) => <p
      class="direction"
      class.good-news={line is :uptake(:picked_up(_)) | :aside(:won_over)}
    >
      {narration.direction(house.now, at) else ""}
    </p>
    :remark(it) => <p class="speech remark"><b>"Gerald"</b>" "<Quote id={it.phrase}/></p>
    :retort(it) => <p class="speech">
      <b>{@audience.title}</b>
      " {people.retort(@audience, it.reaction())}"
      if pacing.clipped.has(it) { <small class="clipped">" Saved in the scrapbook."</small> }
    </p>
    :reply(outcome) => <p class="speech">
      <b>{@audience.title}</b>
      " {people.reply(@audience, outcome)}"
    </p>
    :mutter(id) => <p class="speech mutter"><b>"Gerald"</b>" "<Quote id={id}/></p>
  }
}
