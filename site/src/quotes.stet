// Shows a phrase of the parrot's, and where he got it.
import ./house
import ./words

// Each stretch that came from a different sentence has its own color, and the joints are marked.
pub view Quote(id: Int) {
  live clips = house.now.memory.clips(id)

  <span class="quote">
    for i, clip in @clips key i {
      said = house.now.memory.heard[clip.heard].sentence.words[clip.from..clip.to]
      is_joined = i + 1 < @clips.size
      own = if is_joined { said[..said.size - 1] } else { said }
      if not own.is_empty() {
        if i > 0 { " " }
        <span class="strand-{i % 3}">{words.spell(own)}</span>
      }
      if is_joined {
        if i > 0 or not own.is_empty() { " " }
        <span class="joint">{said[said.size - 1].spelling}</span>
      }
    }
  </span>
}

// The sentences that the phrase was cut from, with the words that he used marked.
pub view Sources(id: Int) {
  <ol class="sources">
    for i, clip in house.now.memory.clips(id) key i {
      heard = house.now.memory.heard[clip.heard]
      said = heard.sentence.words

      // Each later clip starts just after the word that it shares with the one before.
      from = if i > 0 { clip.from - 1 } else { clip.from }
      <li>
        <q>
          if from > 0 { "{words.spell(said[..from])} " }
          <b class="strand-{i % 3}">{words.spell(said[from..clip.to])}</b>
          if clip.to < said.size { " {words.spell(said[clip.to..])}" }
          if heard.sentence.is_exclaimed { "!" }
        </q>
        <small>"{heard.scene.speaker.title} · {heard.scene.title} · Day {heard.day}"</small>
      </li>
    }
  </ol>
}
