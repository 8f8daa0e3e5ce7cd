// Shows a phrase of the parrot's, and where he got it.
import ./house
import ./memory { Clip }
import ./words

// Each stretch that came from a different sentence has its own color, and the joints are marked.
pub view Quote(id: Int) {
  // For each word, which of the phrase's clips it's in.
  live strands = strands_of(house.now.memory.clips(id))

  <span class="quote">
    for at, word in house.now.memory.words(id) key at {
      is_joint = @strands.get(at + 1) is some(next) and next != @strands[at]
      if at > 0 { " " }
      <span class="strand-{@strands[at] % 3}" class.joint={is_joint}>{word.spelling}</span>
    }
  </span>
}

fn strands_of(clips: [Clip]) -> List<Int> {
  var strands = List<Int>()
  for strand, clip in clips { strands.grow_by(clip.to - clip.from, strand) }
  strands
}

// The sentences that the phrase was cut from, with the words that he used marked.
pub view Sources(id: Int) {
  <ol class="sources">
    for i, clip in house.now.memory.clips(id) key i {
      heard = house.now.memory.heard[clip.heard]
      said = heard.sentence.words

      // Each later clip starts just after the word that it shares with the one before.
      from = if i > 0 { clip.from - 1 } else { clip.from }
      <li>
        <q>
          if from > 0 { "{words.spell(said[..from])} " }
          <b class="strand-{i % 3}">{words.spell(said[from..clip.to])}</b>
          if clip.to < said.size { " {words.spell(said[clip.to..])}" }
          if heard.sentence.is_exclaimed { "!" }
        </q>
        <small>"{heard.scene.speaker.title} · {heard.scene.title} · Day {heard.day}"</small>
      </li>
    }
  </ol>
}
