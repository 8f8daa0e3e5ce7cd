// Shows a phrase of the parrot's, and where he got it.
import ./house
import ./words

// Each stretch that came from a different sentence has its own color, and the joints are marked.
pub view Quote(id: Int) {
  live clips = house.now.memory.clips(id)

  <span class="quote">
    for i, clip in @clips key i {
      said = house.now.memory.heard[clip.heard].sentence.words[clip.from..clip.to]
      is_joined = i + 1 < @clips.size
      own = if is_joined { said[..said.size - 1] } else { said }
      if not own.is_empty() {
        if i > 0 { " " }
        <span class="strand-{i % 3}">{words.spell(own)}</span>
      }
      if is_joined {
        if i > 0 or not own.is_empty() { " " }
        <span class="joint">{said[said.size - 1].spelling}</span>
      }
    }
  </span>
}
