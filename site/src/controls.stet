// What the player can do: say a line, or move on to another scene.
import icons { Icon }
import ./hints
import ./house
import ./scenes { Scene }
import ./visitors { VisitInProgress, VisitorButton }

// It's kept outside the form, so that it outlasts a look at the phrasebook.
var draft = ""

task drop_draft {
  restart on house.now.scene

  @draft = ""
}

pub view Controls() {
  <div class="controls">
    if not house.now.scene.is_empty() { <SayForm key={house.now.scene}/> }
    if house.now.scene.visitor() is some(visitor) { <VisitInProgress visitor={visitor}/> }
    <p class="hint"><Icon name={icons.feather}/>{hints.hint(house.now)}</p>
    <NextScenes/>
  </div>
}

view SayForm() {
  var has_no_words = false

  fn submit() {
    @has_no_words = not house.say(@draft.trim())
    if not @has_no_words { @draft = "" }
    Window.focus("line")
  }

  fn borrow(idea: Str) {
    @draft = idea
    @has_no_words = false
    Window.focus("line")
  }

  <form on.submit={submit()}>
    <label for="line">"{house.now.scene.speaker.title} says"</label>
    <input
      id="line"
      autocomplete="off"
      enterkeyhint="send"
      maxlength="120"
      placeholder="Anything at all. He’s only a bird."
      value={edit @draft}
      on.input={@has_no_words = false}
    />
    <button class="primary">"Say it"</button>
    if house.now.beat() is some(beat) {
      <button type="button" on.click={borrow(beat.idea)}>
        <Icon name={icons.lightbulb}/>
        "Give me a line"
      </button>
    }
    if @has_no_words { <p role="alert">"Type a word or two first."</p> }
  </form>
}

// The buttons shift along when one is used, so the second half of a double click would land on
// another scene.
action begin(scene: Scene) {
  skip if running

  house.go(scene)
  Window.scroll_into_view("top")

  // On a phone, the keyboard would come up and hide the room.
  if not scene.is_empty() and not Window.matches_media("(pointer: coarse)") { Window.focus("line") }
  await sleep(400ms)
}

view NextScenes() {
  live choices = house.now.next_scenes()

  <nav aria-label="What happens next">
    <div class="choices">
      <h2>"What next?"</h2>
      for scene in @choices {
        if scene.visitor() is none {
          <button on.click={begin(scene)}>{scenes.invitation(scene)}</button>
        }
      }
      if @choices.any(scene => scene.visitor() is not none) { <i>"or answer the door to…"</i> }
    </div>
    <div class="doorstep">
      for scene in @choices {
        if scene.visitor() is some(visitor) {
          <VisitorButton scene={scene} visitor={visitor} on.choose={begin(scene)}/>
        }
      }
    </div>
  </nav>
}
