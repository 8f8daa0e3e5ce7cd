// What the player can do: say a line, or move on to another scene.
import icons { Icon }
import ./answers { Answer }
import ./handling { Handling }
import ./hints
import ./house
import ./pacing
import ./scenes { Scene }
import ./visitors { VisitInProgress, VisitorButton }

// This many characters fit a speech bubble. The field has no `maxlength`, since that would cut a
// longer line off in mid-word, and he would learn the stump.
const longest_line = 120

// It's kept outside the form, so that it outlasts a look at the phrasebook.
var draft = ""

task drop_draft {
  restart on house.now.scene

  @draft = ""
}

pub view Controls() {
  <div class="controls">
    if not house.now.scene.is_empty() { <SayForm key={house.now.scene}/> }
    if not house.now.scene.is_empty() { <Handling on.answer={give(value)}/> }
    if house.now.scene.visitor() is some(visitor) and not house.now.has_stormed_out() {
      <VisitInProgress visitor={visitor}/>
    }
    <p class="hint">
      <Icon name={icons.feather}/>
      {hints.hint(house.now, is_retort_pending: pacing.is_retort_pending)}
    </p>
    <NextScenes/>
  </div>
}

view SayForm() {
  var refusal: Text? = none

  live placeholder = if not pacing.is_stopped {
    "Anything at all. He’s only a bird."
  } else if house.now.has_stormed_out() {
    "There’s nothing more to be said."
  } else {
    "Answer him first."
  }

  fn submit() {
    // A line that's typed in a hurry can run into an uproar that hasn't shown yet. It's kept.
    if not house.now.can_say_a_line() { return pacing.catch_up() }

    length = @draft.trim().char_count()
    if length > longest_line {
      @refusal = "A line can have {longest_line} characters, and that has {length}."
    } else if house.say(@draft.trim()) {
      @refusal = none
      @draft = ""
    } else {
      @refusal = "Type a word or two first."
    }

    // A field that has the focus already may have been scrolled away, and the answers with it.
    Window.focus("line")
    Window.scroll_into_view("line")
  }

  fn borrow(idea: Str) {
    @draft = idea
    @refusal = none
    Window.focus("line")
  }

  <form on.submit={submit()}>
    <label for="line">"{house.now.scene.speaker.title} says"</label>
    <input
      id="line"
      autocomplete="off"
      enterkeyhint="send"
      placeholder={@placeholder}
      disabled={pacing.is_stopped}
      value={edit @draft}
      on.input={@refusal = none}
    />
    <button class="primary" disabled={pacing.is_stopped}>"Say it"</button>
    if house.now.beat() is some(beat) {
      <button type="button" disabled={pacing.is_stopped} on.click={borrow(beat.idea)}>
        <Icon name={icons.lightbulb}/>
        "Give me a line"
      </button>
    }
    if @refusal is some(refusal) { <p role="alert">{refusal}</p> }
  </form>
}

// The buttons shift along when one is used, so the second half of a double click would land on
// another scene.
action begin(scene: Scene) {
  skip if running

  if give.running { return }
  house.go(scene)
  Window.scroll_into_view("top")
  if not scene.is_empty() { focus_line() }
  await sleep(400ms)
}

// An answer's buttons go too, and a scene's may take their place.
action give(answer: Answer) {
  skip if running

  house.answer(answer)
  focus_line()
  await sleep(400ms)
}

fn focus_line() {
  // On a phone, the keyboard would come up and hide the room.
  if not Window.matches_media("(pointer: coarse)") { Window.focus("line") }
}

view NextScenes() {
  live choices = house.now.due_scenes()

  <nav aria-label="What happens next">
    <div class="choices">
      <h2>"What next?"</h2>
      for scene in @choices {
        if scene.visitor() is none {
          <button on.click={begin(scene)}>{scenes.invitation(scene)}</button>
        }
      }
      if @choices.any(scene => scene.visitor() is not none) { <i>"or answer the door to…"</i> }
    </div>
    <div class="doorstep">
      for scene in @choices {
        if scene.visitor() is some(visitor) {
          <VisitorButton scene={scene} visitor={visitor} on.choose={begin(scene)}/>
        }
      }
    </div>
  </nav>
}
