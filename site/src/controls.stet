// What the player can do: say a line, or move on to another scene.
import icons { Icon }
import ./house
import ./scenes

pub view SayForm() {
  var draft = ""
  var has_no_words = false

  fn submit() {
    @has_no_words = not house.say(@draft.trim())
    if not @has_no_words { @draft = "" }
    Window.focus("line")
  }

  fn borrow(idea: Str) {
    @draft = idea
    @has_no_words = false
    Window.focus("line")
  }

  <form on.submit={submit()}>
    <label for="line">"{house.now.scene.speaker.title} says"</label>
    <input
      id="line"
      autocomplete="off"
      enterkeyhint="send"
      maxlength="120"
      placeholder="Anything at all. He’s only a bird."
      value={edit @draft}
      on.input={@has_no_words = false}
    />
    <button class="primary">"Say it"</button>
    if house.now.beat() is some(beat) {
      <button type="button" on.click={borrow(beat.idea)}>
        <Icon name={icons.lightbulb}/>
        "Give me a line"
      </button>
    }
    if @has_no_words { <p role="alert">"Type a word or two first."</p> }
  </form>
}

pub view NextScenes() {
  <nav aria-label="What happens next">
    <h2>"What next?"</h2>
    for scene in house.now.next_scenes() {
      <button on.click={house.go(scene)}>{scenes.invitation(scene)}</button>
    }
  </nav>
}
