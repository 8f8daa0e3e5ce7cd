// The scrapbook of his best-timed remarks, and the gallery of those who had to hear them.
import icons { Icon }
import widgets/toasts
import ./art/figures { Portrait }
import ./clippings
import ./house
import ./narration
import ./pacing
import ./people { Person }
import ./quotes { Quote, Sources }
import ./reactions { Performance }

pub view Scrapbook() {
  live scandalized = clippings.scandalized(pacing.performed)

  <div class="book">
    if @scandalized == Person.all.size { <FrontPage/> }
    <header>
      <h2>"The injured parties"</h2>
      <p class="tally">"{@scandalized} of {Person.all.size} driven to uproar"</p>
    </header>
    <ul class="gallery">
      for person in Person.all { <Victim person={person}/> }
    </ul>
    <header>
      <h2>"His best-timed remarks"</h2>
      <p>"There’s room for {clippings.pages}, with the best first."</p>
    </header>
    if pacing.clipped.is_empty() {
      <p class="blank">
        "Nothing yet. Teach him a few phrases, leave him alone to practice, and come home to dinner."
      </p>
    }
    <div class="clippings">
      for i, it in pacing.clipped key i { <Clipping performance={it}/> }
    </div>
  </div>
}

view FrontPage() {
  <section class="front-page">
    <p class="masthead">"The Evening Squawk"</p>
    <h2>"Parrot denies everything"</h2>
    <p>
      "An entire neighborhood is in uproar tonight over remarks attributed to Gerald, a parrot. "
      "Approached at his perch, he {narration.denial(0)}."
    </p>
  </section>
}

view Victim(person: Person) {
  live strongest = clippings.strongest_reaction(pacing.performed, person)

  <li class.untouched={@strongest is none}>
    <span class="photo"><Portrait person={person} reaction={@strongest}/></span>
    <b>{person.title}</b>
    <small>"Touchy about {person.sore_spot.label}"</small>
    if @strongest is some(reaction) {
      <span class="verdict reaction-{reaction.name}">{reaction.label}</span>
    }
  </li>
}

view Clipping(performance: Performance) {
  live opening = performance.opening
  live reaction = performance.reaction()

  fn share() {
    is_copied = await Clipboard.write(narration.retell(performance, house.now.memory))
    toasts.show(if is_copied { "Copied." } else { "This browser wouldn’t copy it." })
  }

  <article>
    <p class="dateline">"Day {@opening.day} · {@opening.scene.title}"</p>
    <p class="setup">"{@opening.speaker.title}: “{@opening.line}”"</p>
    <h3><Quote id={performance.phrase}/></h3>
    <div class="aftermath">
      <span class="photo"><Portrait person={@opening.audience} reaction={@reaction}/></span>
      <p>
        <span class="verdict reaction-{@reaction.name}">{@reaction.label}</span>
        " {@opening.audience.title}: “{people.retort(@opening.audience, @reaction)}”"
      </p>
    </div>
    if house.now.answer_to(performance) is some(answer) {
      <p class="answer">{narration.recall(answer, performance)}</p>
    }
    <details>
      <summary>"The evidence"</summary>
      <Sources id={performance.phrase}/>
      <p class="motive">{narration.explain(performance)}</p>
    </details>
    <footer>
      <i>"Asked to comment, Gerald {narration.denial(performance.phrase + @opening.day)}."</i>
      <button class="ghost icon" aria-label="Copy this remark" on.click={await share()}>
        <Icon name={icons.clipboard_copy}/>
      </button>
    </footer>
  </article>
}
