// What the player can do to the parrot without a word.
import ./answers { Answer }
import ./house
import ./pacing

pub view Handling(on.answer: Answer) {
  // This takes the focus from an answer that leaves no line to be typed.
  <div class="handling" tabindex="-1">
    <div class="tea-towel">
      <b>"Tea towel"</b>
      <button on.click={house.set_covered(not house.now.is_covered)}>
        if house.now.is_covered { "Uncover him" } else { "Cover him" }
      </button>
    </div>
    if not pacing.offered_answers.is_empty() { <Answers on.answer={on.answer(value)}/> }
  </div>
}

view Answers(on.answer: Answer) {
  // An uproar takes the focus from the line. It doesn't go to a button, which a space would press.
  <div
    class="answers"
    role="group"
    aria-label="Answer him"
    tabindex="-1"
    autofocus={pacing.is_stopped}
  >
    <b>"Answer him"</b>
    for answer in pacing.offered_answers {
      <button on.click={on.answer(answer)}>{answer.label}</button>
    }
  </div>
}
