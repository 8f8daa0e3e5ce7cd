// What the player can do to the parrot without a word.
import ./answers { Answer }
import ./house

pub view Handling(on.answer: Answer) {
  <div class="handling">
    if not house.offered_answers.is_empty() { <Answers on.answer={on.answer(value)}/> }
  </div>
}

view Answers(on.answer: Answer) {
  <div class="answers" role="group" aria-label="Answer him">
    <b>"Answer him"</b>
    for answer in house.offered_answers {
      <button on.click={on.answer(answer)}>{answer.label}</button>
    }
  </div>
}
