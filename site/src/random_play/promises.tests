// Random play against the brief's promises: he says only words and pairs that were typed, only once
// he has muttered them, and never to a stranger.
import json
import ../answers { Answer }
import ../helpers { left_alone_with, load, remarks_in }

type Small = Int where 0 <= it < 8

type Move =
  | speak(List<Small>, is_excited: Bool)
  | move_on(Small)
  | listen
  | feed
  | answer(Answer)
  | towel(Bool)
  | forget(Small)

// This keeps its own record of what was typed and muttered, and shares no code with the claims.
test "however the game is played, he says only what he has heard and rehearsed" (
  moves: List<Move>,
  seed: Int,
) {
  vocabulary = ["the", "rent", "is", "late", "toast", "vicar", "my", "gin"]
  var game = left_alone_with(["the rent is late!", "my toast is gin!"])
  var typed = " the rent is late | my toast is gin |"
  var muttered = Set.of(game.unheard.map(id => game.memory.text(id)))
  for move in moves {
    performed_before = game.performances.size
    match move {
      :speak(picks, is_excited) => {
        line = picks.map(at => vocabulary[at]).join(" ")
        if game.say(if is_excited { "{line}!" } else { line }) { typed.add(" {line} |") }
      }
      :move_on(at) => game.go(game.next_scenes()[at % game.next_scenes().size], seed)
      :listen => game.overhear_next()
      :feed => game.offer_cracker()
      :answer(answer) => game.answer(answer)
      :towel(is_on) => game.set_covered(is_on)
      :forget(id) => game.forget(id)
    }

    for text in remarks_in(game)[performed_before..] {
      expect muttered.has(text) and game.stranger() is none
    }

    for id in game.unheard { muttered.add(game.memory.text(id)) }
  }

  for text in muttered {
    said = text.words().list()
    expect typed.contains(" {said[0]} ")
    for i in 1..said.size { expect typed.contains(" {said[i - 1]} {said[i]} ") }
  }

  expect load(json.encode(game)) == game
}
