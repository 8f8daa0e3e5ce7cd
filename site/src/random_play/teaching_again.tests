// Random play against a plain record of which phrases he has forgotten.
import json
import ../game { Game }
import ../helpers { go_through, left_alone_with, load, remarks_in }
import ../scenes { Scene }

type Small = Int where 0 <= it < 8
type Few = Int where 0 <= it < 5
type Lesson = speak(List<Few>, is_excited: Bool) | forget(Small) | repeat(Small) | sleep

// Each night adds splices, which make the next one slower.
type Lessons = List<Lesson> where it.size <= 40

fn phrases(game: Game) -> List<Text> { game.memory.remembered().map(id => game.memory.text(id)) }

// This goes by the words alone. There are so few that he keeps running into what he has forgotten.
test "a forgotten phrase comes back just when it's said as a whole sentence" (
  lessons: Lessons,
  seed: Int,
) {
  set_time_limit(120s)
  vocabulary = ["rent", "is", "late", "toast", "gin"]
  var game = left_alone_with(["rent is late!", "toast is gin!"]), forgotten = List<Text>()
  go_through(edit game, [:lights_out])
  for lesson in lessons {
    if game.is_in_uproar() { game.answer(:scolding) }
    (had, performed) = (phrases(game), game.performances.size)
    match lesson {
      :speak(picks, is_excited) => {
        line = picks.map(at => vocabulary[at]).join(" ")
        _ = game.say(if is_excited { "{line}!" } else { line })
        forgotten.retain(it => it != line)
      }
      :forget(at) => if game.memory.remembered().reversed().get(at) is some(id) {
        game.answer(:praise)
        game.forget(id)
        forgotten.push(game.memory.text(id))
        expect phrases(game) == had.filter(it => it != game.memory.text(id))
      }
      :repeat(at) => if at < forgotten.size {
        line = forgotten.remove(at)
        expect game.say(line) and phrases(game) == had + [line]
      }
      :sleep => for scene in [Scene.asleep, :toast, :leaving, :out_at_work, :lights_out] {
        game.go(scene, seed)
        expect not game.unheard.any(id => forgotten.has(game.memory.text(id)))
      }
    }

    expect not (remarks_in(game)[performed..] + phrases(game)).any(it => forgotten.has(it))
    expect Set.of(phrases(game)).size == phrases(game).size
  }

  expect load(json.encode(game)) == game
}
