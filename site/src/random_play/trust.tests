// Random play against a plain record of each visitor's trust.
import ../helpers { go_through, left_alone_with, say_all }
import ../people { Person }

type Small = Int where 0 <= it < 8
type Courtesy = talk | exclaim | shout | feed | move_on(Small) | towel

// The points are counted here from the README alone.
test "however visitors are treated, each has the trust that they've earned" (
  courtesies: List<Courtesy>,
) {
  needed = [0, 0, 2, 3, 3, 4, 5, 7]
  var game = left_alone_with([]), points = [0; 8], calm_lines = 0, crackers = 0
  var is_covered = false
  go_through(edit game, [:vicar])
  for courtesy in courtesies {
    listener = game.scene.audience
    var gain = 0
    match courtesy {
      :talk => {
        say_all(edit game, ["Do sit down. Have some tea."])
        if not is_covered { calm_lines += 1 }
        if not is_covered and calm_lines <= 2 { gain = 1 }
      }
      :exclaim => say_all(edit game, ["Do sit down!"])
      :shout => {
        say_all(edit game, ["SIT DOWN. HAVE SOME TEA."])
        gain = -1
      }
      :feed => {
        game.offer_cracker()
        if not is_covered { crackers += 1 }
        if not is_covered and crackers == 1 { gain = 1 }
      }
      :move_on(at) => {
        game.go(game.next_scenes()[at % game.next_scenes().size], 1)
        calm_lines = 0
        crackers = 0
      }
      :towel => {
        is_covered = not is_covered
        game.set_covered(is_covered)
      }
    }

    if game.scene.is_empty() { is_covered = false }
    if listener is some(person) and points[Int(person)] < needed[Int(person)] {
      points[Int(person)] = max(points[Int(person)] + gain, 0)
    }

    for at, person in Person.all {
      expect game.trust.points(person) == points[at]
      expect game.trust.trusts(person) == (points[at] == needed[at])
    }
  }
}
