// A phone that's held sideways has to show the whole joke at once, by the rules in sideways.css.
import test_tabs { BrowserTab, css, open_tab, wait }
import ./game { Game }
import ./helpers { go_through, left_alone_with }
import ./playing {
  answer_buttons, choose, enter, leave_for_work, open_phone, say, store_game, verdicts,
}

with test_tabs

// His remark, the retort, the answers and the line are wholly in the window, and none hides
// another.
fn expect_whole_joke(tab: BrowserTab, width: Int, height: Int) {
  parts = [".gerald .bubble", ".retort", ".answers button", "#line"]
  boxes = parts.flat_map(part => tab.bounding_boxes(css(part)))
  expect not tab.overflows_horizontally(css("html"))
  for at, box in boxes {
    expect 0.0 <= box.x and box.x + box.width <= F64(width)
    expect 0.0 <= box.y and box.y + box.height <= F64(height)
    expect not boxes[..at].any(other => other.overlaps(box))
  }

  // The bubbles are cut off at the edge of their frame.
  frame = tab.bounding_box(css(".bubbles"))
  for box in tab.bounding_boxes(css(".gerald .bubble, .retort")) {
    expect frame.y <= box.y and box.y + box.height <= frame.y + frame.height
  }
}

test "sideways, his remark, the retort, the answers and the line are in sight together" {
  (width, height) = each((844, 390), (667, 375), (932, 430))
  tab = open_tab("/")
  tab.resize(width, height)
  say(tab, "The vicar is drunk!")
  leave_for_work(tab)
  choose(tab, ["Sit down to dinner"])
  enter(tab, "Is our vicar still drunk?")
  wait(6s)
  expect tab.texts(css(".gerald .bubble")) == ["The vicar is drunk"] and verdicts(tab) == ["Gasp"]
  expect answer_buttons(tab) == ["Praise him", "Scold him"]
  expect_whole_joke(tab, width, height)
}

const windows = [(667, 375), (667, 430), (740, 375), (844, 390), (896, 414), (932, 375), (932, 430)]

// What he's taught, and the line that draws it from him.
type Joke = laugh | uproar | longest_line | longest_splice

table setup(joke: Joke) -> (Text, Text) {
  :laugh          => ("Big purple hat!", "Is my hat purple.")
  :uproar         => ("Ancient fossil money!", "Is that fossil worth money?")
  :longest_line   => ("Purple hat {"W".repeat(108)}!", "{"Well, well. ".repeat(9)}Hat, purple.")
  :longest_splice => ("Hat {"w".repeat(112)} is!|is {"m".repeat(109)} purple!", "My purple hat?")
}

test "in any sideways window, and however the page was scrolled, a line's joke is all in sight" {
  set_time_limit(120s)
  (lessons, line) = setup(each(Joke.all))
  var game = left_alone_with(lessons.split('|').list())
  go_through(edit game, [:gran])
  game.offer_cracker()
  _ = game.say("Do come in.")
  tab = open_phone(844, 390, saved: game)
  for at, (width, height) in windows {
    tab.resize(width, height)
    store_game(tab, game)
    tab.paste(css("#line"), line)
    tab.scroll_by(css("#line"), 0.0, [0.0, 110.0, 900.0][at % 3])
    tab.press("enter")
    wait(6s)
    expect_whole_joke(tab, width, height)
  }
}

test "in any sideways window, a joke that opens a scene is all in sight" {
  set_time_limit(120s)
  game = left_alone_with([each("Lovely casserole!", "The casserole is ready! It is disgusting!")])
  tab = open_phone(844, 390, saved: game)
  for (width, height) in windows {
    tab.resize(width, height)
    store_game(tab, game)
    tab.tap("Sit down to dinner")
    wait(6s)
    expect_whole_joke(tab, width, height)
  }
}
