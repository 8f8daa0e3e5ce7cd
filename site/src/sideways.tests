// A phone that's held sideways has to show the whole joke at once.
import test_tabs { BrowserTab, css, open_tab, wait }
import ./playing { choose, leave_for_work, say, verdicts }

with test_tabs

// His remark, the retort, the answers and the line are wholly in the window, and none hides
// another.
fn expect_whole_joke(tab: BrowserTab, width: Int, height: Int) {
  parts = [".gerald .bubble", ".retort", ".answers button", "#line"]
  boxes = parts.flat_map(part => tab.bounding_boxes(css(part)))
  for at, box in boxes {
    expect 0.0 <= box.x and box.x + box.width <= F64(width)
    expect 0.0 <= box.y and box.y + box.height <= F64(height)
    expect not boxes[..at].any(other => other.overlaps(box))
  }
}

fn say_by_keys(tab: BrowserTab, line: Str) {
  tab.type(css("#line"), line)
  tab.press("enter")
  wait(6s)
}

test "sideways, his remark, the retort, the answers and the line are in sight together" {
  (width, height) = each((844, 390), (667, 375), (932, 430))
  tab = open_tab("/")
  tab.resize(width, height)
  say(tab, "The vicar is drunk!")
  leave_for_work(tab)
  choose(tab, ["Sit down to dinner"])
  say_by_keys(tab, "Is our vicar still drunk?")
  expect tab.texts(css(".gerald .bubble")) == ["The vicar is drunk"] and verdicts(tab) == ["Gasp"]
  expect tab.texts(css(".answers button")) == ["Praise him", "Scold him"]
  expect_whole_joke(tab, width, height)
}
