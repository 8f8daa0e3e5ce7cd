import test_tabs { open_tab }
import ./helpers { after, knowing, one_of, told }
import ./memory { Joint }
import ./playing { choose, leave_for_work, remarks, say, verdicts }

test "each thing that makes a remark land adds to its timing" {
  var known = knowing("The rent is late. Grimsby is a toad. Nice weather.")
  toad_rent = known.splice(Joint { head: 0, head_at: 2, tail: 1, tail_at: 1 })

  expect timing(known, 2, after("Hello.", :landlord), []) == 0
  expect timing(known, 2, after("Hello?", :landlord), []) == 1
  expect timing(known, 1, after("Hello.", :landlord), []) == 2
  expect timing(known, 0, after("Hello.", :landlord), []) == 3
  expect timing(known, 0, after("Hello.", :vicar), []) == 0
  expect timing(known, 2, after("Weather like this is nice.", :vicar), []) == 4
  expect timing(known, toad_rent, after("Where is my rent?", :landlord), []) == 2 + 3 + 2 + 1
}

test "repeating the line that was just said is no joke" {
  expect timing(knowing("Nice weather"), 0, after("Nice weather today.", :vicar), []) == 0
}

test "a joke wears thin on someone who has heard it, but not on anyone else" {
  known = knowing("The rent is late")
  expect timing(known, 0, after("Hello.", :landlord), [told(0, :landlord, 3)]) == 0
  expect timing(known, 0, after("Hello.", :landlord), [told(0, :vicar, 3)]) == 3
}

test "better timing gets a stronger reaction" {
  stars = [-3, 0, 1, 2, 3, 4, 5, 7, 8, 12].map(score => reaction_to(score).stars)
  expect stars == [0, 0, 1, 1, 2, 2, 3, 3, 4, 4]
}

test "no more than two echoes count" {
  expect timing(knowing("Big purple hat"), 0, after("My hat is purple and big.", :vicar), []) == 4
}

// Lines are built from these, so it's known which marks come after the last word.
type Part = word(u8) | question_mark(u8) | other_mark(u8)

fn Part.spelling(self) -> Text {
  match self {
    :word(pick) => one_of(["so", "NO", "7", "½", "p.m.", "Mr", "£5", "F***", "نعم", " & "], pick)
    :question_mark(pick) => one_of(["?", "？", "؟"], pick)
    :other_mark(pick) => one_of(
      [
        " ",
        "!",
        ".",
        "…",
        "\"",
        "”",
        ")",
        "😀",
        "❤️",
        " *** ",
        "\u{a0}",
        "\u{200f}",
        "¿",
        "❓",
        "⁈",
      ],
      pick,
    )
  }
}

test "a question mark anywhere after the last word adds just one to a remark's timing" (
  parts: List<Part>,
) {
  var line = "Well", is_asked = false
  for part in parts {
    line.add(part.spelling())
    if part is not :other_mark(_) { is_asked = part is :question_mark(_) }
  }

  expect timing(knowing("Nice weather"), 0, after(line, :vicar), []) == if is_asked { 1 } else { 0 }
}

test "a question draws a gasp whatever follows its mark, and any other line only a laugh"
    with test_tabs {
  set_time_limit(120s)
  (line, verdict) = each(
    ("Is our vicar still drunk?!", "Gasp"),
    (`"Is our vicar still drunk?"`, "Gasp"),
    ("Is our vicar still drunk? 😀", "Gasp"),
    ("Is our vicar still drunk？", "Gasp"),
    ("Is our vicar still drunk???", "Gasp"),
    ("Is our vicar still drunk!", "Laugh"),
    ("Is our vicar still drunk? Tell me.", "Laugh"),
  )
  tab = open_tab("/")
  say(tab, "The vicar is drunk!")
  leave_for_work(tab)
  choose(tab, ["Sit down to dinner"])
  say(tab, line)
  expect remarks(tab) == ["The vicar is drunk"] and verdicts(tab) == [verdict]
}
