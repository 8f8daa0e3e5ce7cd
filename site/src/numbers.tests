// Fractions and raised or lowered digits, from the line to the scrapbook.
import test_tabs { css, open_tab }
import ./playing { choose, leave_for_work, listen, phrases, remarks, say, script, verdicts }

with test_tabs

test "he picks up a fraction, a raised digit and a lowered one as they were typed" {
  taught: List<Text> = ["I drank 1½ pints", "The flat is 40m²", "CO₂ is bad", "¾"]
  tab = open_tab("/")
  for phrase in taught {
    say(tab, "{phrase}!")
    expect script(tab).has("Gerald picks up “{phrase}”.")
  }

  if each(false, true) { tab.reload() }
  expect phrases(tab) == taught.reversed()
}

test "he mutters and performs a fraction, and it's in the clipping's evidence" {
  tab = open_tab("/")
  say(tab, "I ate ½ the cake!")
  leave_for_work(tab)
  expect listen(tab) == ["I ate ½ the cake"]
  choose(tab, ["Sit down to dinner"])
  say(tab, "Who ate my cake?")
  expect remarks(tab) == ["I ate ½ the cake"] and verdicts(tab) == ["Uproar"]
  choose(tab, ["Scrapbook (1)"])
  tab.click(css("summary"))
  expect tab.texts(css(".sources q")) == ["I ate ½ the cake!"]
}

test "he splices at a ½, but doesn't take 1/2 for the same word" {
  half = each("½", "1/2")
  tab = open_tab("/")
  say(tab, "I ate ½ the cake!")
  say(tab, "Dennis drank {half} a pint!")
  leave_for_work(tab)
  mutters = listen(tab)
  expect mutters[..2] == ["I ate ½ the cake", "Dennis drank {half} a pint"]
  expect mutters[2..].sorted()
    == if half == "½" { ["Dennis drank ½ the cake", "I ate ½ a pint"] } else { [] }
}
