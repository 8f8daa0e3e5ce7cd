import test_tabs { css, open_tab, wait }
import ./playing {
  choose, column, directions, latest_phrases, leave_for_work, look_up, phrases, say,
}

with test_tabs

test "the phrasebook starts empty" {
  tab = open_tab("/")
  expect tab.count(css("aside")) == 0 and tab.is_visible("How to keep a parrot")
  tab.click("Phrasebook")
  expect tab.is_visible("He hasn’t picked up anything yet.")
}

test "it counts rehearsals and performances, and keeps a splice secret until it's performed" {
  tab = open_tab("/")
  say(tab, "The casserole is ready! Bob is tall!")
  leave_for_work(tab)
  tab.click("Phrasebook")
  expect tab.texts(css("thead th"))
    == ["Phrase", "How he got it", "Rehearsed", "Performed", "Favorite", "Banned with", "Forget"]
  expect phrases(tab) == ["Bob is tall", "The casserole is ready"]
  expect tab.texts(css(".secrets")) == ["He’s keeping 2 splices to himself."]

  choose(tab, ["The house", "Sit down to dinner", "Deny everything"])
  say(tab, "Hush!")
  expect latest_phrases(tab)[..2] == ["Hush needs practice", "The casserole is tall"]
  tab.click("Phrasebook")
  expect phrases(tab) == ["Hush", "The casserole is tall", "Bob is tall", "The casserole is ready"]
  expect column(tab, "How he got it") == ["Picked up", "Spliced", "Picked up", "Picked up"]
  expect column(tab, "Rehearsed") == ["0", "1", "1", "1"]
  expect column(tab, "Performed") == ["0", "1", "0", "0"]
  expect tab.texts(css(".secrets")) == ["He’s keeping 1 splice to himself."]
}

test "listening gives a splice away, but only while the player is at the door" {
  tab = open_tab("/")
  say(tab, "The casserole is ready! Bob is tall!")
  leave_for_work(tab)
  choose(tab, ["Listen at the door", "Phrasebook"])
  wait(30s)
  expect column(tab, "How he got it") == ["Spliced", "Picked up", "Picked up"]
}

test "it lists everyone with whom a phrase is banned" {
  tab = open_tab("/")
  say(tab, "Red apples!")
  leave_for_work(tab)
  for scene in ["Sit down to dinner", "Watch the match"] {
    choose(tab, [scene])
    for _ in 0..2 {
      if not tab.is_visible("Scold him") { say(tab, "Are the apples red?") }
    }

    choose(tab, ["Scold him"])
  }

  tab.click("Phrasebook")
  expect column(tab, "Banned with").last() == "Maggie, Dennis" and tab.count(css(".favorites")) == 0
}

test "Rev. is a title, but Insp. and No. end a sentence, and two hyphens part a word" {
  tab = open_tab("/")
  for line in ["Insp. Finch is a fool!", "Rev. Bell is late!", "F--k it!", "Go to No. 10!"] {
    say(tab, line)
  }

  expect phrases(tab) == ["10", "F k it", "Rev Bell is late", "Finch is a fool"]
}

test "a splice stays secret even if the player happens to type it" {
  tab = open_tab("/")
  say(tab, "The vicar is drunk!")
  say(tab, "The cat is asleep!")
  leave_for_work(tab)
  choose(tab, ["Let Inspector Finch in"])
  say(tab, "The cat is drunk!")
  expect directions(tab).has("Gerald knows that one already.")
  expect phrases(tab) == ["The cat is asleep", "The vicar is drunk"]
  expect look_up(tab, ".secrets") == ["He’s keeping 2 splices to himself."]
}
