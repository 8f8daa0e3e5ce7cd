import test_tabs { css, open_tab, wait }
import ./game { Game }
import ./helpers { go_through, say_all }
import ./playing {
  cause_uproar, choose, leave_for_work, on_to_the_next_morning, open_game, remarks, say, verdicts,
}
import ./scenes { Scene }

with test_tabs

test "the scrapbook starts blank" {
  tab = open_tab("/")
  tab.click("Scrapbook")
  expect tab.count(css(".blank")) == 1 and tab.count(css(".untouched")) == 8
  expect tab.texts(css(".tally")) == ["0 of 8 driven to uproar"]
}

test "a later, better remark goes ahead of an earlier one, with its setup and its evidence" {
  tab = open_tab("/")
  say(tab, "Lovely casserole! Ancient fossil money!")
  leave_for_work(tab)
  tab.click("Sit down to dinner")
  wait(2500ms)
  expect tab.is_visible("Scrapbook")
  wait(2s)
  expect tab.is_visible("Scrapbook (1)")

  choose(tab, ["Let Gran in", "Have Gran offer a cracker"])
  say(tab, "Is that fossil worth money?")
  tab.click("Scrapbook (2)")

  // Gran's has two echoes, a sore spot and a question, for 8. Dennis's has one echo fewer, for 6.
  expect tab.texts(css("article h3")) == ["Ancient fossil money", "Lovely casserole"]
  expect tab.texts(css("article .verdict")) == ["Uproar", "Gasp"]
  expect tab.texts(css(".aftermath p")) == [
    "Uproar Gran: “Fetch my solicitor! The bird gets everything!”",
    "Gasp Dennis: “Maggie! Did you teach him that?”",
  ]
  expect tab.texts(css(".dateline")) == ["Day 1 · Gran comes to tea", "Day 1 · At dinner"]
  expect tab.texts(css(".setup"))
    == ["Maggie: “Is that fossil worth money?”", "Dennis: “Well? How is my casserole?”"]
  expect tab.texts(css(".gallery li:not(.untouched) b")) == ["Dennis", "Gran"]
  expect tab.texts(css(".gallery .verdict")) == ["Gasp", "Uproar"]
  expect tab.texts(css(".tally")) == ["1 of 8 driven to uproar"]
    and tab.count(css(".front-page")) == 0

  tab.click(css("article:first-child summary"))
  expect tab.texts(css("details[open] q")) == ["Ancient fossil money!"]
  expect tab.texts(css("details[open] .motive"))
    == ["He chose it to pick up on what had just been said."]
  tab.click(css("article:first-child button"))
  expect tab.copied() == """
    Maggie: Is that fossil worth money?
    The parrot: Ancient fossil money
    Gran: Fetch my solicitor! The bird gets everything!
    """
}

// For each person in turn, a remark that names them and hits their sore spot, and a line to set it
// up.
const plots: List<(Scene, Text, Text)> = [
  (:television, "Maggie snore trumpet!", "Any trumpet or snore?"),
  (:dinner, "Dennis gravy cement!", "Any cement or gravy?"),
  (:gran, "Granny wig ferret!", "Any ferret or wig?"),
  (:neighbor, "Pry kissed goat!", "Any goat kissed?"),
  (:vicar, "Reverend gin bucket!", "Any bucket or gin?"),
  (:landlord, "Grimsby damp sock!", "Any sock or damp?"),
  (:boss, "Sharp lazy hammock!", "Any hammock or lazy?"),
  (:inspector, "Finch stole biscuit!", "Any biscuit stole?"),
]

fn won_game() -> Game {
  var game = Game()

  // Three evenings win everyone's trust, and only then is he taught what to say.
  for day in 1..=4 {
    if day == 4 {
      for (_, remark, _) in plots { say_all(edit game, [remark]) }
    }

    go_through(edit game, [:leaving, :out_at_work])
    for (scene, _, setup) in plots {
      go_through(edit game, [scene])
      game.offer_cracker()
      say_all(edit game, if day == 4 { [setup, setup] } else { ["It is.", "It is not."] })
    }

    if day < 4 { go_through(edit game, [:lights_out, :asleep, :toast]) }
  }

  game
}

test "driving everyone to uproar makes the front page" {
  tab = open_game(won_game())
  tab.click(css("[role=tab]:nth-child(2)"))
  expect tab.texts(css(".tally")) == ["8 of 8 driven to uproar"]
  expect tab.count(css(".front-page")) == 1
}

test "a remark keeps its place whatever the answer, and its own clipping tells that answer" {
  (label, told) = each(
    ("Praise him", "Dennis praised him."),
    ("Scold him", "Dennis scolded him."),
    ("Deny everything", "Dennis denied everything."),
  )
  tab = open_tab("/")
  cause_uproar(tab)
  choose(tab, [label, "Sit down to dinner"])
  say(tab, "Who loves gin?")
  tab.reload()
  tab.click("Scrapbook (2)")
  expect tab.texts(css("article h3")) == ["The vicar is drunk", "Reverend Bell loves gin"]
  expect tab.texts(css("article:first-child :is(.verdict, .answer)")) == ["Uproar", told]
  expect tab.count(css("article .answer")) == 1
}

test "a later, weaker remark goes second, and its evidence says when praise was his reason" {
  tab = open_tab("/")
  say(tab, "Big feet!")
  leave_for_work(tab)
  choose(tab, ["Sit down to dinner"])
  say(tab, "Are my feet big?")
  choose(tab, ["Praise him"])
  on_to_the_next_morning(tab)
  say(tab, "Any news?")
  expect remarks(tab) == ["Big feet"] and verdicts(tab) == ["Smirk"]

  tab.click("Scrapbook (2)")
  expect tab.texts(css(".aftermath p"))
    == ["Gasp Dennis: “Maggie! Did you teach him that?”", "Smirk Maggie: “Well, he’s not wrong.”"]
  tab.click(css("article:last-child summary"))
  expect tab.texts(css("details[open] > :last-child"))
    == ["He chose it because he had been praised for it."]
}
