import test_tabs { BrowserTab, css, open_tab, wait }
import ./game { Game }
import ./helpers { left_alone_with }
import ./playing { choose, leave_for_work, mutters, open_game, say }

with test_tabs

test "his rehearsal is heard only at the door, and ends with the sources of a splice" {
  tab = open_tab("/")
  say(tab, "Please FEED THE CAT today")
  choose(tab, ["Answer the phone"])
  say(tab, "Cat burglar!")
  leave_for_work(tab)
  expect mutters(tab).is_empty()

  tab.click("Listen at the door")
  wait(1s)
  expect mutters(tab) == ["FEED THE CAT"] and tab.is_visible("Shh. There’s more coming…")
  expect tab.is_visible("He got that from")
  wait(20s)
  expect mutters(tab) == ["FEED THE CAT", "Cat burglar", "FEED THE CAT burglar"]
  expect tab.texts(css(".murmur .joint")) == ["CAT"] and tab.is_visible("He has joined")
  expect tab.texts(css(".sources q")) == ["Please FEED THE CAT today", "Cat burglar!"]
  expect tab.texts(css(".sources b")) == ["FEED THE CAT", "Cat burglar"]
  expect tab.texts(css(".sources small"))
    == ["Dennis · Burning the toast · Day 1", "Maggie · On the phone · Day 1"]
  expect tab.is_visible("That’s the last of it, for now.")
}

test "he splices at an & as at any other word" {
  tab = open_tab("/")
  say(tab, "Fish & chips!")
  say(tab, "Gin & tonic!")
  leave_for_work(tab)
  tab.click("Listen at the door")
  wait(30s)
  expect mutters(tab).sorted() == ["Fish & chips", "Fish & tonic", "Gin & chips", "Gin & tonic"]
  expect tab.is_visible("That’s the last of it, for now.")
}

// The next mutter comes after this long, to within a tenth of a second.
fn expect_next_mutter(tab: BrowserTab, after: Duration) {
  before = mutters(tab).size
  wait(after - 100ms)
  expect mutters(tab).size == before
  wait(100ms)
  expect mutters(tab).size == before + 1
}

test "a mutter of twelve words stays for 4.8 seconds, and one of two for 2.2" {
  (long, short) = ("If you burn that toast one more time I will leave you", "Hello there")
  (first, second, time) = each((long, short, 4800ms), (short, long, 2200ms))
  tab = open_tab("/")
  say(tab, "{first}!")
  say(tab, "{second}!")
  leave_for_work(tab)
  tab.click("Listen at the door")
  wait(650ms)
  expect_next_mutter(tab, time)
  expect mutters(tab) == [first, second]
}

// Three of these lines have an "is" in the middle, so he can make short splices and long ones.
fn line_of_length(size: Int) -> Text {
  List
    .filled_by(size, at => {
      if size is 3 | 11 | 12 and at == size / 2 { "is" } else { "word{size}x{at}" }
    })
    .join(" ")
}

test "every mutter gets 0.4 seconds a word, and at least 2.2 seconds, or 4 for a splice" {
  lines: List<Text> = List.filled_by(12, at => line_of_length(12 - at))
  game = left_alone_with(lines.map(line => "{line}!").map(line => line[..]))
  tab = open_game(game)
  if each(false, true) { tab.click("Voice") }
  tab.click("Listen at the door")
  wait(650ms)

  var splice_sizes = List<Int>()
  for _ in 1..game.unheard.size {
    mutter = mutters(tab).last() else panic("he's silent")
    (size, is_splice) = (mutter.words().list().size, not lines.has(mutter))
    if is_splice { splice_sizes.push(size) }
    expect_next_mutter(tab, max(400ms * size, if is_splice { 4s } else { 2200ms }))
  }

  expect splice_sizes.any(size => size < 10) and splice_sizes.any(size => size > 10)
}

test "a mutter that's still showing when the player comes back to the door gets its time too" {
  (size, time) = each((1, 600ms), (12, 4800ms))
  tab = open_game(left_alone_with(["{line_of_length(size)}!", "Hello!"]))
  tab.click("Listen at the door")
  wait(1s)
  if each(false, true) { tab.reload() } else { choose(tab, ["Phrasebook", "The house"]) }
  tab.click("Listen at the door")
  wait(50ms)
  expect tab.texts(css(".murmur .quote")) == [line_of_length(size)]
  expect_next_mutter(tab, time)
}

test "a parrot who has picked up nothing is silent" {
  tab = open_tab("/")
  leave_for_work(tab)
  choose(tab, ["Listen at the door"])
  expect tab.is_visible("Not a peep. He has nothing to practice yet.")
}

test "he stops muttering when someone walks in, and at night there's a door to listen at again" {
  tab = open_tab("/")
  say(tab, "Oh bother! Good grief! Big feet!")
  leave_for_work(tab)
  tab.click("Listen at the door")
  wait(1s)
  expect mutters(tab).size == 1
  choose(tab, ["Turn in for the night"])
  expect mutters(tab).is_empty()
  choose(tab, ["Switch off the lamp"])
  expect mutters(tab).is_empty()
  choose(tab, ["Listen at the door"])
  expect mutters(tab).sorted() == ["Big feet", "Good grief", "Oh bother"]
}

// He has just muttered a splice of splices, whose words come from this many long sentences.
fn muttering_from(sources: Int) -> Game {
  lines: List<Text> = List.filled_by(11, n => "{"w".repeat(100)}{n} LINK{n} LINK{n + 1}")
  var game = left_alone_with(lines.map(line => line[..]))
  loop {
    while game.unheard.first() is some(id) {
      game.overhear_next()
      if game.memory.clips(id).size == sources { return game }
    }

    game.go(game.next_scenes().last() else panic("the day is stuck"), game.day)
  }
}

test "the sources of a splice of splices don't cover the buttons" {
  tab = open_game(muttering_from(7))
  tab.click("Listen at the door")
  expect tab.count(css(".sources li")) == 7
  expect not tab.bounding_box(css(".evidence")).overlaps(tab.bounding_box(css(".controls")))
}

fn muttering_enormous_words() -> Game {
  var game = left_alone_with(["{"W".repeat(116)} is!", "is {"M".repeat(116)}!"])
  while not game.unheard.is_empty() { game.overhear_next() }
  game
}

test "all that's overheard stays inside the hall, however long it is and whatever the screen" {
  set_time_limit(120s)
  game = each(muttering_from(1), muttering_from(4), muttering_from(7), muttering_enormous_words())
  tab = open_game(game)
  tab.click("Listen at the door")
  for width in [360, 700, 1000, 1600] {
    tab.resize(width, 800)
    hall = tab.bounding_box(css(".hall"))
    for part in tab.bounding_boxes(css(".overheard > *")) {
      expect hall.y <= part.y and part.y + part.height <= hall.y + hall.height + 0.5
      expect hall.x <= part.x and part.x + part.width <= hall.x + hall.width + 0.5
    }
  }
}
