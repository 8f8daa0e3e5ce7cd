fn keys(line: Str) -> List<Text> {
  sentences(line).map(it => it.words.map(word => word.key).join(" "))
}

fn shouted(line: Str) -> Text {
  spell(sentences(line).flat_map(it => it.words.filter(word => word.is_shouted)))
}

test "a line is split into sentences, without its punctuation" {
  expect keys("Well, hello. Who's there?!  Nobody") == ["well hello", "who's there", "nobody"]
  expect keys("wait...what—no") == ["wait", "what no"]
  expect keys("Mr. Grimsby wants £3.50 by 9:30.") == ["mr grimsby wants 3.50 by 9:30"]
  expect keys("'A half-baked plan' - Gran") == ["a half-baked plan gran"]
}

test "a word has one key, however it's typed" {
  expect keys("DON’T") == keys("don't")
  expect keys("CAFE\u{301}") == ["café"]
  expect spell(sentences("Don’t GO")[0].words) == "Don’t GO"
}

test "a line may have no words" {
  expect sentences(each("", "   ", "?!…", "🦜", "❤️", "' - '")).is_empty()
}

test "only the sentence with the exclamation mark is exclaimed" {
  expect sentences("Oh. No! Why? Stop?!").map(it => it.is_exclaimed) == [false, true, false, true]
}

test "capitals are shouted, but a lone I isn't" {
  expect shouted("I think it is ON FIRE") == "ON FIRE"
  expect shouted("I AM A BIRD") == "I AM A BIRD"
  expect shouted("I paid 40") == ""
}

test "a line's tone" {
  expect tone(sentences("The TV is off.")) == :calm
  expect tone(sentences("Hello. Come in!")) == :excited
  expect tone(sentences("GET OUT now")) == :shouted
}

test "every word is a piece of the line, and they come in the order they were typed" (line: Text) {
  normal = unicode.nfc(line)
  var rest: Str = normal
  for found in sentences(line) {
    expect not found.words.is_empty()
    for word in found.words {
      expect not word.key.is_empty() and not word.spelling.has(' ')
      (_, after) = rest.cut_text(word.spelling)
      rest = after else panic("the word wasn't typed there")
    }
  }
}
