import ./helpers { one_of }

fn keys(line: Str) -> List<Text> {
  sentences(line).map(it => it.words.map(word => word.key).join(" "))
}

test "a line is split into sentences, without its punctuation" {
  expect keys("Well, hello. Who's there?!  Nobody") == ["well hello", "who's there", "nobody"]
  expect keys("wait...what—no") == ["wait", "what no"]
  expect keys("Mr. Grimsby wants £3.50 by 9:30.") == ["mr grimsby wants £3.50 by 9:30"]
  expect keys("'A half-baked plan' - Gran") == ["a half-baked plan gran"]
}

test "an & that stands alone is a word, and other signs that do are dropped" {
  expect keys("& fish & chips @ 5 % *** off &") == ["& fish & chips 5 off &"]
  expect keys("Oh ****! This && that") == ["oh", "this that"]
}

test "an apostrophe or a hyphen doesn't break a word at a sign or at initials" {
  expect keys("For ****'s sake, the U.S.A.'s f***-up") == ["for ****'s sake the u.s.a.'s f***-up"]
}

test "a soft hyphen or an invisible joiner doesn't break a word" {
  word = each("bro\u{ad}ken", "می\u{200c}خواهم", "क्\u{200d}ष")
  expect keys(word) == [word]
}

test "another keyboard's apostrophe, hyphen or digits, or an unseen mark, doesn't break a word" {
  word = each("don´t", "don`t", "don\u{2018}t", "e\u{2011}mail", "٣:٣٠", "bro\u{2060}ken")
  expect keys(word) == [word]
}

test "a full stop or a slash joins only if it has a letter or digit on each side" {
  expect keys("example.com and/or 24/7. Yes") == ["example.com and/or 24/7", "yes"]
  expect keys("a..b c//d e/ f £5/£6 7%.g") == ["a", "b c d e f £5 £6 7%", "g"]
}

test "initials keep their last stop, and it doesn't end the sentence" {
  expect keys("Home at 6 p.m. Don't wait.") == ["home at 6 p.m. don't wait"]
  expect keys("At 6p.m. or 7 p.m.? At 8 p.m... Fine") == ["at 6p.m. or 7 p.m.", "at 8 p.m.", "fine"]
  expect keys("Plan B. A Ph.D. Rule 1.2. Fine") == ["plan b", "a ph.d", "rule 1.2", "fine"]
}

test "a word that only ends like a title can end a sentence" {
  expect keys("Mr. & Mrs. Pry ate my M&Ms. Chr*st. Dr**. Oh")
    == ["mr & mrs pry ate my m&ms", "chr*st", "dr**", "oh"]
}

test "an emoji isn't heard, and the stop after a title ends a sentence only beside another mark" {
  expect keys("I ❤ Gran!") == ["i gran"]
  expect keys("Baker St. Go to Dr. Who and Mr.Grimsby") == ["baker st go to dr who and mr.grimsby"]
  expect keys("Baker St., London") == ["baker st", "london"]
}

test "a sentence ends at the full stop or the question mark of another script, and at a ‼" {
  expect keys("मैं घर हूँ। तुम कहाँ हो") == ["मैं घर हूँ", "तुम कहाँ हो"]
  expect keys("أين أنت؟ تعال هنا") == ["أين أنت", "تعال هنا"]
  expect sentences("Get out‼ Now").map(it => it.is_exclaimed) == [true, false]
}

test "a word has one key, however it's typed" {
  expect keys("DON’T") == keys("don't")
  expect keys("CAFE\u{301}") == ["café"]
  expect spell(sentences("Don’t GO")[0].words) == "Don’t GO"
}

test "a line may have no words" {
  expect sentences(each("", "   ", "?!…", "🦜", "❤️", "' - '")).is_empty()
  expect sentences(each("&", "& &!", "***", "£ % # @", "*-*", "#️⃣")).is_empty()
}

test "only the sentence with the exclamation mark is exclaimed" {
  expect sentences("Oh. No! Why? Stop?!").map(it => it.is_exclaimed) == [false, true, false, true]
}

test "every word is a piece of the line, and they come in the order they were typed" (line: Text) {
  normal = unicode.nfc(line)
  var rest: Str = normal
  for found in sentences(line) {
    expect not found.words.is_empty()
    for word in found.words {
      expect not word.key.is_empty() and not word.spelling.has(' ')
      (_, after) = rest.cut_text(word.spelling)
      rest = after else panic("the word wasn't typed there")
    }
  }
}

// Lines are built from these, so the words and sentences in each are known without splitting it.
type Pick = Int where 0 <= it < 60
type Stem = plain(Pick) | initials(Pick)
type Typed = ampersand | title(Pick) | negative(Pick) | word(Pick, Stem, List<(Pick, Stem)>, Pick)
type Gap = pause(Pick) | stop(Pick) | exclamation(Pick)

fn Stem.spelling(self) -> Text {
  match self {
    :plain(pick) => one_of(["toast", "500", "sh", "7", "RENT", "café", "да", "हिंदी"], pick)
    :initials(pick) => one_of(["p.m.", "U.S.A.", "т.е."], pick)
  }
}

fn Typed.spelling(self) -> Text {
  signs = ["", "", "", "£", "$", "€", "₹", "%", "&", "#", "@", "*", "***", "@#$", "_", "+", "°"]
  match self {
    :ampersand => "&"
    :title(pick) =>
      one_of(["Mr", "REV", "*Dr", "@Mrs", "Mr&Mrs", "Mr+Mrs", "Mr/Ms", "Rev.Dr"], pick)
    :negative(pick) => one_of(["-5", "−5", "-3.5°C", "-٣", "-1-2", "-2nd"], pick)
    :word(opening, first, rest, closing) => {
      var spelling = one_of(signs, opening) + first.spelling()
      for (pick, stem) in rest {
        // A full stop, a slash or a "!" only joins where there's a letter or digit before it.
        links = [
          ".", "/", "!", "*", "**", "&", "@", "$", "_", "+", "°", "'", "’", "-", "%-", "-£", "***'",
        ]
        spelling.add(one_of(links[if spelling.ends_with(".") { 3 } else { 0 }..], pick))
        spelling.add(stem.spelling())
      }

      spelling + one_of(signs, closing)
    }
  }
}

fn Gap.spelling(self) -> Text {
  match self {
    :pause(pick) =>
      one_of([" ", ", ", " - ", "—", "/ ", " /", "//", " * ", " £ % ", " + _ ° ", "' '"], pick)
    :stop(pick) => one_of([". ", " .", "...", "?", "; ", "…", " ***. "], pick)
    :exclamation(pick) => one_of(["!", "!!", " !", "?! ", " @#$%! "], pick)
  }
}

// A minus sign needs a space before it, and so does a word that a single "!" would join to the
// last.
fn needs_space(line: Str, typed: Typed) -> Bool {
  if typed is :negative(_) { return line != "" and not line.ends_with(" ") }
  before = line.strip_suffix("!") else return false
  unicode.split_suffix_where(before, unicode.is_word_char).1 != ""
    and unicode.split_prefix_where(typed.spelling(), unicode.is_word_char).0 != ""
}

test "a line is split into just the words and sentences that it was made of" (
  parts: List<(Typed, Gap)>,
) {
  var line = "", expected = List<(List<Text>, Bool)>(), pending = List<Text>()
  for (typed, gap) in parts {
    if needs_space(line, typed) { line.add(" ") }
    line.add(typed.spelling())
    pending.push(typed.spelling())
    if typed is :title(_) {
      line.add(". ")
      continue
    }

    line.add(gap.spelling())
    if gap is not :pause(_) {
      expected.push((replace(edit pending, []), gap is :exclamation(_)))
    }
  }

  if not pending.is_empty() { expected.push((pending, false)) }
  if parts.all(part => part.0 is :ampersand) { expected.clear() }

  found = sentences(line).map(it => (it.words.map(word => word.spelling), it.is_exclaimed))
  expect found == expected
}

fn chars_with(property: Str) -> List<Char> {
  ranges = unicode.property_ranges(property) else panic("Unicode has no such property")
  var found = List<Char>()
  for range in ranges.chunks(2) {
    for code in range[0]..=range[1] { found.push(Char.of(code) else continue) }
  }

  found
}

fn spellings_in(line: Str) -> List<Text> { all_in(line).map(word => word.spelling) }

fn line_of(parts: [(Typed, Gap)]) -> Text {
  parts.map(((typed, gap)) => typed.spelling() + gap.spelling()).join("")
}

// The rest of Unicode's invisible characters stand for a space.
const invisibles = chars_with("Default_Ignorable_Code_Point")
  .filter(c => c != '\u{200b}' and not unicode.is_letter(c))

const hyphens = chars_with("Hyphen").filter(c => unicode.category(c) == :dash_punctuation)

test "no invisible character breaks a word, but one that stands for a space does" {
  for c in invisibles { expect spellings_in("bro{c}{c}ken") == ["bro{c}{c}ken"] }
  for c in "\u{200b}\u{3164}".chars { expect spellings_in("bro{c}ken") == ["bro", "ken"] }
}

test "a line has the same words, wherever something invisible is put in it" (
  parts: List<(Typed, Gap)>,
  places: List<u8>,
  pick: Pick,
) {
  (line, unseen) = (line_of(parts), "{invisibles[pick]}")
  var marked = "", at = 0
  for c in line.chars {
    marked.add("{unseen.repeat(places.count(place => place % 32 == at % 32))}{c}")
    at += 1
  }

  expect spellings_in(marked).map(word => word.replace(unseen, "")) == spellings_in(line)
}

test "a line has the same words, whatever the style of its hyphens and apostrophes" (
  parts: List<(Typed, Gap)>,
  hyphen_pick: Pick,
  apostrophe_pick: Pick,
) {
  hyphen = "{hyphens[hyphen_pick % hyphens.size]}"
  apostrophe = one_of(["´", "`", "\u{2018}", "\u{2032}", "\u{5f3}", "\u{ff07}"], apostrophe_pick)
  line = line_of(parts)
  expect spellings_in(line.replace("-", hyphen).replace("'", apostrophe))
    == spellings_in(line).map(word => word.replace("-", hyphen).replace("'", apostrophe))
}

// These lists are from the README. A mark that's in none of them only ever separates words.
test "each mark on the keyboard is kept just where it's part of a word" {
  (signs, in_words, in_numbers) = ("$£€%&#@*_+°", ".!/'`-", ",:")
  ascii = chars_with("ASCII").filter(c => '!' <= c <= '~' and not unicode.is_word_char(c))
  for c in ascii + ['£', '€', '°', '−', '–', '！'] {
    is_sign = signs.contains("{c}")
    joins_letters = is_sign or in_words.contains("{c}")
    joins_digits = joins_letters or in_numbers.contains("{c}")
    begins_number = is_sign or c is '-' | '−'

    expect spellings_in("ab{c}cd") == if joins_letters { ["ab{c}cd"] } else { ["ab", "cd"] }
    expect spellings_in("12{c}34") == if joins_digits { ["12{c}34"] } else { ["12", "34"] }
    expect spellings_in("12{c}{c}34") == if is_sign { ["12{c}{c}34"] } else { ["12", "34"] }
    expect spellings_in("{c}ab 12{c}") == if is_sign { ["{c}ab", "12{c}"] } else { ["ab", "12"] }
    expect spellings_in("{c}1 {c}2") == if begins_number { ["{c}1", "{c}2"] } else { ["1", "2"] }
    expect spellings_in("1 {c} 2") == if c == '&' { ["1", "&", "2"] } else { ["1", "2"] }
  }
}

test "any hyphen or minus sign begins a number after any space, and after nothing else" {
  for c in hyphens + ['−'] {
    for space in " \t\u{a0}\u{200b}\u{3000}".chars {
      expect spellings_in("at{space}{c}5") == ["at", "{c}5"]
    }

    expect spellings_in("({c}1) no,{c}2 {c}{c}3 {c}£4") == ["1", "no", "2", "3", "£4"]
  }
}

test "a comma or a colon joins the digits of any script" {
  for c in chars_with("Nd") { expect spellings_in("{c}:{c},{c}") == ["{c}:{c},{c}"] }
}

test "every letter and number that can be seen is heard, in a word or by itself" {
  for c in chars_with(each("L", "N")) {
    if unicode.is_default_ignorable(c) { continue }
    line = unicode.nfc("{c} x{c}x")
    expect spell(all_in(line)) == line
  }
}

// Each word's spelling, whether it's shouted and whether its sentence is exclaimed.
fn as_heard(line: Str, digit: Str) -> List<List<(Text, Bool, Bool)>> {
  sentences(line).map(it => {
    it.words.map(
      word => (word.spelling.replace(digit, "7"), word.is_loud_enough_to_stick, it.is_exclaimed)
    )
  })
}

fn expect_like_a_digit(number: Char, line: Str) {
  respelled = line.replace("7", "{number}")
  expect as_heard(respelled, "{number}") == as_heard(line, "7")
  expect tone(sentences(respelled)) == tone(sentences(line))
}

test "every number does just what a 7 does, in each rule that mentions a digit" {
  line = each(
    "7.7 7/7 7!7 7,7 7:7 7-7 7's a.7 7.a a,7 7,a £7 7°",
    "-7 at −7 no,-7",
    "At 7p.m. or 7U.S.A. go 7.7. Go",
    "77",
    "B7",
    "NO7",
    "OK7 TV7",
    "GET 7 OUT you silly old fool",
    "I7 A7 NO",
  )
  for number in chars_with("N") { expect_like_a_digit(number, line) }
}

const numbers = [chars_with("Nd"), chars_with("Nl"), chars_with("No")]

test "any number does just what a 7 does, wherever it is in a line" (
  parts: List<(Typed, Gap)>,
  places: List<u8>,
  pick: u16,
) {
  var line = "", at = 0
  for c in line_of(parts).chars {
    line.add("{"7".repeat(places.count(place => place % 32 == at % 32))}{c}")
    at += 1
  }

  for kind in numbers {
    number = kind[pick % kind.size]
    if not line.contains("{number}") { expect_like_a_digit(number, line) }
  }
}

test "each of Unicode's ends of a sentence ends one, and exclaims if it's a kind of !" {
  for c in chars_with("Sentence_Terminal") {
    expect sentences("Oh{c} no").map(it => it.is_exclaimed)
      == ["!！﹗︕‼⁈⁉".chars.any(it => it == c), false]
  }
}
