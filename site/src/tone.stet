// Judges how loudly a line and each of its words were said. There are three rules:
//
// - `is_loud_by_itself` looks at one word's capitals, and only serves the other two.
// - `is_loud_enough_to_stick` looks at a word and its neighbors, and decides what he picks up.
// - `tone` looks at the whole line, and decides whether it frightens him away from a stranger.
part of words

pub type Tone = calm | excited | frightening

// A line frightens him if most of its words are loud by themselves, or two in a row, so that one
// "BBC" doesn't.
pub fn tone(line: [Sentence]) -> Tone {
  counted = line.flat_map(it => it.words.filter(word => not is_toneless(word.spelling)))
  are_loud = counted.map(word => is_loud_by_itself(word.spelling))
  has_two_in_a_row = any at in 1..are_loud.size { are_loud[at - 1] and are_loud[at] }
  if has_two_in_a_row or are_loud.count(it => it) * 2 > are_loud.size { return :frightening }
  if line.any(it => it.is_exclaimed) { :excited } else { :calm }
}

// "I", "A", "OK", "TV" and "42" look the same when they're shouted, so they take after the words
// beside them.
fn is_loud_enough_to_stick(spellings: [Text], at: Int) -> Bool {
  nearby = spellings[max(at - 1, 0)..min(at + 2, spellings.size)]
  has_no_lower_case(spellings[at]) and nearby.any(spelling => is_loud_by_itself(spelling))
}

// Unicode gives "Ⅷ" and "ⅷ" a case, but a digit has none.
fn is_capital(c: Char) -> Bool { unicode.is_upper(c) and not is_number(c) }
fn is_small_letter(c: Char) -> Bool { unicode.is_lower(c) and not is_number(c) }

fn has_no_lower_case(spelling: Str) -> Bool { not spelling.chars.any(is_small_letter) }

fn is_loud_by_itself(spelling: Str) -> Bool {
  has_no_lower_case(spelling)
    and parts_besides_ok_and_tv(spelling).join("").chars.filter(is_capital).size >= 2
}

// "I", "A", a number, "OK", "TV" and "&" say nothing of a line's tone, whatever signs they have.
fn is_toneless(spelling: Str) -> Bool {
  not is_loud_by_itself(spelling) and parts_besides_ok_and_tv(spelling).all(part => {
    part == "I" or part == "A" or not part.chars.any(unicode.is_letter)
  })
}

// The capitals of "OK" and "TV" don't count, even in "O.K.", "*TV*" or "OK-OK".
fn parts_besides_ok_and_tv(spelling: Str) -> List<Text> {
  plain = spelling.replace("O.K", "OK").replace("T.V", "TV")
  parts = unicode.split_where(plain, c => not is_word_part(c))
  parts.filter(part => part != "OK" and part != "TV").map(part => Text(part))
}
