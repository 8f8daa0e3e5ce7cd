// Judges how loudly a line and each of its words were said.
part of words

pub type Tone = calm | excited | shouted

// A line is shouted if most of its words are in capitals, or two in a row, so that one "BBC"
// doesn't make it so. This doesn't go by `is_shouted`, in which a word takes after its neighbors.
pub fn tone(line: [Sentence]) -> Tone {
  counted = line.flat_map(it => it.words.filter(word => not is_toneless(word.spelling)))
  are_loud = counted.map(word => is_in_capitals(word.spelling))
  has_two_in_a_row = any at in 1..are_loud.size { are_loud[at - 1] and are_loud[at] }
  if has_two_in_a_row or are_loud.count(it => it) * 2 > are_loud.size { return :shouted }
  if line.any(it => it.is_exclaimed) { :excited } else { :calm }
}

// "I", "A", "OK", "TV" and "42" look the same when they're shouted, so they take after the words
// beside them. This decides which fragments stick.
fn is_shouted(spellings: [Text], at: Int) -> Bool {
  nearby = spellings[max(at - 1, 0)..min(at + 2, spellings.size)]
  has_no_lower_case(spellings[at]) and nearby.any(spelling => is_in_capitals(spelling))
}

// Unicode gives "Ⅷ" and "ⅷ" a case, but a digit has none.
fn is_capital(c: Char) -> Bool { unicode.is_upper(c) and not is_number(c) }
fn is_small_letter(c: Char) -> Bool { unicode.is_lower(c) and not is_number(c) }

fn has_no_lower_case(spelling: Str) -> Bool { not spelling.chars.any(is_small_letter) }

fn is_in_capitals(spelling: Str) -> Bool {
  has_no_lower_case(spelling)
    and parts_besides_ok_and_tv(spelling).join("").chars.filter(is_capital).size >= 2
}

// "I", "A", a number, "OK", "TV" and "&" say nothing of a line's tone, whatever signs they have.
fn is_toneless(spelling: Str) -> Bool {
  not is_in_capitals(spelling) and parts_besides_ok_and_tv(spelling).all(part => {
    part == "I" or part == "A" or not part.chars.any(unicode.is_letter)
  })
}

// The capitals of "OK" and "TV" don't count, even in "O.K.", "*TV*" or "OK-OK".
fn parts_besides_ok_and_tv(spelling: Str) -> List<Text> {
  plain = spelling.replace("O.K", "OK").replace("T.V", "TV")
  parts = unicode.split_where(plain, c => not is_word_part(c))
  parts.filter(part => part != "OK" and part != "TV").map(part => Text(part))
}
