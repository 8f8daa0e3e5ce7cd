// Turns a typed line into sentences of words.
import json { Json }
import unicode

part tone, words_spec

// Two words are the same word if they have the same key, however each was capitalized.
pub type Word {
  pub readonly spelling: Text,
  pub readonly key: Text,
  pub readonly is_loud_enough_to_stick: Bool = false,
}
  // A save is checked by the first as it loads. The second says what that means, for the proofs.
  claim @key == key_of(@spelling)
  claim @key == folded(@spelling)

  // A blank word, or one with a space in it, could hide which words are neighbors. The second
  // covers every kind of space, and holds because `sentence` checks each word that it makes.
  claim @spelling != "" and not @spelling.bytes.has(' ')
  claim looks_like_one_word(@spelling)

pub data Sentence { words: List<Word>, is_exclaimed: Bool = false }

// Saves keep the name that they have always had for that field.
pub Word is Json { is_loud_enough_to_stick as "is_shouted" }
Sentence is Json

// A word as it was typed, and the gap of spaces and punctuation that follows it.
type Piece = (Text, Text)

// The first and last code of each range of marks that end a sentence, as "." and "؟" do.
const terminal_ranges =
  unicode.property_ranges("Sentence_Terminal") else panic("Unicode has no such property")

// A full stop after one of these doesn't end the sentence.
const titles = ["mr", "mrs", "ms", "dr", "rev", "st"]

fn looks_like_one_word(spelling: Str) -> Bool {
  spelling.chars.any(is_visible) and not spelling.chars.any(stands_for_space)
}

// A spelling, apart from its capitals and the style of its apostrophes.
pub spec fn folded(spelling: [u8]) -> [u8] { unicode.lowered(spelling).replace("’", "'") }

// Saves hold keys too, so a change here needs an upgrade of the saved ones.
fn key_of(spelling: Str) -> Text {
  claim result == folded(spelling)

  unicode.lower(spelling).replace("’", "'")
}

pub fn sentences(line: Str) -> List<Sentence> {
  claim is_reading_of(result, unicode.nfc_spec(line))
  claim result.is_empty() == is_wordless(unicode.nfc_spec(line))

  var found = List<Sentence>(), spellings = List<Text>()
  spec var groups: List<List<Piece>> = []
  spec var pending: List<Piece> = []
  pieces = split_words(unicode.nfc(line))
  for at, (spelling, gap) in pieces {
    invariant groups.flat_map(group => group) + pending == pieces[..at]
    invariant are_made_from(found, groups)
      and every group in groups { is_stop(group[group.size - 1]) }
    invariant spellings == pending.map(piece => piece.0)
      and every piece in pending { not is_stop(piece) }

    spellings.push(spelling)
    spec pending = pending + [(spelling, gap)]
    if ends_sentence(spelling, gap) {
      found.push(sentence(spellings, is_exclaimed: has_exclamation_mark(gap)))
      spellings.clear()
      spec groups = groups + [pending]
      spec pending = []
    }
  }

  if not spellings.is_empty() {
    found.push(sentence(spellings))
    spec groups = groups + [pending]
  }

  spec cut = Cut { groups }
  prove is_cut_from(cut.groups.flat_map(group => group), unicode.nfc_spec(line))
    and are_made_from(found, cut.groups)
  found
}

pub fn all_in(line: Str) -> List<Word> { sentences(line).flat_map(it => it.words) }

// Anything but another word may follow the question mark, as in "Who?!" or "“Who?” 😀".
pub fn is_question(line: Str) -> Bool {
  (_, gap) = split_words(unicode.nfc(line)).last() else return false
  gap.chars.any(c => c is '?' | '？' | '؟')
}

pub fn spell(words: [Word]) -> Text { words.map(word => word.spelling).join(" ") }

pub fn Word.key_without_signs(self) -> Str {
  // He weighs every word that he knows at each opening, so an ordinary one has to be quick.
  if @key.size > 0 and @key[0] is 'a'..='z' and @key[@key.size - 1] is 'a'..='z' { return @key }
  unicode.trim_where(@key, is_sign)
}

pub fn are_same(a: [Word], b: [Word]) -> Bool {
  a.size == b.size and every i in 0..a.size { a[i].key == b[i].key }
}

pub fn contains(whole: [Word], part: [Word]) -> Bool {
  claim if are_same(whole, part) { result }

  prove if are_same(whole, part) { are_same(whole[whole.size - part.size..whole.size], part) }
  any to in part.size..=whole.size { are_same(whole[to - part.size..to], part) }
}

// Gives each word with the spaces and punctuation that follow it. Signs that stand alone count as
// punctuation, except for an "&" in a line that has other words.
fn split_words(line: Str) -> List<Piece> {
  claim is_cut_from(result, line)
  claim result.is_empty() == is_wordless(line)

  if not has_letter_or_digit(line) { return [] }

  var found = List<Piece>()
  runs = split_runs(line)
  spec var lead = line.bytes[..line.size - joined(runs).size]
  for at, (run, gap) in runs {
    invariant line == lead + joined(found) + joined(runs[at..]) and is_wordless(lead)
    invariant are_pieces(found)
      and if at < runs.size {
        every piece in found { piece.1 != "" }
      }

    if run == "&" or has_letter_or_digit(run) {
      found.push((run, gap))
    } else if not found.is_empty() {
      found[found.size - 1].1.add(run + gap)
    } else {
      spec lead = lead + run.bytes + gap.bytes
    }
  }

  found
}

// Gives each run of characters that belong together, with the gap that follows it.
fn split_runs(line: Str) -> List<Piece> {
  claim is_cut_from(result, line)

  var chars = List<Char>(), found = List<Piece>()
  for c in line.chars {
    invariant encoded(chars) + _rest == line

    chars.push(c)
  }

  are_in_runs = mark_runs(chars)
  spec var lead: List<u8> = []
  for at, c in chars {
    invariant encoded(chars[..at]) == lead + joined(found) and is_wordless(lead)
    invariant are_pieces(found)

    is_in_run = are_in_runs[at]
    proof one_char(c)
    prove encoded(chars[..at + 1]) == encoded(chars[..at]) + "{c}".bytes
    prove if is_in_run { not "{c}".bytes.has(' ') } else { is_wordless("{c}") }
    if is_in_run and (found.last()?.1 else " ") != "" { found.push(("", "")) }
    if found.is_empty() {
      spec lead = lead + "{c}".bytes
      continue
    }

    spec before = found
    prove encoded(chars[..at]) == lead + joined(before)
    edit last = found[found.size - 1]
    if is_in_run { last.0.push_char(c) } else { last.1.push_char(c) }

    // Without this step, the first invariant takes a long search.
    prove joined(found) == joined(before) + "{c}".bytes
  }

  // Without these steps, the claim takes a long search.
  prove line == lead + joined(found)
  prove line.bytes[..lead.size] == lead and line.bytes[lead.size..] == joined(found)
  found
}

// Says of each character whether it's in a run. That goes by what can be seen, so an invisible one
// is in a run just if those on both sides of it are.
fn mark_runs(chars: [Char]) -> List<Bool> {
  claim result.size == chars.size
  claim every at, c in chars {
    if result[at] { c != ' ' } else { not is_letter_or_digit(c) }
  }

  visible = chars.filter(is_visible)
  var marks = List<Bool>(), seen = 0
  for at, c in chars {
    invariant marks.size == at
      and visible == chars[..at].filter(is_visible) + chars[at..].filter(is_visible)
    invariant seen == chars[..at].filter(is_visible).size
    invariant every i, mark in marks {
      if mark { chars[i] != ' ' } else { not is_letter_or_digit(chars[i]) }
    }

    if is_visible(c) {
      prove visible[seen] == c
      marks.push(belongs_in_run(visible, seen))
      seen += 1
    } else {
      is_inside = 0 < seen < visible.size
      marks.push(is_inside and belongs_in_run(visible, seen - 1) and belongs_in_run(visible, seen))
    }
  }

  marks
}

// Any space counts as visible, since it parts two words.
fn is_visible(c: Char) -> Bool { not unicode.is_default_ignorable(c) or stands_for_space(c) }

// Besides the usual spaces, there's one of zero width, and there are the blank letters of Korean.
fn stands_for_space(c: Char) -> Bool {
  c.is_space() or c == '\u{200b}' or (unicode.is_default_ignorable(c) and unicode.is_letter(c))
}

fn belongs_in_run(chars: [Char], at: Int) -> Bool {
  can_end_word(chars, at) or joins_neighbors(chars, at) or begins_number(chars, at)
}

// An emoji can carry an invisible mark, which would otherwise count as a word.
fn is_word_part(c: Char) -> Bool {
  (unicode.is_word_char(c) or is_number(c)) and not unicode.is_default_ignorable(c)
}

// Every kind counts as a digit, so "½", "²" and "Ⅷ" do just what "7" does.
fn is_number(c: Char) -> Bool {
  unicode.category(c) is :decimal_number | :letter_number | :other_number
}

fn has_letter_or_digit(text: Str) -> Bool {
  claim result == not is_wordless(text)

  proof chars_are_its_codes(text)
  text.chars.any(c => is_word_part(c) and unicode.mark_category(c) is none)
}

// These belong to the word that they touch, as in "£500", "M&S", "F***" and "30°C".
fn is_sign(c: Char) -> Bool {
  c is '%' | '&' | '#' | '@' | '*' | '_' | '+' | '°' or unicode.category(c) == :currency_symbol
}

fn can_end_word(chars: [Char], at: Int) -> Bool {
  claim if result { chars[at] != ' ' } else { not is_letter_or_digit(chars[at]) }

  is_word_part(chars[at]) or is_sign(chars[at]) or ends_with_initials(chars[..at + 1])
}

// Initials are two or more single letters that each have a full stop, as in "U.S.A." and "6p.m.".
fn ends_with_initials(chars: [Char]) -> Bool {
  [.., first, '.', second, '.'] = chars else return false
  is_in_longer_word =
    chars.get(chars.size - 5) is some(before) and is_word_part(before) and not is_number(before)
  unicode.is_letter(first) and unicode.is_letter(second) and not is_in_longer_word
}

// Some punctuation belongs to the word that it's in, as in "don't", "sh!t", "24/7" and "9:30".
fn joins_neighbors(chars: [Char], at: Int) -> Bool {
  if at < 1 or at >= chars.size - 1 { return false }
  (before, after) = (chars[at - 1], chars[at + 1])
  match chars[at] {
    c if is_apostrophe(c) or is_hyphen(c) =>
      can_end_word(chars, at - 1) and (is_word_part(after) or is_sign(after))
    '.' | '/' | '!' => is_word_part(before) and is_word_part(after)
    ',' | ':' => is_number(before) and is_number(after)
    else => false
  }
}

// The minus of "at -5" belongs to its number, but a dash as in "well,-5" or "5 - 2" doesn't.
fn begins_number(chars: [Char], at: Int) -> Bool {
  (is_hyphen(chars[at]) or chars[at] == '−')
    and (at == 0 or stands_for_space(chars[at - 1]))
    and chars.get(at + 1) is some(after)
    and is_number(after)
}

// People type whichever of these their keyboard makes easiest.
pub fn is_apostrophe(c: Char) -> Bool {
  c is '\'' | '’' | '´' | '`' | '\u{5f3}' | '\u{2018}' | '\u{2032}' | '\u{ff07}'
}

fn is_hyphen(c: Char) -> Bool {
  c is '-' | '\u{58a}' | '\u{1806}' | '\u{2010}' | '\u{2011}' | '\u{2e17}' | '\u{fe63}' | '\u{ff0d}'
}

fn ends_sentence(spelling: Str, gap: Str) -> Bool {
  claim result == is_stop((spelling, gap))

  if gap.trim() == "." and is_title(spelling) { return false }
  proof chars_are_its_codes(gap)
  gap.chars.any(is_stop_mark)
}

fn is_stop_mark(c: Char) -> Bool {
  claim result == is_stop_code(Int(u32(c)))

  if c is ';' | '…' { return true }
  code = Int(u32(c))
  for i in 0..terminal_ranges.size / 2 {
    if terminal_ranges[2 * i] <= code <= terminal_ranges[2 * i + 1] { return true }
  }

  false
}

// This finds one in "！" and "‼" too.
fn has_exclamation_mark(gap: Str) -> Bool { unicode.nfkc(gap).contains("!") }

// "*Mr" and "Mr&Mrs" are titles too, but "M&Ms" isn't.
fn is_title(spelling: Str) -> Bool {
  (_, bare) = unicode.split_prefix_where(spelling, is_sign)
  unicode
    .split_where(bare, c => c is '&' | '+' | '/' | '.')
    .all(part => titles.has(part.lower_ascii()))
}

fn sentence(spellings: [Text], is_exclaimed: Bool = false) -> Sentence {
  proved require every spelling in spellings { spelling != "" and not spelling.bytes.has(' ') }
  require spellings.all(spelling => looks_like_one_word(spelling))
  claim result.words.map(word => word.spelling) == spellings

  var words = List<Word>()
  for at, spelling in spellings {
    words.push(Word {
      spelling,
      key: key_of(spelling),
      is_loud_enough_to_stick: is_loud_enough_to_stick(spellings, at),
    })
  }

  Sentence { words, is_exclaimed }
}
