// What it means for some sentences to be those of a line. None of this runs.
part of words

// A line's pieces, with a group for each sentence.
spec data Cut { groups: List<List<Piece>> }

// Put the gaps back between the words, and you have the line again. So no word is made up, left
// out, repeated or moved, and neighbors in a sentence had no word between them in the line.
spec fn is_reading_of(found: [Sentence], line: [u8]) -> Bool {
  any cut: Cut {
    is_cut_from(cut.groups.flat_map(group => group), line) and are_made_from(found, cut.groups)
  }
}

// The pieces make up the whole line, apart from any punctuation that it opens with.
spec fn is_cut_from(pieces: [Piece], line: [u8]) -> Bool {
  start = line.size - joined(pieces).size
  start >= 0
    and is_wordless(line[..start])
    and line[start..] == joined(pieces)
    and are_pieces(pieces)
}

spec fn joined(pieces: [Piece]) -> [u8] { pieces.flat_map(((word, gap)) => word.bytes + gap.bytes) }

// A word has no space in it and a gap has no letter or digit. Only the last word can lack a gap.
spec fn are_pieces(pieces: [Piece]) -> Bool {
  every at, piece in pieces {
    (word, gap) = piece
    word != ""
      and not word.bytes.has(' ')
      and is_wordless(gap)
      and (gap != "" or at == pieces.size - 1)
  }
}

// Each sentence has the words of one group, and runs to the first stop or to the end of the line.
spec fn are_made_from(found: [Sentence], groups: [List<Piece>]) -> Bool {
  found.size == groups.size and every at, group in groups {
    group.size > 0
      and found[at].words.map(word => word.spelling) == group.map(piece => piece.0)
      and (every i in 0..group.size - 1 { not is_stop(group[i]) })
      and (at == groups.size - 1 or is_stop(group[group.size - 1]))
  }
}

spec fn is_stop(piece: Piece) -> Bool {
  (word, gap) = piece
  has_mark = any code in utf8_chars(gap) { is_stop_code(code) }
  has_mark and not (gap.trim() == "." and is_title(word))
}

// Unicode says which marks end a sentence, in every script. A semicolon and an ellipsis do too.
spec fn is_stop_code(code: Int) -> Bool {
  opaque
  Char.of(code) is some(';' | '…') or any i in 0..terminal_ranges.size / 2 {
    terminal_ranges[2 * i] <= code <= terminal_ranges[2 * i + 1]
  }
}

spec fn is_wordless(text: [u8]) -> Bool {
  opaque
  is_utf8(text)
    and every code in utf8_chars(text) { Char.of(code) is some(c) and not is_letter_or_digit(c) }
}

// This asks Unicode, and not `is_word_part`, so that a slip there can't change the claims too.
// Every kind of number is a digit, even "½" or "²".
spec fn is_letter_or_digit(c: Char) -> Bool {
  (unicode.is_word_char(c)
      or unicode.category(c) is :decimal_number | :letter_number | :other_number)
    and unicode.mark_category(c) is none
    and not unicode.is_default_ignorable(c)
}

spec fn encoded(chars: [Char]) -> [u8] { chars.flat_map(c => "{c}".bytes) }

proof fn chars_are_its_codes(text: Str) {
  claim text.chars.map(c => Int(u32(c))) == utf8_chars(text)
}

proof fn one_char(c: Char) {
  claim "{c}".bytes.has(' ') == (c == ' ')
  claim is_wordless("{c}") == not is_letter_or_digit(c)
}

proof fn wordless_joins(a: [u8], b: [u8]) {
  require is_wordless(a), is_wordless(b)

  about is_wordless(a + b)
  claim is_wordless(a + b)
}
