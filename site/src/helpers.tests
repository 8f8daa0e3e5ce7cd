import ./words { Word }

pub fn words_of(line: Str) -> List<Word> { words.sentences(line).flat_map(it => it.words) }
