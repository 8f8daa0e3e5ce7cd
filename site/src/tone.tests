import ./helpers { one_of }

fn loud_enough_to_stick(line: Str) -> Text {
  spell(sentences(line).flat_map(it => it.words.filter(word => word.is_loud_enough_to_stick)))
}

test "capitals are loud enough to stick, but a lone I isn't" {
  expect loud_enough_to_stick("I think it is ON FIRE") == "ON FIRE"
  expect loud_enough_to_stick("I AM A BIRD") == "I AM A BIRD"
  expect loud_enough_to_stick("I paid 40") == ""
}

test "a line's tone" {
  expect tone(sentences("The TV is off.")) == :calm
  expect tone(sentences("Hello. Come in!")) == :excited
  expect tone(sentences("GET OUT now")) == :frightening
}

test "an & doesn't tip a line's tone either way" {
  expect tone(sentences("Gin & IPA")) == :calm
  expect tone(sentences("GET OUT NOW, Mum & Dad")) == :frightening
}

// A neutral word looks the same whether or not it's shouted.
type Volume = quiet | neutral | loud

table examples(volume: Volume) -> Str {
  :quiet   => "the broken Ok tv TVs TV's p.m. sh*t"
  :neutral => "I A 42 £5 F*** OK TV O.K. T.V. O.K T.V *OK* #TV OK-OK TV/OK OK.TV OK.I O.K.T.V."
  :loud    => "NO BROKEN WOK OKAY KO I'M SH*T *STOP* TV-MAD OK.GO"
}

test "a word is loud enough to stick just if it's loud, or is neutral and beside a loud one" (
  parts: List<(Volume, Pick)>,
) {
  line = sentences(parts.map(((it, pick)) => one_of(examples(it).words().list(), pick)).join(" "))
  volumes = parts.map(part => part.0)
  if not volumes.has(:loud) { expect tone(line) == :calm }

  for at, volume in volumes {
    is_beside_loud = volumes.get(at - 1) == :loud or volumes.get(at + 1) == :loud
    expect line[0].words[at].is_loud_enough_to_stick
      == (volume == :loud or (volume == :neutral and is_beside_loud))
  }
}

// How a word counts toward the tone of its line.
type Weight = left_out | spoken | shouted

table words_of(weight: Weight) -> Str {
  :left_out => "I A 6 £5 -5 2+2 9:30 30° ٣ Ⅷ & OK TV O.K. T.V. *I* _OK_ #TV TV/OK"
  :spoken   => "the a i Ok tv TVs I'm B F*** A1 30°C 5th sh!t p.m. हिंदी"
  :shouted  => "NO PM BBC U.S.A. A.I. M&S 6PM I'M SH!T OKAY *STOP* TV-MAD ДА"
}

fn word_of(weight: Weight, pick: Pick) -> Text { one_of(words_of(weight).words().list(), pick) }

fn is_frightening(line: Str) -> Bool { tone(sentences(line)) == :frightening }

test "each word is left out of a line's tone, or else counts as spoken or as shouted" {
  weight = each(Weight.all)
  for word in words_of(weight).words() {
    expect is_frightening(word) == (weight == :shouted)
    expect is_frightening("GET {word} OUT you silly old fool") == (weight != :spoken)
  }
}

test "a line frightens him just if most of the words that count are shouted, or two in a row" (
  parts: List<(Weight, Pick, Gap)>,
) {
  var line = "", pattern = ""
  for (weight, pick, gap) in parts {
    line.add("{word_of(weight, pick)}{gap.spelling()} ")
    if weight == :shouted { pattern.add("S") }
    if weight == :spoken { pattern.add("s") }
  }

  is_mostly_shouted = pattern.bytes.count(c => c == 'S') * 2 > pattern.size
  expect is_frightening(line) == (is_mostly_shouted or pattern.contains("SS"))
}

test "an I, an A, a number, an OK or a TV never changes whether a line frightens him" (
  parts: List<(Weight, Pick, Gap)>,
  place: Pick,
  added_pick: Pick,
) {
  said = parts.map(((weight, pick, gap)) => word_of(weight, pick) + gap.spelling())
  (at, added) = (place % (said.size + 1), one_of(["I", "A", "42", "OK", "TV"], added_pick))
  expect is_frightening("{said[..at].join(" ")} {added} {said[at..].join(" ")}")
    == is_frightening(said.join(" "))
}
