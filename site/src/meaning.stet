// The little that anyone in the game understands about English.
import unicode
import ./words { Word }

pub table Topic | label: Str {
  insults       | "being insulted"
  cooking       | "cooking"
  old_age       | "age and inheritance"
  romance       | "secret romances"
  sin           | "sin and swearing"
  rent          | "rent and damage"
  skiving       | "skipping work"
  crime         | "crime"
}

table vocabulary(topic: Topic) -> Str {
  :insults => """
    awful boring disaster disgrace dreadful fault fool hate hideous horrible idiot liar mad mess
    moron nag nightmare ridiculous rubbish shut smell snore stupid terrible ugly useless wrong
    """
  :cooking => """
    bacon breakfast burn burning burnt cake casserole charcoal chef cook cooking dinner disgusting
    eat egg food gravy inedible oven pie raw recipe soup stew taste toast toaster
    """
  :old_age => """
    age ancient antique bury buried coffin dead deaf die died dying fossil funeral grave inherit
    inheritance money old older teeth vase wig wrinkle
    """
  :romance => """
    affair baby bed darling date divorce flirt gorgeous handsome husband kiss kissed love lover
    married marry milkman naked pant postman pregnant secret sweetheart trouser wife
    """
  :sin     => """
    arse ass bastard beer blast bloody bugger christ church crap damn damned devil drunk fuck
    fucking gin god heaven hell jesus lord pray satan sermon sherry shit sin whisky wine
    """
  :rent    => """
    bill broke broken carpet cash ceiling damp deposit fire flood flooded hole landlord leak money
    mould owe paid pay pet rat rent roof smoke wall window
    """
  :skiving => """
    asleep beach boss deadline dentist fake fired golf holiday ill job late lazy meeting nap office
    pretend pretending pub quit report resign sick work working
    """
  :crime   => """
    alibi arrest body bury buried confess crime dead deny evidence guilty hid hide jail kill killed
    knife murder patio poison police prison robbed steal stole stolen weapon
    """
}

// A phrase that stopped on one of these would be left hanging.
const leading_on = Set.of(keys_in("""
  a an and as at because but by for from i i'd i'll i'm i've if into it's my of or our than the
  their to very with you're your
  """))

const other_fillers = Set.of(keys_in("""
  about all am any are be been can could did do does don't had has have he he's her here him his
  how in is isn't it its just me no not now off oh on out she she's so some that that's them then
  there there's these they this those up us was we we're were what what's when where which who
  why will would yes you
  """))

const topic_stems: Map<Topic, Set<Text>> = Map.of(Topic.all, topic => {
  (topic, Set.of(keys_in(vocabulary(topic)).map(key => stem(key))))
})

fn keys_in(text: Str) -> List<Text> { text.words().list().map(key => Text(key)) }

// "Rent", "rents" and "rent's" are all about the same thing.
pub fn stem(key: Str) -> Text {
  if not key.ends_with("s") { return key }
  (name, apostrophe) = unicode.split_suffix_where(key[..key.size - 1], words.is_apostrophe)
  owner = if apostrophe.is_empty() { key } else { name }
  if owner.size <= 3 or owner.ends_with("ss") { return owner }
  owner.strip_suffix("s") else owner
}

pub fn leads_on(word: Word) -> Bool { word.key == "&" or leading_on.has(word.key_without_signs()) }

pub fn is_filler(word: Word) -> Bool {
  leads_on(word) or other_fillers.has(word.key_without_signs())
}

// The stems of the words that carry the meaning, with no repeats.
pub fn gist(words: [Word]) -> List<Text> {
  var stems = List<Text>()
  for word in words {
    found = stem(word.key_without_signs())
    if not is_filler(word) and not stems.has(found) { stems.push(found) }
  }

  stems
}

pub fn Topic.covers(self, stem: Str) -> Bool { topic_stems[self].has(stem) }
