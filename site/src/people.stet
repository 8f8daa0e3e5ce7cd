// Everyone who might be in the room, and how they take a remark.
import json { Json }
import ./meaning { Topic }

// Wariness is how much trust someone has to earn before the parrot will speak in front of them.
pub table Person | title: Str        | role: Str         | sore_spot: Topic | wariness: Int {
  maggie         | "Maggie"          | "lives here"      | :insults         | 0
  dennis         | "Dennis"          | "lives here"      | :cooking         | 0
  gran           | "Gran"            | "Maggie’s mother" | :old_age         | 2
  neighbor       | "Mrs. Pry"        | "from next door"  | :romance         | 3
  vicar          | "Rev. Bell"       | "the vicar"       | :sin             | 3
  landlord       | "Mr. Grimsby"     | "the landlord"    | :rent            | 4
  boss           | "Ms. Sharp"       | "Dennis’s boss"   | :skiving         | 5
  inspector      | "Inspector Finch" | "of the police"   | :crime           | 7
}

// From the weakest to the strongest.
pub table Reaction | label: Str | stars: Int {
  shrug            | "Shrug"    | 0
  smirk            | "Smirk"    | 1
  laugh            | "Laugh"    | 2
  gasp             | "Gasp"     | 3
  uproar           | "Uproar"   | 4
}

Person is Json
Reaction is Json

pub fn Person.is_visitor(self) -> Bool { self is not :maggie | :dennis }

pub fn Person.answers_to(self, stem: Str) -> Bool {
  nicknames(self).words().any(name => meaning.stem(name) == stem)
}

table nicknames(person: Person) -> Str {
  :maggie    => "maggie margaret"
  :dennis    => "dennis den"
  :gran      => "gran granny grandma mother mum mom"
  :neighbor  => "pry neighbor neighbour"
  :vicar     => "bell vicar reverend"
  :landlord  => "grimsby landlord"
  :boss      => "sharp boss"
  :inspector => "finch inspector officer"
}

pub table retort(person: Person, reaction: Reaction) -> Str {
  :maggie    | :shrug  => "Yes, thank you, Gerald."
  :maggie    | :smirk  => "Well, he’s not wrong."
  :maggie    | :laugh  => "Ha! Oh, don’t encourage him."
  :maggie    | :gasp   => "Dennis. Where did he get that?"
  :maggie    | :uproar => "Is THAT what you say when I’m out?!"
  :dennis    | :shrug  => "If you say so, Gerald."
  :dennis    | :smirk  => "Heh. Clever boy."
  :dennis    | :laugh  => "Ha! He’s even got your voice."
  :dennis    | :gasp   => "Maggie! Did you teach him that?"
  :dennis    | :uproar => "That’s it! It’s him or me!"
  :gran      | :shrug  => "Speak up, dear."
  :gran      | :smirk  => "Your grandfather used to say that."
  :gran      | :laugh  => "Ooh, the wicked thing! Again!"
  :gran      | :gasp   => "I heard THAT perfectly well."
  :gran      | :uproar => "Fetch my solicitor! The bird gets everything!"
  :neighbor  | :shrug  => "We had a budgie once."
  :neighbor  | :smirk  => "Is that so? How interesting."
  :neighbor  | :laugh  => "Oh, you are awful! Go on."
  :neighbor  | :gasp   => "I KNEW it. I said so to Keith."
  :neighbor  | :uproar => "Where’s my phone? The whole street must know!"
  :vicar     | :shrug  => "All creatures great and small."
  :vicar     | :smirk  => "There may be a sermon in that."
  :vicar     | :laugh  => "Ho ho! Oh dear. Forgive me."
  :vicar     | :gasp   => "I beg your pardon?"
  :vicar     | :uproar => "I shall need a bell, a book and a candle!"
  :landlord  | :shrug  => "No pets, clause nine."
  :landlord  | :smirk  => "Does he pay rent, this bird?"
  :landlord  | :laugh  => "Ha! I’m still putting it up."
  :landlord  | :gasp   => "Say that again. Slowly."
  :landlord  | :uproar => "There goes your deposit! ALL of it!"
  :boss      | :shrug  => "Let’s take that offline."
  :boss      | :smirk  => "He’s more concise than you, Dennis."
  :boss      | :laugh  => "Ha! Is he looking for work?"
  :boss      | :gasp   => "That is not what you told HR."
  :boss      | :uproar => "My office! Nine sharp! Bring a box!"
  :inspector | :shrug  => "That’s hearsay, sir."
  :inspector | :smirk  => "I’ll just make a note of that."
  :inspector | :laugh  => "Ha! Wait till the sergeant hears."
  :inspector | :gasp   => "Would the bird swear to that in court?"
  :inspector | :uproar => "Nobody move! Send for the van!"
}
