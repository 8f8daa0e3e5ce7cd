// Everyone who might be in the room, and how they take a remark.
import json { Json }
import ./meaning { Topic }

// Wariness is how much trust someone has to earn before the parrot will speak in front of them.
pub table Person | title: Str        | role: Str         | sore_spot: Topic | wariness: Int {
  maggie         | "Maggie"          | "lives here"      | :insults         | 0
  dennis         | "Dennis"          | "lives here"      | :cooking         | 0
  gran           | "Gran"            | "Maggie’s mother" | :old_age         | 2
  neighbor       | "Mrs. Pry"        | "from next door"  | :romance         | 3
  vicar          | "Rev. Bell"       | "the vicar"       | :sin             | 3
  landlord       | "Mr. Grimsby"     | "the landlord"    | :rent            | 4
  boss           | "Ms. Sharp"       | "Dennis’s boss"   | :skiving         | 5
  inspector      | "Inspector Finch" | "of the police"   | :crime           | 7
}

// From the weakest to the strongest.
pub table Reaction | label: Str | stars: Int {
  shrug            | "Shrug"    | 0
  smirk            | "Smirk"    | 1
  laugh            | "Laugh"    | 2
  gasp             | "Gasp"     | 3
  uproar           | "Uproar"   | 4
}

// How an uproar ends.
pub type Outcome = placated | convinced | storms_out

Person is Json
Reaction is Json
Outcome is Json

pub fn Person.is_visitor(self) -> Bool { self is not :maggie | :dennis }

pub fn Person.answers_to(self, stem: Str) -> Bool {
  nicknames(self).words().any(name => meaning.stem(name) == stem)
}

table nicknames(person: Person) -> Str {
  :maggie    => "maggie margaret"
  :dennis    => "dennis den"
  :gran      => "gran granny grandma mother mum mom"
  :neighbor  => "pry neighbor neighbour"
  :vicar     => "bell vicar reverend"
  :landlord  => "grimsby landlord"
  :boss      => "sharp boss"
  :inspector => "finch inspector officer"
}

pub table retort(person: Person, reaction: Reaction) -> Str {
  :maggie    | :shrug  => "Yes, thank you, Gerald."
  :maggie    | :smirk  => "Well, he’s not wrong."
  :maggie    | :laugh  => "Ha! Oh, don’t encourage him."
  :maggie    | :gasp   => "Dennis. Where did he get that?"
  :maggie    | :uproar => "Is THAT what you say when I’m out?!"
  :dennis    | :shrug  => "If you say so, Gerald."
  :dennis    | :smirk  => "Heh. Clever boy."
  :dennis    | :laugh  => "Ha! He’s even got your voice."
  :dennis    | :gasp   => "Maggie! Did you teach him that?"
  :dennis    | :uproar => "That’s it! It’s him or me!"
  :gran      | :shrug  => "Speak up, dear."
  :gran      | :smirk  => "Your grandfather used to say that."
  :gran      | :laugh  => "Ooh, the wicked thing! Again!"
  :gran      | :gasp   => "I heard THAT perfectly well."
  :gran      | :uproar => "Fetch my solicitor! The bird gets everything!"
  :neighbor  | :shrug  => "We had a budgie once."
  :neighbor  | :smirk  => "Is that so? How interesting."
  :neighbor  | :laugh  => "Oh, you are awful! Go on."
  :neighbor  | :gasp   => "I KNEW it. I said so to Keith."
  :neighbor  | :uproar => "Where’s my phone? The whole street must know!"
  :vicar     | :shrug  => "All creatures great and small."
  :vicar     | :smirk  => "There may be a sermon in that."
  :vicar     | :laugh  => "Ho ho! Oh dear. Forgive me."
  :vicar     | :gasp   => "I beg your pardon?"
  :vicar     | :uproar => "I shall need a bell, a book and a candle!"
  :landlord  | :shrug  => "No pets, clause nine."
  :landlord  | :smirk  => "Does he pay rent, this bird?"
  :landlord  | :laugh  => "Ha! I’m still putting it up."
  :landlord  | :gasp   => "Say that again. Slowly."
  :landlord  | :uproar => "There goes your deposit! ALL of it!"
  :boss      | :shrug  => "Let’s take that offline."
  :boss      | :smirk  => "He’s more concise than you, Dennis."
  :boss      | :laugh  => "Ha! Is he looking for work?"
  :boss      | :gasp   => "That is not what you told HR."
  :boss      | :uproar => "My office! Nine sharp! Bring a box!"
  :inspector | :shrug  => "That’s hearsay, sir."
  :inspector | :smirk  => "I’ll just make a note of that."
  :inspector | :laugh  => "Ha! Wait till the sergeant hears."
  :inspector | :gasp   => "Would the bird swear to that in court?"
  :inspector | :uproar => "Nobody move! Send for the van!"
}

pub table reply(person: Person, outcome: Outcome) -> Str {
  :maggie    | :placated   => "Good. And don’t think you’ve got away with it, Dennis."
  :maggie    | :convinced  => "Hm. I suppose it might have been the radio."
  :maggie    | :storms_out => "I shall be in the shed. Do NOT bring me tea!"
  :dennis    | :placated   => "Quite right. He can stay, on probation."
  :dennis    | :convinced  => "Didn’t he? I must get my ears looked at."
  :dennis    | :storms_out => "I’m going where I’m appreciated! The garage!"
  :gran      | :placated   => "That’s better. Nobody scolds enough these days."
  :gran      | :convinced  => "It’ll be my hearing aid. It picks up taxis."
  :gran      | :storms_out => "I’m going home, and I’m taking my cup!"
  :neighbor  | :placated   => "Oh, don’t be hard on him. I’ll only tell Keith."
  :neighbor  | :convinced  => "Not a word of it true? What a pity."
  :neighbor  | :storms_out => "Keep your sugar! I have calls to make!"
  :vicar     | :placated   => "There is joy in heaven over one parrot that repents."
  :vicar     | :convinced  => "Then I’m hearing voices. How very encouraging."
  :vicar     | :storms_out => "The bishop shall hear of this! Good evening!"
  :landlord  | :placated   => "Call that his written warning."
  :landlord  | :convinced  => "The pipes, was it? I’m not fixing them."
  :landlord  | :storms_out => "You’ll be getting a letter! In red!"
  :boss      | :placated   => "Prompt, clear feedback. We’ll say no more."
  :boss      | :convinced  => "A miscommunication. I’ll strike it from the minutes."
  :boss      | :storms_out => "This meeting is over! So is your parking space!"
  :inspector | :placated   => "I’ll let him off with a caution."
  :inspector | :convinced  => "An unreliable witness. Stand down, lads."
  :inspector | :storms_out => "I’ll be back with a warrant! And a net!"
}
