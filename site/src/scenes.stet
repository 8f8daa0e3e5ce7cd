// The things that happen in a day, and the order in which they can come.
import json { Json }
import ./people { Person }

pub type Hour = morning | departure | workday | evening | bedtime | night

// The player types for the speaker, who talks to the audience. With no audience the room is empty,
// and the speaker is out in the hall.
pub table Scene | hour: Hour | speaker: Person | audience: Person? | title: Str {
  toast         | :morning   | :dennis         | some(:maggie)     | "Burning the toast"
  phone         | :morning   | :maggie         | some(:dennis)     | "On the phone"
  keys          | :morning   | :maggie         | some(:dennis)     | "Hunting for the keys"
  leaving       | :departure | :dennis         | some(:maggie)     | "Leaving for work"
  out_at_work   | :workday   | :dennis         | none              | "Nobody home"
  dinner        | :evening   | :maggie         | some(:dennis)     | "At dinner"
  television    | :evening   | :dennis         | some(:maggie)     | "Watching the match"
  gran          | :evening   | :maggie         | some(:gran)       | "Gran comes to tea"
  neighbor      | :evening   | :maggie         | some(:neighbor)   | "Mrs. Pry pops in"
  vicar         | :evening   | :dennis         | some(:vicar)      | "The vicar calls"
  landlord      | :evening   | :maggie         | some(:landlord)   | "The landlord inspects"
  boss          | :evening   | :dennis         | some(:boss)       | "The boss drops by"
  inspector     | :evening   | :dennis         | some(:inspector)  | "An inspector calls"
  lights_out    | :bedtime   | :maggie         | some(:dennis)     | "Turning in"
  asleep        | :night     | :maggie         | none              | "The small hours"
}

Scene is Json

// The rules only ask whether he trusts the audience, so no other visitor may be in the room.
claim every scene: Scene {
  scene.speaker is :maggie | :dennis and scene.audience != scene.speaker
}

// He's alone just when the household is out or asleep.
claim every scene: Scene { scene.is_empty() == (scene is :out_at_work | :asleep) }

pub fn Scene.is_empty(self) -> Bool { @audience is none }

pub fn Scene.visitor(self) -> Person? {
  person = try @audience
  if person.is_visitor() { person } else { none }
}

// Everything that's said in a flap is a little more exciting.
pub fn Scene.is_hectic(self) -> Bool { self is :toast | :keys | :leaving | :television }

pub table can_follow(now: Hour, next: Hour) -> Bool {
  :morning             | :morning or :departure => true
  :departure           | :workday               => true
  :workday or :evening | :evening or :bedtime   => true
  :bedtime             | :night                 => true
  :night               | :morning               => true
  _                    | _                      => false
}

// The words on the button that starts the scene.
pub table invitation(scene: Scene) -> Str {
  :toast       => "Burn the toast"
  :phone       => "Answer the phone"
  :keys        => "Lose the keys"
  :leaving     => "Leave for work"
  :out_at_work => "Shut the door behind you"
  :dinner      => "Sit down to dinner"
  :television  => "Watch the match"
  :gran        => "Let Gran in"
  :neighbor    => "Let Mrs. Pry in"
  :vicar       => "Let Rev. Bell in"
  :landlord    => "Let Mr. Grimsby in"
  :boss        => "Let Ms. Sharp in"
  :inspector   => "Let Inspector Finch in"
  :lights_out  => "Turn in for the night"
  :asleep      => "Switch off the lamp"
}

pub table setting(scene: Scene) -> Str {
  :toast       => "Smoke pours from the toaster. Gerald leans in."
  :phone       => "The phone rings. Maggie gets there first."
  :keys        => "The keys were here a minute ago."
  :leaving     => "Dennis is late, and has one arm in his coat."
  :out_at_work => "The door shuts. The house is quiet. Or nearly."
  :dinner      => "Dennis has cooked. It is brown."
  :television  => "Two minutes left, and it’s not going well."
  :gran        => "Gran has brought her own cup."
  :neighbor    => "Mrs. Pry has come to borrow some sugar, and any news."
  :vicar       => "Rev. Bell is collecting for the church roof."
  :landlord    => "Mr. Grimsby runs a finger along the shelf."
  :boss        => "Ms. Sharp was just passing, with a folder."
  :inspector   => "Inspector Finch has a few routine questions."
  :lights_out  => "It’s been a long day. Gerald has one eye open."
  :asleep      => "The lamp is off, and everyone is in bed. Almost everyone."
}
