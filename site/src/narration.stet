// The stage directions. They describe the parrot, and never put words in his mouth.
import ./answers { Answer }
import ./attention { Uptake }
import ./game { Game }
import ./lines { Aside }
import ./memory { Memory }
import ./people { Person }
import ./reactions { Performance }

const denials = [
  "examines his foot",
  "has never spoken a word in his life",
  "does his impression of a stuffed parrot",
  "takes a deep interest in the ceiling",
  "blinks, one eye at a time",
  "is just an ordinary bird",
  "looks behind him for the culprit",
]

const alibis = [
  "Gerald has been asleep the whole time. Ask anyone.",
  "Gerald is exactly where he was left, and slightly out of breath.",
  "Gerald didn’t hear any talking. Did you?",
]

pub fn denial(variety: Int) -> Str { denials[variety.floor_mod(denials.size)] }

// The direction for the scene's line at this position, or none if that line is spoken.
pub fn direction(game: Game, at: Int) -> Text? {
  match try game.lines.get(at) {
    :uptake(uptake) => describe_uptake(uptake, game.memory)
    :aside(aside) => describe_aside(aside, try game.scene.audience, game.day + at)
    :answer(answer) =>
      describe_answer(answer, game.scene.speaker, try game.scene.audience, game.day + at)
    :walkout => "{(try game.scene.audience).title} storms out."
    :left_in_uproar(person) =>
      "{person.title} got no answer, and stormed out: “{people.reply(person, :storms_out)}”"
    :towel(:put_on) => "{game.scene.speaker.title} drapes the tea towel over Gerald."
    :towel(:taken_off) => "{game.scene.speaker.title} lifts the tea towel. Gerald blinks."
    :towel(:shaken_off) => "Gerald shakes off the tea towel."
    else => none
  }
}

fn describe_answer(answer: Answer, speaker: Person, audience: Person, variety: Int) -> Text {
  match answer {
    :praise => "{speaker.title} slips Gerald a nut. That one is now a favorite."
    :scolding => "{speaker.title} wags a finger. Gerald won’t say that to {audience.title} again."
    :denial => "{speaker.title} denies everything. Gerald {denial(variety)}."
  }
}

fn describe_aside(aside: Aside, audience: Person, variety: Int) -> Text {
  match aside {
    :alibi => alibis[variety.floor_mod(alibis.size)]
    :denial => "He doesn’t trust {audience.title}. Gerald {denial(variety)}."
    :warmed => "That sounded friendly. Gerald edges toward {audience.title}."
    :frightened => "Shouting! Gerald backs away from {audience.title}."
    :fed => "Gerald takes the cracker from {audience.title}, without comment."
    :won_over => "Gerald has decided that {audience.title} can be trusted. Oh dear."
    :muffled => "Under the tea towel, Gerald makes no friends."
  }
}

fn describe_uptake(uptake: Uptake, known: Memory) -> Text {
  match uptake {
    :picked_up(ids) => "Gerald picks up {ids.map(id => "“{known.text(id)}”").join(" and ")}."
    :familiar => "Gerald knows that one already."
    :ignored => "Gerald was told to forget some of that, and lets it go by."
    :not_yet(grip) if grip + 1 >= attention.firm_grip =>
      "Gerald tilts his head. Once more should do it."
    :not_yet(_) => "Gerald half listens. It hasn’t stuck yet."
  }
}

pub fn recall(answer: Answer, remark: Performance) -> Text {
  speaker = remark.opening.scene.speaker.title
  match answer {
    :praise => "{speaker} praised him."
    :scolding => "{speaker} scolded him."
    :denial => "{speaker} denied everything."
  }
}

pub fn explain(performance: Performance) -> Text {
  audience = performance.opening.audience.title
  match performance.motive {
    :echo => "He chose it to pick up on what had just been said."
    :situation => "He chose it because he had heard it at just such a moment."
    :audience => "He chose it with {audience} in mind."
    :past_success => "He chose it because those words had worked on {audience} before."
    :pride => "He chose it because he had made it up himself."
    :boredom => "He chose it because he had been quiet for long enough."
    :praise => "He chose it because he had been praised for it."
  }
}

// The exchange as plain text, to send to a friend.
pub fn retell(performance: Performance, known: Memory) -> Text {
  opening = performance.opening
  """
    {opening.speaker.title}: {opening.line}
    The parrot: {known.text(performance.phrase)}
    {opening.audience.title}: {people.retort(opening.audience, performance.reaction())}
    """
}
