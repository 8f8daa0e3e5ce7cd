// One piece of advice, for whatever the player most needs to know now.
import ./game { Game }
import ./people { Person }

// Fewer fragments than this seldom make a good splice.
const enough_to_splice = 4

// It doesn't give away a remark whose retort has yet to show.
pub fn hint(game: Game, is_retort_pending: Bool = false) -> Text {
  audience = game.scene.audience else return alone_hint(game)
  phrases = game.memory.remembered()
  if game.has_stormed_out() { return walkout_hint(audience) }
  if game.open_remark() is not none and not is_retort_pending { return answer_hint(game, audience) }
  if game.is_covered { return towel_hint(game) }
  if game.stranger() is not none { return stranger_hint(game, audience) }
  if phrases.is_empty() {
    return "Type a reply. Gerald the parrot picks up what he hears again and again, or once with feeling: try a “!” or CAPITALS."
  }

  if phrases.any(id => game.memory.is_rehearsed(id)) {
    "{audience.title} is touchy about {audience.sore_spot.label}. To set Gerald up, use a word from one of his phrases. To make him wait, cover him."
  } else if phrases.size < enough_to_splice {
    "Teach him a few more. He can splice any two phrases that share a word, such as “is”."
  } else {
    "He won’t perform a phrase until he has practiced it, and he only practices alone."
  }
}

fn alone_hint(game: Game) -> Text {
  if game.unheard.is_empty() {
    return "Go back in when you’re ready. He’ll deny everything."
  }

  "He practices whether or not you listen. Go back in early, and the rest will be a surprise."
}

fn stranger_hint(game: Game, stranger: Person) -> Text {
  if game.has_use_for_gentle_words() {
    "He’s silent around strangers. Talk calmly, with no “!” or shouting, and he’ll come round."
  } else if game.can_offer_cracker() {
    "Talking won’t win him over any further today, but a cracker would."
  } else {
    "That’s all the trust that {stranger.title} can earn today. Try again tomorrow."
  }
}

fn answer_hint(game: Game, audience: Person) -> Text {
  name = audience.title
  if not game.is_in_uproar() {
    "Praise makes that phrase a favorite. A scolding bans it with {name} for good. Or just carry on."
  } else if game.has_heard_a_denial(audience) {
    "{name} won’t believe another denial, and will storm out unless you scold him. That bans the phrase with {name} for good."
  } else {
    "{name} will stay for a scolding, which bans the phrase, or just once for a denial. Praise him or move on, and {name} storms out."
  }
}

fn walkout_hint(audience: Person) -> Text {
  if audience.is_visitor() {
    "Time to move on. {audience.title} won’t come tomorrow, but will the day after."
  } else {
    "Time to move on. {audience.title} won’t sulk for longer than this scene."
  }
}

fn towel_hint(game: Game) -> Text {
  if game.stranger() is some(stranger) {
    "{stranger.title} can’t earn his trust while he’s covered, but shouting can still lose it."
  } else {
    "Under the tea towel he listens and learns, and gets keener to speak. Uncover him when the moment is right."
  }
}
