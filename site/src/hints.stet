// One piece of advice, for whatever the player most needs to know now.
import ./game { Game }
import ./people { Person }

// Fewer fragments than this seldom make a good splice.
const enough_to_splice = 4

pub fn hint(game: Game) -> Text {
  audience = game.scene.audience else return alone_hint(game)
  known = game.memory
  if game.stranger() is not none { return stranger_hint(game, audience) }
  if known.phrases.is_empty() {
    return "Type a reply. Gerald the parrot picks up what he hears again and again, or once with feeling: try a “!” or CAPITALS."
  }

  if known.ids().any(id => known.is_rehearsed(id)) {
    "{audience.title} is touchy about {audience.sore_spot.label}. To set Gerald up, use a word from one of his phrases."
  } else if known.phrases.size < enough_to_splice {
    "Teach him a few more. He can splice any two phrases that share a word, such as “is”."
  } else {
    "He won’t perform a phrase until he has practiced it, and he only practices alone."
  }
}

fn alone_hint(game: Game) -> Text {
  if game.unheard.is_empty() {
    return "Go back in when you’re ready. He’ll deny everything."
  }

  "He practices whether or not you listen. Go back in early, and the rest will be a surprise."
}

fn stranger_hint(game: Game, stranger: Person) -> Text {
  if game.has_use_for_gentle_words() {
    "He’s silent around strangers. Talk calmly, with no “!” or shouting, and he’ll come round."
  } else if game.can_offer_cracker() {
    "Talking won’t win him over any further today, but a cracker would."
  } else {
    "That’s all the trust that {stranger.title} can earn today. Try again tomorrow."
  }
}
