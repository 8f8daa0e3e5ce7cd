// The lines of a scene, in the order that they happen.
import json { Json }
import ./answers { Answer }
import ./attention { Uptake }
import ./people { Outcome, Person }
import ./reactions { Performance }

pub type Line =
  | cue(Text)
  | typed(Text)
  | uptake(Uptake)
  | aside(Aside)
  | remark(Performance)
  | retort(Performance)
  | mutter(phrase: Int)
  | answer(Answer)
  | reply(Outcome)
  | walkout
  // The scene before this one was left in the middle of this person's uproar.
  | left_in_uproar(Person)
  | towel(Towel)

// Something that the parrot does without a word.
pub type Aside = alibi | denial | warmed | frightened | fed | won_over | muffled

pub type Towel = put_on | taken_off | shaken_off

Line is Json
Aside is Json
Towel is Json
