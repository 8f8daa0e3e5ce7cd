// The ways in which the household can answer a remark.
import json { Json }
import ./people { Outcome }

pub table Answer | label: Str {
  praise         | "Praise him"
  scolding       | "Scold him"
  denial         | "Deny everything"
}

Answer is Json

// How the audience takes an answer to an uproar.
pub table outcome(answer: Answer, has_heard_a_denial: Bool) -> Outcome {
  :scolding | _     => :placated
  :denial   | false => :convinced
  _         | _     => :storms_out
}
