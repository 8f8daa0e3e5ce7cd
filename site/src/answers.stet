// The ways in which the household can answer a remark.
import json { Json }

pub table Answer | label: Str {
  praise   | "Praise him"
  scolding | "Scold him"
}

Answer is Json
