// How far the parrot trusts each person.
import json { Json }
import ./people { Person }

pub type Gesture = kindness | fright

pub type Trust { earned: Map<Person, Int> = Map() }
  claim every person, points in @earned { 0 <= points <= person.wariness }

pub Trust is Json

pub fn Trust.new() -> Trust {
  claim every person: Person { result.trusts(person) == not person.is_visitor() }
  claim every person: Person { result.points(person) == 0 }

  Trust {}
}

pub fn Trust.points(self, person: Person) -> Int { @earned.get(person) else 0 }

pub fn Trust.trusts(self, person: Person) -> Bool { @points(person) >= person.wariness }

pub fn Trust.note(edit self, person: Person, gesture: Gesture) {
  claim every other: Person {
    other == person or @points(other) == (old self).points(other)
  }

  // Once it's won it's never lost. Until then it's earned a point at a time, by kindness alone.
  claim if old @trusts(person) { @trusts(person) and @points(person) == old @points(person) }
  claim if not old @trusts(person) {
    @points(person) == max(old @points(person) + (if gesture == :kindness { 1 } else { -1 }), 0)
  }

  if @trusts(person) { return }
  @earned[person] = match gesture {
    :kindness => @points(person) + 1
    :fright => max(@points(person) - 1, 0)
  }
}
