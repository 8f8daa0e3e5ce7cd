import ./words

test "everyone answers to their own title, and to nobody else's" {
  (person, other) = (each(Person.all), each(Person.all))
  is_named = meaning.gist(words.all_in(other.title)).any(stem => person.answers_to(stem))
  expect is_named == (person == other)
}

test "only visitors have trust to earn" {
  person = each(Person.all)
  expect person.is_visitor() == (person.wariness > 0)
}

test "everyone has words of their own for each way that an uproar can end" {
  replies = Person.all.flat_map(person => Outcome.all.map(it => Text(reply(person, it))))
  expect Set.of(replies).size == 24
}
