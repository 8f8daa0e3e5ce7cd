import ./words

test "the gist leaves out fillers, plurals and repeats" {
  expect gist(words.all_in("The landlord's rats are in the RAT trap"))
    == ["landlord", "rat", "trap"]
  expect gist(words.all_in("the boss has gas")) == ["boss", "gas"]
  expect gist(words.all_in("Fish & chips")) == ["fish", "chip"]
  expect gist(words.all_in("It is what it is")).is_empty()
}

test "a possessive is about its owner, whatever its apostrophe" {
  expect gist(words.all_in("Gran's Gran’s Gran´s Gran`s boss´s")) == ["gran", "boss"]
}

test "the signs around a word don't change what it's about" {
  expect gist(words.all_in("@Gran *is* the #rent, *rats* £500")) == ["gran", "rent", "rat", "500"]
  expect gist(words.all_in("_the_ _rent_ +gin 30°")) == ["rent", "gin", "30"]
}

test "every word of a topic is recognized when it's typed" {
  topic = each(Topic.all)
  for key in keys_in(vocabulary(topic)) {
    expect gist(words.all_in(key)).any(found => topic.covers(found))
  }

  expect not topic.covers("teapot")
}
