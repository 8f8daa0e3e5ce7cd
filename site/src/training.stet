// What praise and scolding have taught the parrot.
import json { Json }
import ./answers { Answer }
import ./memory { Memory }
import ./people { Person }

const most_favorites = 3

pub data Ban { phrase: Int, audience: Person }

pub type Training {
  // The phrase that was praised least recently comes first.
  pub readonly favorites: List<Int> = [],
  pub readonly bans: Set<Ban> = Set(),
}
  claim @favorites.size <= 3
  // allow(slow-guard): There are at most three.
  claim every later in 0..@favorites.size {
    every earlier in 0..later { @favorites[earlier] != @favorites[later] }
  }

Ban is Json
pub Training is Json

pub fn Training.new() -> Training { Training {} }

// A ban goes by the words, so forgetting a phrase and teaching it again doesn't lift it.
pub fn Training.forbids(self, known: Memory, phrase: Int, audience: Person) -> Bool {
  @bans.has(Ban { phrase, audience })
    or known.forgotten.any(
      earlier => known.have_same_words(earlier, phrase)
        and @bans.has(Ban { phrase: earlier, audience })
    )
}

pub fn Training.praise(edit self, phrase: Int) {
  claim @has_been_praised(old self, phrase)

  var kept = @favorites.filter(it => it != phrase)
  if kept.size == most_favorites { _ = kept.remove(0) }
  kept.push(phrase)
  @favorites = kept
}

pub fn Training.scold(edit self, phrase: Int, audience: Person) {
  claim @has_been_scolded(old self, Ban { phrase, audience })

  @favorites.retain(it => it != phrase)
  @bans.add(Ban { phrase, audience })
}

// Its bans stay, since a scolding is for good.
pub fn Training.forget(edit self, phrase: Int) {
  claim @favorites == (old @favorites).filter(it => it != phrase) and identical(@bans, old @bans)

  @favorites.retain(it => it != phrase)
}

pub spec fn Training.has_learned(
  self,
  before: Training,
  answer: Answer,
  phrase: Int,
  audience: Person,
) -> Bool {
  match answer {
    :praise => @has_been_praised(before, phrase)
    :scolding => @has_been_scolded(before, Ban { phrase, audience })
    :denial => identical(self, before)
  }
}

// The phrase is now the latest favorite, after the two latest of the others.
spec fn Training.has_been_praised(self, before: Training, phrase: Int) -> Bool {
  others = before.favorites.filter(it => it != phrase)
  @favorites == others[max(others.size - 2, 0)..] + [phrase] and identical(@bans, before.bans)
}

spec fn Training.has_been_scolded(self, before: Training, ban: Ban) -> Bool {
  @favorites == before.favorites.filter(it => it != ban.phrase)
    and every other: Ban { @bans.has(other) == (before.bans.has(other) or other == ban) }
}
