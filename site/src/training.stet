// What praise and scolding have taught the parrot.
import json { Json }
import ./people { Person }

const most_favorites = 3

pub data Ban { phrase: Int, audience: Person }

pub type Training {
  // The phrase that was praised least recently comes first.
  pub readonly favorites: List<Int> = [],
  pub readonly bans: Set<Ban> = Set(),
}
  claim @favorites.size <= 3
  // allow(slow-guard): There are at most three.
  claim every later in 0..@favorites.size {
    every earlier in 0..later { @favorites[earlier] != @favorites[later] }
  }

Ban is Json
pub Training is Json

pub fn Training.new() -> Training { Training {} }

pub fn Training.forbids(self, phrase: Int, audience: Person) -> Bool {
  @bans.has(Ban { phrase, audience })
}

pub fn Training.praise(edit self, phrase: Int) {
  spec others = (old @favorites).filter(it => it != phrase)
  claim @favorites == others[max(others.size - 2, 0)..] + [phrase]
  claim identical(@bans, old @bans)

  var kept = @favorites.filter(it => it != phrase)
  if kept.size == most_favorites { _ = kept.remove(0) }
  kept.push(phrase)
  @favorites = kept
}

pub fn Training.scold(edit self, phrase: Int, audience: Person) {
  claim @favorites == (old @favorites).filter(it => it != phrase)
  claim every ban: Ban {
    @bans.has(ban) == ((old @bans).has(ban) or ban == Ban { phrase, audience })
  }

  @favorites.retain(it => it != phrase)
  @bans.add(Ban { phrase, audience })
}
