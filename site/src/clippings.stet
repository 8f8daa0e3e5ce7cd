// Which remarks earn a place in the scrapbook.
import ./people { Person, Reaction }
import ./reactions { Performance }

pub const pages = 12

// The best-timed remarks that got more than a shrug, best first. A tie goes to the earlier one.
pub fn best(performances: [Performance]) -> List<Performance> {
  // The number is written out, so that a slip in `pages` can't change the claim too.
  claim result.size == min(performances.count(landed), 12)
  claim every kept in result { performances.has(kept) and landed(kept) }
  claim every kept in result { result.count_of(kept) <= performances.count_of(kept) }
  claim every i in 1..result.size { result[i - 1].timing >= result[i].timing }
  claim every other in performances {
    if landed(other) and result.count_of(other) < performances.count_of(other) {
      every kept in result { kept.timing >= other.timing }
    }
  }

  ranked = performances.filter(landed).sorted_by(it => -it.timing)
  ranked[..min(ranked.size, pages)]
}

fn landed(performance: Performance) -> Bool {
  claim result == (performance.timing > 0)

  performance.reaction() != :shrug
}

pub fn strongest_reaction(performances: [Performance], person: Person) -> Reaction? {
  performances.filter(it => it.opening.audience == person).max_by(it => it.timing)?.reaction()
}

pub fn scandalized(performances: [Performance]) -> Int {
  Person.all.count(person => strongest_reaction(performances, person) == :uproar)
}
