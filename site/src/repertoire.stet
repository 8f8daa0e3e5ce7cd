// What the player knows of the parrot's phrases.
import fields
import ./memory { Memory }
import ./people { Person }
import ./reactions { Performance }
import ./training { Training }

pub data Entry {
  key id: Int,
  phrase: Text,
  origin: Text,
  rehearsed: Int,
  performed: Int,
  favorite: Text,
  banned_with: Text,
}

pub Entry is fields.Fields

// Newest first. A splice is his secret until it has been overheard or performed.
pub fn entries(
  known: Memory,
  taught: Training,
  overheard: Set<Int>,
  performances: [Performance],
) -> List<Entry> {
  var times_performed = List.filled(known.phrases.size, 0), found = List<Entry>()
  for it in performances { times_performed[it.phrase] += 1 }

  for id, performed in reverse times_performed {
    if not known.remembers(id) { continue }
    is_spliced = known.is_spliced(id)
    if is_spliced and performed == 0 and not overheard.has(id) { continue }
    found.push(Entry {
      id,
      phrase: known.text(id),
      origin: if is_spliced { "Spliced" } else { "Picked up" },
      rehearsed: known.phrases[id].rehearsals,
      performed,
      favorite: if taught.favorites.has(id) { "★ Favorite" } else { "" },
      banned_with: Person.all
        .filter(it => taught.forbids(known, id, it))
        .map(it => it.title)
        .join(", "),
    })
  }

  found
}
