// How far the player has listened at the door, where that's further than the saved game says.
import json { Json }
import ./game { Game }
import ./lines { Line }
import ./scenes { Scene }

// It names a rehearsal, and says how many of its mutters are still to come.
pub data Bookmark { day: Int, scene: Scene, to_come: Size }

Bookmark is Json

// Where a game has got to by itself.
pub fn of(game: Game) -> Bookmark {
  Bookmark { day: game.day, scene: game.scene, to_come: game.unheard.size }
}

// One from another scene counts for nothing.
pub fn Bookmark.outdates(self, other: Bookmark?) -> Bool {
  other is some(it) and (it.day != @day or it.scene != @scene)
}

pub fn Bookmark.furthest(self, other: Bookmark?) -> Bookmark {
  if other is some(it) and not @outdates(it) and it.to_come < @to_come { it } else { self }
}

// The player overhears the mutters up to the bookmark, in order. The rest are still to come.
pub fn overhear_up_to(edit game: Game, bookmark: Bookmark?) {
  spec waiting = old game.unheard
  spec count = if bookmark is some(it) and it.day == old game.day and it.scene == old game.scene {
    max(waiting.size - it.to_come, 0)
  } else {
    0
  }

  claim game.unheard == waiting[count..]
  claim game.lines == old game.lines + waiting[..count].map(id => Line.mutter(id))
  claim every id in waiting[..count] { game.overheard.has(id) }
  claim game.has_only_been_overheard_since(old game)

  for _ in of(game).furthest(bookmark).to_come..game.unheard.size { game.overhear_next() }
}
