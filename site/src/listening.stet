// Listening goes on by itself, so it saves a bookmark and never the game. A browser has no lock on
// its storage, and a game that was saved here could land on top of a move from another tab.
import storage
import ./bookmarks { Bookmark }
import ./game { Game }

live saved = storage.slot<Bookmark?>("parrot.door", none)

pub live bookmark = @saved.value

pub fn advance(game: Game) {
  start = bookmarks.of(game)
  @saved.change(it => {
    reached = start.furthest(it)
    if reached.to_come > 0 { it = Bookmark { ..reached, to_come: reached.to_come - 1 } }
  })
}

// A bookmark goes when its scene does, since a new game has the same days and scenes.
pub fn tidy_up(game: Game) {
  here = bookmarks.of(game)
  if not here.outdates(@bookmark) { return }
  @saved.change(it => {
    if here.outdates(it) { it = none }
  })
}
