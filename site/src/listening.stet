// The player listens at the door, and overhears the mutters one by one. That goes on by itself, so
// it saves a bookmark and never the game. A browser has no lock on its storage, and a game that was
// saved here could land on top of a move from another tab.
//
// 1. When a mutter is due, hall.stet calls `house.overhear_next`, and this moves the bookmark on.
// 2. `house.now` is the saved game, played on to the bookmark by `bookmarks.overhear_up_to`.
// 3. The next move saves those mutters with the game.
import storage
import ./bookmarks { Bookmark }
import ./game { Game }

live slot = storage.slot<Bookmark?>("parrot.door", none)

pub live bookmark = @slot.value

pub fn mark_next_overheard(saved_game: Game) {
  start = bookmarks.of(saved_game)
  @slot.change(it => {
    reached = start.furthest(it)
    if reached.to_come > 0 { it = Bookmark { ..reached, to_come: reached.to_come - 1 } }
  })
}

// A bookmark goes when its scene does, since a new game has the same days and scenes.
pub fn drop_stale_bookmark(saved_game: Game) {
  here = bookmarks.of(saved_game)
  if not here.outdates(@bookmark) { return }
  @slot.change(it => {
    if here.outdates(it) { it = none }
  })
}
