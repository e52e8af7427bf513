// The steps to undo and redo of the shows that aren't open. None of them is saved.
import extra/undo { History }
import ./rules/game { Game }
import ./shows/show { Show }

// The steps lead to and from `game`, which is how the show was left.
data Left { game: Game, history: History<Game> }

pub type Shelf { shows: Map<Show, Left> = Map() }

pub fn Shelf.new() -> Shelf { Shelf {} }

pub fn Shelf.put_away(edit self, show: Show, game: Game, take history: History<Game>) {
  if history.can_undo() or history.can_redo() { @shows[show] = Left { game, history } }
}

// `game` is the show as it is now. If another tab has changed it, Undo would wipe out its work.
pub fn Shelf.take_out(edit self, show: Show, game: Game) -> History<Game> {
  left = @shows.swap_remove(show) else return History.new()
  if left.game == game { left.history } else { History.new() }
}
