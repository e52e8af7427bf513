// The steps to undo and redo of the shows that aren't open. None of them is saved.
import extra/undo { History }
import ./rules/game { Game }
import ./shows/show { Show }

// The steps lead to and from `game`, which is how the show was left.
data Left { game: Game, history: History<Game> }

pub type Shelf { shows: Map<Show, Left> = Map() }

pub fn Shelf.new() -> Shelf { Shelf {} }

fn has_steps(history: History<Game>) -> Bool { history.can_undo() or history.can_redo() }

pub fn Shelf.put_away(edit self, show: Show, game: Game, take history: History<Game>) {
  claim if has_steps(old history) {
    @shows.get(show) is some(left) and identical(left, Left { game, history: old history })
  }

  // No other show gains a step or loses one, however many there are.
  claim every other: Show {
    other == show or identical(@shows.get(other), (old @shows).get(other))
  }

  if has_steps(history) { @shows[show] = Left { game, history } }
}

// `game` is the show as it is now. If another tab has changed it, Undo would wipe out its work.
pub fn Shelf.take_out(edit self, show: Show, game: Game) -> History<Game> {
  claim if (old @shows).get(show) is some(left) and left.game == game {
    identical(result, left.history)
  }

  // A show never gets another's steps, or steps that lead from some other painting or crosses.
  claim if has_steps(result) { (old @shows).get(show)?.game == game }
  claim not @shows.has(show)
  claim every other: Show {
    other == show or identical(@shows.get(other), (old @shows).get(other))
  }

  left = @shows.swap_remove(show) else return History.new()
  if left.game == game { left.history } else { History.new() }
}
