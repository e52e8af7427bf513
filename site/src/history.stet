// The steps to undo and redo. None of them is saved.
import extra/undo { History }
import ./rules/game { Game }
import ./shelf { Shelf }
import ./shows/show { Show }

pub type Direction = undo | redo

// These are the open show's steps, and the shelf has every other's.
var steps = History<Game>.new()
var shelf = Shelf()

pub live can_undo = @steps.can_undo()
pub live can_redo = @steps.can_redo()

pub fn record(before: Game) { @steps.record(before) }

// Takes a step from `game`, if there is one, and returns where it leads.
pub fn retrace(direction: Direction, game: Game) -> Game? {
  var reached = copy game
  has_moved = match direction {
    :undo => @steps.undo(edit reached)
    :redo => @steps.redo(edit reached)
  }

  if has_moved { reached } else { none }
}

pub fn forget_open_show() { @steps.clear() }

pub fn put_away(show: Show, game: Game) { @shelf.put_away(show, game, @steps) }

pub fn take_out(show: Show, game: Game) { @steps = @shelf.take_out(show, game) }
