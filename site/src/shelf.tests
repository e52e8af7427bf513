import ./rules/helpers { cell }
import ./shows/late { LateNumber }

test "all 9,999 late shows keep their steps at once" {
  // Any puzzle will do, and Monday's is the quickest to make.
  fresh = Game(Show.day(:monday).puzzle())
  var painted = copy fresh, shelf = Shelf()
  painted.paint(cell(:forecaster, 0, 0), :green)
  for number in 1..=9999 {
    var history = History<Game>.new()
    history.record(fresh)
    shelf.put_away(:late(LateNumber(number)), painted, history)
  }

  for number in 1..=9999 {
    var game = copy painted, history = shelf.take_out(:late(LateNumber(number)), painted)
    expect history.undo(edit game) and game == fresh and not history.can_undo()
  }
}
