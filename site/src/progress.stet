// What the browser remembers between visits.
import json { Json }
import ./rules/game { Game }
import ./rules/puzzle { Puzzle }
import ./rules/sketch
import ./shows/late { LateNumber }
import ./shows/show { Show }

// `has_aired` stays true even if the player starts the show over.
data Attempt { show: Show, painting: Text, has_aired: Bool }
Attempt is Json

// Only `keep` changes `attempts`, which other files can't edit.
pub type Progress {
  pub readonly show: Show = :day(:monday),
  pub readonly late_number: LateNumber = 1,
  attempts: List<Attempt> = [],
  pub has_read_help: Bool = false,
}

pub Progress is Json

pub fn Progress.new() -> Progress { Progress {} }

pub fn Progress.visit(edit self, show: Show) {
  // Opening a show changes no painting and no tick.
  claim identical(@attempts, old @attempts)

  @show = show
  if show is :late(number) { @late_number = number }
}

pub fn Progress.has_aired(self, show: Show) -> Bool {
  @attempts.any(attempt => attempt.show == show and attempt.has_aired)
}

// Records a move from `seen` to `game`. Returns false if another tab has changed the painting
// since.
pub fn Progress.keep(edit self, show: Show, seen: Game, game: Game) -> Bool {
  // A painting is replaced only by a player who has seen it, and then always.
  claim result == ((old self).resume(show, seen.puzzle) == seen)
  claim result or identical(self, old self)

  // A tick is never lost, and comes only from solving that show.
  claim every other: Show {
    @has_aired(other)
      == ((old self).has_aired(other) or (result and other == show and game.is_solved()))
  }

  // This show's painting is replaced, and every other show's is left as it was.
  claim if result {
    @attempts.filter(attempt => attempt.show == show).map(attempt => attempt.painting)
      == [sketch.write(game.painting)]
  }

  claim @attempts.filter(attempt => attempt.show != show)
    == (old @attempts).filter(attempt => attempt.show != show)

  if @resume(show, seen.puzzle) != seen { return false }
  has_aired = @has_aired(show) or game.is_solved()
  @attempts.retain(attempt => attempt.show != show)
  @attempts.push(Attempt { show, painting: sketch.write(game.painting), has_aired })
  true
}

pub fn Progress.game(self, show: Show) -> Game { @resume(show, show.puzzle()) }

// A show starts afresh if it has no painting that can be read.
fn Progress.resume(self, show: Show, puzzle: Puzzle) -> Game {
  attempt = @attempts.first_where(attempt => attempt.show == show) else return Game(puzzle)
  painting = sketch.read(puzzle.size(), attempt.painting) else return Game(puzzle)
  Game.resume(puzzle, painting)
}
