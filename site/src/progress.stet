// What the browser remembers between visits.
import json { Json }
import ./rules/cross_text
import ./rules/game { Cross, Game }
import ./rules/puzzle { Puzzle }
import ./rules/scene { Scene, is_same }
import ./rules/scene_text
import ./shows/late { LateNumber }
import ./shows/show { Show }

// `has_aired` stays true even if the player starts the show over.
data Attempt { show: Show, painting: Text, has_aired: Bool, crosses: Text = "" }
Attempt is Json

// Only `keep` changes `attempts`, which other files can't edit.
pub type Progress {
  pub readonly show: Show = :day(:monday),
  pub readonly late_number: LateNumber = 1,
  attempts: List<Attempt> = [],
  pub has_read_help: Bool = false,
}

pub Progress is Json

pub fn Progress.new() -> Progress { Progress {} }

pub fn Progress.visit(edit self, show: Show) {
  // Opening a show changes no painting and no tick.
  claim identical(@attempts, old @attempts)

  @show = show
  if show is :late(number) { @late_number = number }
}

pub fn Progress.has_aired(self, show: Show) -> Bool {
  @attempts.any(attempt => attempt.show == show and attempt.has_aired)
}

// Records a move from `seen` to `game`. Returns false if another tab has changed the painting or
// its crosses since.
pub fn Progress.keep(edit self, show: Show, seen: Game, game: Game) -> Bool {
  // A painting is replaced only by a player who has seen it, and then always.
  claim result == ((old self).resume(show, seen.puzzle) == seen)
  claim result or identical(self, old self)

  // A tick is never lost, and comes only from solving that show.
  claim every other: Show {
    @has_aired(other)
      == ((old self).has_aired(other) or (result and other == show and game.is_solved()))
  }

  // This show's painting is replaced, and every other show's is left as it was.
  claim if result {
    @attempts.filter(attempt => attempt.show == show).map(attempt => attempt.painting)
      == [scene_text.write(game.painting)]
  }

  claim @attempts.filter(attempt => attempt.show != show)
    == (old @attempts).filter(attempt => attempt.show != show)

  // The painting comes back with every cell as it was left.
  claim if @resume(show, game.puzzle) returns resumed {
    if result { is_same(resumed.painting, game.painting) }
  }

  // So does every cross, whether or not it's under paint.
  claim if @resume(show, game.puzzle) returns resumed {
    if result {
      every cross: Cross { resumed.crosses.has(cross) == game.crosses.has(cross) }
    }
  }

  if @resume(show, seen.puzzle) != seen { return false }
  has_aired = @has_aired(show) or game.is_solved()
  @attempts.retain(attempt => attempt.show != show)
  (painting, crosses) = (scene_text.write(game.painting), cross_text.write(game))
  @attempts.push(Attempt { show, painting, has_aired, crosses })
  prove @attempts.first_where(attempt => attempt.show == show)?.painting
    == scene_text.write(game.painting)
  prove @attempts.first_where(attempt => attempt.show == show)?.crosses == cross_text.write(game)
  true
}

pub fn Progress.game(self, show: Show) -> Game { @resume(show, show.puzzle()) }

// A show starts afresh if it has no painting that can be read.
fn Progress.resume(self, show: Show, puzzle: Puzzle) -> Game {
  claim result.puzzle == puzzle
  claim every left: Scene {
    if left.extends(puzzle.givens)
        and @attempts.first_where(attempt => attempt.show == show)?.painting
          == scene_text.write(left) {
      is_same(result.painting, left)
    }
  }

  claim every left: Game {
    if left.puzzle == puzzle
        and @attempts.first_where(attempt => attempt.show == show) is some(attempt)
        and attempt.painting == scene_text.write(left.painting)
        and attempt.crosses == cross_text.write(left) {
      every cross: Cross { result.crosses.has(cross) == left.crosses.has(cross) }
    }
  }

  prove every left: Scene {
    if left.size() == puzzle.size() {
      scene_text.read(puzzle.size(), scene_text.write(left)) is some(found) and is_same(found, left)
    }
  } by {
    scene_text.reads_back(left)
  }

  attempt = @attempts.first_where(attempt => attempt.show == show) else return Game(puzzle)
  painting = scene_text.read(puzzle.size(), attempt.painting) else return Game(puzzle)
  prove every left: Game {
    if left.puzzle == puzzle {
      every cross: Cross {
        cross_text.read(painting, cross_text.write(left)).has(cross) == left.crosses.has(cross)
      }
    }
  } by {
    if left.puzzle == puzzle { cross_text.reads_back(left, painting) }
  }

  Game.resume(puzzle, painting, crosses: cross_text.read(painting, attempt.crosses))
}
