// The game that's being played, and all that can be done to it.
import ./rules/game { Game }
import ./rules/puzzle { Puzzle }
import ./shows/show { Show }

pub var show = Show.day(:monday)
pub live broadcast = @show.broadcast()
pub var game = Game(Puzzle(@broadcast.scene))
