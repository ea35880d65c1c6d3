// The climb that's under way, and everything that a player can do to it.
import ./rules/climb { Climb }
import ./rules/levels { nights }

pub var level = nights[0]
pub live wall = @level.wall()
pub var climb = Climb(@wall.board)
