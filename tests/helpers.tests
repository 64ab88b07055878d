// Makes the package's timer for one of the tests' loops.

import ../floattimer { RepeatingTimer, Restart, Timer }
import ./loops { Loop, RepeatingLoop }

pub fn timer_for(game: Loop) -> Timer { Timer.new(game.start, game.increment, game.width) }

pub fn repeating_timer_for(game: RepeatingLoop) -> RepeatingTimer {
  RepeatingLoop { start, increment, period, width, is_strict, .. } = game
  RepeatingTimer.new(start, increment, period, width, restart_of(game), is_strict)
}

pub fn restart_of(game: RepeatingLoop) -> Restart {
  if game.carries { :carry } else { :reset }
}
