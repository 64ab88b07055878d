// The frame-by-frame loop, which is what the package's claims compare it with.

part proofs/games

import ./proofs/floats
import ./proofs/model as models { Model }
import ./rounding { is_multiple, is_power, rounded, two_to }
import ./standard { exact, floats_are_standard, is_float, least_of, one, range_of, size_of }
import ./widths { Width }

// A game's `timer += increment`.
pub spec data Game { start: F64, increment: F64, width: Width }

// What the timer holds after this many frames.
pub spec fn Game.at(self, frame: Int) -> F64 {
  opaque

  if frame <= 0 { @start } else { widths.add(@width, @at(frame - 1), @increment) }
}

// Whether the timer changes on this frame, if only in the sign of a zero.
pub spec fn Game.changes_on(self, frame: Int) -> Bool { not identical(@at(frame), @at(frame - 1)) }
