// Gives the exact result of running `timer += increment` for any number of frames.
//
//     timer = Timer.new(0.0, 1.0 / 60.0, :f32)
//     timer.value_after(155_520_000)  // After 30 days, it holds 524288 and not 2592000.
//
// This file only lists what users can import. plain_timer.stet has the calls for a timer that just
// counts, and repeating.stet has those for one that fires and starts again.

pub module

must only panic explicitly

import ./laps
import ./plain_timer
import ./repeating
import ./thresholds
import ./widths

pub type Width = widths.Width
pub type Frames = plain_timer.Frames
pub type Freeze = plain_timer.Freeze

pub type Timer = plain_timer.Timer
pub type InputError = plain_timer.InputError
pub type Threshold = thresholds.Threshold
pub type Crossing = plain_timer.Crossing
pub type DriftCrossing = plain_timer.DriftCrossing
pub type ToleranceError = plain_timer.ToleranceError

pub type RepeatingTimer = repeating.RepeatingTimer
pub type RepeatingError = repeating.RepeatingError
pub type Restart = laps.Restart
pub type Ordinal = repeating.Ordinal
pub type Firing = repeating.Firing
