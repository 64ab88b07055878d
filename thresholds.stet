// The test that a game makes of its timer: `>=`, `>`, `<=` or `<` a limit.
//
// The limit is compared just as it's given. If the game keeps it at the timer's width, as in
// `timer >= 0.7f`, pass `width.round(0.7)`.
pub type Threshold = at_least(F64) | above(F64) | at_most(F64) | below(F64)

pub fn Threshold.limit(self) -> F64 {
  match self {
    :at_least(limit) | :above(limit) | :at_most(limit) | :below(limit) => limit
  }
}

pub fn Threshold.is_met_by(self, value: F64) -> Bool {
  match self {
    :at_least(limit) => value >= limit
    :above(limit) => value > limit
    :at_most(limit) => value <= limit
    :below(limit) => value < limit
  }
}

// Whether a timer that goes from `start` to `end` heads away from the values that meet a threshold.
pub fn moves_away(threshold: Threshold, start: F64, end: F64) -> Bool {
  match threshold {
    :at_least(_) | :above(_) => end < start
    :at_most(_) | :below(_) => end > start
  }
}
