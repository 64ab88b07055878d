// The test that a game makes of its timer: `>=`, `>`, `<=` or `<` a limit.
//
// The limit is compared just as it's given. If the game keeps it at the timer's width, as in
// `timer >= 0.7f`, pass `width.round(0.7)`.
pub type Threshold = at_least(F64) | above(F64) | at_most(F64) | below(F64)

pub fn Threshold.limit(self) -> F64 {
  match self {
    :at_least(limit) | :above(limit) | :at_most(limit) | :below(limit) => limit
  }
}

pub fn Threshold.is_met_by(self, value: F64) -> Bool {
  match self {
    :at_least(limit) => value >= limit
    :above(limit) => value > limit
    :at_most(limit) => value <= limit
    :below(limit) => value < limit
  }
}

// A threshold in a form that's tested with no branch on which way it faces, since a mix of rising
// and falling timers would make that a coin toss. `direction` is 1 if a timer has to rise to meet
// it, and otherwise -1.
pub data Bar { limit: F64, direction: F64, is_inclusive: Bool }

const directions = [1.0, -1.0]

pub inline fn Bar.new(threshold: Threshold) -> Bar {
  Bar {
    limit: threshold.limit(),
    direction: directions[Int(threshold is :at_most(_) | :below(_))],
    is_inclusive: threshold is :at_least(_) | :at_most(_),
  }
}

pub inline fn Bar.is_met_by(self, value: F64) -> Bool {
  value * @direction >= @limit * @direction and (value != @limit or @is_inclusive)
}

// Whether a timer that goes from `start` to `end` heads away from the values that meet the bar.
pub inline fn Bar.is_left_behind(self, start: F64, end: F64) -> Bool {
  end * @direction < start * @direction
}

// A bar is met by the same values as its threshold, and is left behind by going the other way.
pub proof fn bar_agrees(threshold: Threshold, start: F64, end: F64) {
  spec bar = Bar.new(threshold)

  claim bar.is_met_by(start) == threshold.is_met_by(start)
  claim bar.is_met_by(end) == threshold.is_met_by(end)
  claim bar.is_left_behind(start, end)
    == if threshold is :at_least(_) | :above(_) { end < start } else { end > start }

  only_the_sign_changes(threshold.limit())
  only_the_sign_changes(start)
  only_the_sign_changes(end)
}

proof fn only_the_sign_changes(value: F64) {
  claim identical(value * 1.0, value) and identical(value * -1.0, -value)
}
