// Conditions on how far a number has moved from its approved value.

import json { Json }
import ./design { Change, Number }

pub type Limit = Number where it >= 0

pub type Unit = percent | absolute
pub type Direction = up | down

// `over` leaves its limit out and `up_to` takes it in, so rows that share a limit neither overlap
// nor leave a gap.
pub data SizeRange {
  unit: Unit,
  over: Limit = 0,
  up_to: Limit? = none,
  direction: Direction? = none,
} where up_to is none or (up_to is some(top) and over < top), "must have `over` below `up_to`"

pub SizeRange is Json

pub type Fit = inside | outside | unmeasurable

const millionths = 1_000_000

// Percentages are of the approved value. Any move away from 0 is over every percentage.
fn Unit.exceeds(self, before: Number, after: Number, limit: Limit) -> Bool {
  claim never panics
  claim result == is_over(self, before, after, limit)

  distance = (i128(after.units) - i128(before.units)).abs()
  match self {
    :absolute => distance > i128(limit.units)
    :percent => distance * 100 * millionths > i128(limit.units) * i128(before.units).abs()
  }
}

// The same in unbounded arithmetic. A Number's units are millionths.
spec fn is_over(unit: Unit, before: Number, after: Number, limit: Limit) -> Bool {
  distance = max(after.units - before.units, before.units - after.units)
  if unit == :absolute { return distance > limit.units }
  distance * 100_000_000 > limit.units * max(before.units, -before.units)
}

pub fn SizeRange.fit(self, change: Change) -> Fit {
  claim if change.before is some(:number(from)) and change.after is some(:number(to)) {
    result
      == if is_over(@unit, from, to, @over)
          and not (@up_to is some(top) and is_over(@unit, from, to, top))
          and (if @direction == :up { to > from })
          and (if @direction == :down { to < from }) {
            Fit.inside
          } else {
            Fit.outside
          }
  } else {
    result == :unmeasurable
  }

  some(:number(before)) = change.before else return :unmeasurable
  some(:number(after)) = change.after else return :unmeasurable

  moved: Direction = if after > before { :up } else { :down }
  if @direction is some(direction) and direction != moved { return :outside }
  if @up_to is some(limit) and @unit.exceeds(before, after, limit) { return :outside }
  if @unit.exceeds(before, after, @over) { :inside } else { :outside }
}
