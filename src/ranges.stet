// The ranges that durations are counted in.
import time

pub type Elapsed = Duration where it >= 0s, "can't be negative"

// In microseconds. A range includes its upper end, and a missing end is open.
pub data Range { above: Int?, up_to: Int? }

// `bounds` are the points, in microseconds, where one range ends and the next begins.
pub data Ranges { bounds: List<Int> } where bounds.is_sorted()

pub const default_bounds: List<Elapsed> = [
  10ms,
  25ms,
  50ms,
  100ms,
  250ms,
  500ms,
  1s,
  2.5s,
  5s,
  10s,
  30s,
]

pub fn Ranges.new(bounds: [Elapsed]) -> Ranges {
  claim every point: Int {
    result.bounds.has(point) == any bound in bounds { bound.micros() == point }
  }

  var micros = bounds.map(bound => bound.micros()).sorted()
  micros.dedup()
  Ranges { bounds: micros }
}

pub spec fn Range.holds(self, micros: Int) -> Bool {
  (if @above is some(low) { low < micros }) and (if @up_to is some(high) { micros <= high })
}

// A store's ranges each run from one bound to the next.
pub spec fn Ranges.has(self, range: Range) -> Bool {
  (if range.above is some(low) { @bounds.has(low) })
    and (if range.up_to is some(high) { @bounds.has(high) })
    and every bound in @bounds { not range.holds(bound) or range.up_to == bound }
}

pub fn Ranges.range_of(self, elapsed: Duration) -> Range {
  // It's one of the store's ranges, and the only one that the duration lies in.
  claim every range: Range {
    (@has(range) and range.holds(elapsed.micros())) == (range == result)
  }

  Range {
    above: @bounds.last_where(bound => bound < elapsed.micros()),
    up_to: @bounds.first_where(bound => bound >= elapsed.micros()),
  }
}

pub fn Range.describe(self) -> Text {
  match (@above, @up_to) {
    (some(low), some(high)) => "{duration_text(low)} to {duration_text(high)}"
    (some(low), none) => "over {duration_text(low)}"
    (none, some(high)) => "up to {duration_text(high)}"
    (none, none) => "any"
  }
}

fn duration_text(micros: Int) -> Text { time.format_duration(micros * 1us) }
