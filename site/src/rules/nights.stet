// A night that's been graded against the curve, and what it takes for one to confirm another.
import time { Date }
import ./magnitude { Hundredths }
import ./ut { UtTime }

// Two bright nights that are further apart than this may be two separate flukes.
pub const max_days_apart = 10

// Estimates that are nearer in time than this are of one night, whatever dates a clock gave them.
const least_minutes_apart = 12 * 60

// An unusual night has the `bar` that its excess had to reach. One that's `fading` is on the tail
// of an outburst, and still halfway to being unusual.
pub type Grade = ordinary | unusual(bar: Hundredths) | fading

// A good estimate. `excess` is how much brighter than the curve it was.
pub data Estimate { excess: Hundredths, ut: UtTime? = none }

// All that was seen on one date.
pub data Night {
  date: Date,
  excess: Hundredths,
  // It isn't if it only had haze, or an instrument whose offset isn't known.
  is_good: Bool,
  estimates: List<Estimate>,
  grade: Grade,
}

pub fn Night.day(self) -> Int { @date.day_number() }

// Only a good night can show that the comet was back to normal.
pub fn Night.is_quiet(self) -> Bool { @is_good and @grade is :ordinary }

pub fn Night.is_unusual(self) -> Bool { @grade is :unusual(_) }

pub fn Night.pairs_with(self, later: Night) -> Bool {
  @is_unusual() and later.is_unusual() and @is_confirmed_by(later)
}

pub fn Night.is_confirmed_by(self, later: Night) -> Bool {
  @is_good
    and later.is_good
    and 0 < later.day() - @day() <= max_days_apart
    and @has_bright_estimate_apart_from(later)
}

// Whether each night has an estimate that's unusual in itself, and those two aren't of one night by
// their times. So an ordinary estimate can't lend its time to a bright one.
pub fn Night.has_bright_estimate_apart_from(self, other: Night) -> Bool {
  @estimates.any(a => {
    @is_bright(a) and other.estimates.any(b => other.is_bright(b) and a.is_timed_apart_from(b))
  })
}

fn Night.is_bright(self, estimate: Estimate) -> Bool {
  @grade is :unusual(bar) and estimate.excess >= bar
}

// An estimate with no time goes by its date alone.
pub fn Estimate.is_timed_apart_from(self, other: Estimate) -> Bool {
  @ut is not some(a) or other.ut is not some(b) or a.minutes_from(b) >= least_minutes_apart
}
