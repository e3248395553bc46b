// Adding up slot records, and working out their yield.
import ./slots { Outcome }

pub type BasisPoints = Int where 0 <= it <= 10_000

pub data Totals { loaded: Int = 0, good: Int = 0, scrap: Int = 0, rework: Int = 0 }
  where good >= 0 and scrap >= 0 and rework >= 0 and i128(good) + scrap + rework <= loaded

pub fn Totals.plus(self, outcome: Outcome) -> Totals {
  Totals {
    loaded: @loaded + outcome.loaded,
    good: @good + outcome.good,
    scrap: @scrap + outcome.scrap,
    rework: @rework + outcome.rework,
  }
}

// Returns none if nothing was loaded.
pub fn Totals.yield_bp(self) -> BasisPoints? {
  claim never panics
  claim (result is none) == (@loaded == 0)
  claim if result is some(points) {
    points * @loaded <= @good * 10_000 < (points + 1) * @loaded and points <= 10_000
  }

  // A lot looks perfect only if it is.
  claim if result == 10_000 { @good == @loaded and @scrap == 0 and @rework == 0 }

  if @loaded == 0 { return none }
  10_000.mul_div(@good, @loaded, :floor) else never
}

test "a yield is rounded down, even for the largest totals" {
  expect Totals { loaded: 3, good: 2 }.yield_bp() == 6666
  expect Totals { loaded: 7, good: 7 }.yield_bp() == 10_000
  expect Totals { loaded: 10_001, good: 1, rework: 10_000 }.yield_bp() == 0
  expect Totals { loaded: Int.max_value(), good: Int.max_value() - 1 }.yield_bp() == 9999
  expect Totals {}.yield_bp() is none
}
