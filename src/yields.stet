// Adding up slot records, and working out their yields.
import ./slots { Outcome }

pub type BasisPoints = Int where 0 <= it <= 10_000

// The first four cover every record. `started` and `first_pass_good` leave out the rebakes.
pub data Totals {
  loaded: Int = 0,
  good: Int = 0,
  scrap: Int = 0,
  rework: Int = 0,
  started: Int = 0,
  first_pass_good: Int = 0,
}
  where good >= 0 and scrap >= 0 and rework >= 0 and i128(good) + scrap + rework <= loaded,
    0 <= first_pass_good <= started <= loaded and first_pass_good <= good

pub fn Totals.plus(self, outcome: Outcome) -> Totals {
  Totals {
    loaded: @loaded + outcome.loaded,
    good: @good + outcome.good,
    scrap: @scrap + outcome.scrap,
    rework: @rework + outcome.rework,
    started: @started + if outcome.rebake { 0 } else { outcome.loaded },
    first_pass_good: @first_pass_good + if outcome.rebake { 0 } else { outcome.good },
  }
}

pub fn Totals.rebaked(self) -> Int { @loaded - @started }

// The rework that hasn't been baked again.
pub fn Totals.waiting(self) -> Int { max(@rework - @rebaked(), 0) }

// The rebaked parts that no record sent to rework.
pub fn Totals.unmatched(self) -> Int { max(@rebaked() - @rework, 0) }

// Returns none if nothing was loaded.
pub fn Totals.yield_bp(self) -> BasisPoints? {
  claim never panics
  claim (result is none) == (@loaded == 0)
  claim if result is some(points) {
    points * @loaded <= @good * 10_000 < (points + 1) * @loaded and points <= 10_000
  }

  // A lot looks perfect only if it is.
  claim if result == 10_000 { @good == @loaded and @scrap == 0 and @rework == 0 }

  share(@good, @loaded)
}

// Returns none if nothing was started.
pub fn Totals.first_pass_bp(self) -> BasisPoints? {
  claim never panics

  share(@first_pass_good, @started)
}

// Returns none if nothing was started, or if the records don't add up.
pub fn Totals.final_bp(self) -> BasisPoints? {
  claim never panics
  claim if result is some(final) { @first_pass_bp() is some(first_pass) and first_pass <= final }

  if @unmatched() > 0 { return none }
  share(@good, @started)
}

fn share(parts: Int, whole: Int) -> BasisPoints? {
  require 0 <= parts <= whole
  claim if whole == 0 {
    result is none
  } else {
    result is some(points) and points == parts * 10_000 / whole
  }

  if whole == 0 { return none }
  10_000.mul_div(parts, whole, :floor) else never
}

test "a yield is rounded down, even for the largest totals" {
  expect Totals { loaded: 3, good: 2 }.yield_bp() == 6666
  expect Totals { loaded: 7, good: 7 }.yield_bp() == 10_000
  expect Totals { loaded: 10_001, good: 1, rework: 10_000 }.yield_bp() == 0
  expect Totals { loaded: Int.max_value(), good: Int.max_value() - 1 }.yield_bp() == 9999
  expect Totals {}.yield_bp() is none
}

test "so are the first-pass and final yields" {
  most = Int.max_value()
  totals = Totals { loaded: most, good: most - 2, rework: 1, started: most - 1, first_pass_good: 1 }
  expect totals.first_pass_bp() == 0 and totals.final_bp() == 9999
}
