// Builds sheets for tests, and reads them back a day at a time.
import random
import ./sheet { Sheet }

pub const lanes = 5
pub const row_days = 256

// Each lane has another density, from almost empty to almost full, so that long runs and long gaps
// both occur.
pub fn random_sheet(seed: Int) -> Sheet {
  var rng = random.new(seed), words = List.filled(lanes * row_days / 64, u64(0))
  for lane, density in [0.01, 0.1, 0.5, 0.9, 0.99] {
    for day in 0..row_days {
      if rng.chance(density) { words[day / 64 * lanes + lane] |= u64(1) << (day % 64) }
    }
  }

  Sheet { lanes, words }
}

pub fn is_marked(rows: Sheet, lane: Int, day: Int) -> Bool {
  day >= 0 and (rows.words[day / 64 * lanes + lane] >> (day % 64)) & 1 == 1
}

pub fn expect_marks(rows: Sheet, should_be_marked: fn(Int, Int) -> Bool) {
  for lane in 0..lanes {
    for day in 0..row_days {
      expect is_marked(rows, lane, day) == should_be_marked(lane, day)
    }
  }
}

// Counts the marks in the window that ends on the day.
pub fn count_in(rows: Sheet, lane: Int, day: Int, window: Int) -> Int {
  var count = 0
  for each in max(day - window + 1, 0)..=day { count += Int(is_marked(rows, lane, each)) }
  count
}
