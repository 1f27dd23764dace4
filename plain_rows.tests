// Builds rows for tests, and reads them back a day at a time.
import random
import ./marks { Marks, lanes }

pub const row_words = 4
pub const row_days = 64 * row_words

// The lanes' densities go from almost empty to almost full, so that long runs and long gaps both
// occur.
pub fn random_rows(seed: Int) -> List<Marks> {
  var rng = random.new(seed), rows = List.filled(row_words, Marks {})
  for lane in 0..lanes {
    density = [0.01, 0.1, 0.5, 0.9, 0.99][lane % 5]
    for day in 0..row_days {
      if rng.chance(density) { rows[day / 64].words[lane] |= u64(1) << (day % 64) }
    }
  }

  rows
}

pub fn is_marked(rows: [Marks], lane: Int, day: Int) -> Bool {
  day >= 0 and (rows[day / 64].words[lane] >> (day % 64)) & 1 == 1
}

pub fn expect_marks(rows: [Marks], should_be_marked: fn(Int, Int) -> Bool) {
  for lane in 0..lanes {
    for day in 0..row_days {
      expect is_marked(rows, lane, day) == should_be_marked(lane, day)
    }
  }
}

// Counts the marks in the window that ends on the day.
pub fn count_in(rows: [Marks], lane: Int, day: Int, window: Int) -> Int {
  var count = 0
  for each in max(day - window + 1, 0)..=day { count += Int(is_marked(rows, lane, each)) }
  count
}

// Returns the 64 days from any day on.
pub fn word_from(rows: [Marks], first: Int) -> Marks {
  var marks = Marks {}
  for lane in 0..lanes {
    for bit in 0..64 {
      if is_marked(rows, lane, first + bit) { marks.words[lane] |= u64(1) << bit }
    }
  }

  marks
}
