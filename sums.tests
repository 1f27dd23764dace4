import ./marks { lanes, sides_of }
import ./plain_rows { expect_marks, is_marked, random_rows, row_days, row_words, word_from }

// A number for each day, as rows of its digits.
data Daily { digits: List<List<Marks>> }

fn Daily.random(seed: Int, places: Int) -> Daily {
  Daily { digits: List.filled_by(places, place => random_rows(seed + place)) }
}

fn Daily.at(self, lane: Int, day: Int) -> Int {
  var number = 0
  for place, digit in @digits { number += Int(is_marked(digit, lane, day)) << place }
  number
}

// Returns each lane's totals, by adding a day and dropping a day.
fn Daily.plain_totals(self, window: Int) -> List<List<Int>> {
  List.filled_by(lanes, lane => {
    var total = 0
    List.filled_by(row_days, day => {
      total += @at(lane, day) - @at(lane, day - window)
      total
    })
  })
}

fn Daily.rolled<T: Owned>(self, window: Int, look: fn(RollingSums) -> T) -> List<T> {
  var sums = RollingSums.new()
  List.filled_by(row_words, at => {
    sums.advance(@digits.size, ((1 << @digits.size) - 1) * min(window, 64), place => {
      (@digits[place][at], word_from(@digits[place], 64 * at - window))
    })

    look(sums)
  })
}

fn RollingSums.total(self, lane: Int, bit: Int) -> Int {
  var change = -(Int(is_marked([@digits[@size - 1]], lane, bit)) << (@size - 1))
  for place in 0..@size - 1 {
    change += Int(is_marked([@digits[place]], lane, bit)) << place
  }

  @start[lane] + change
}

test "a rolling sum agrees with adding a day and dropping a day" {
  window = each(1, 2, 3, 7, 8, 28, 63, 64, 65, 119, 128, 255, 256, 365)
  daily = Daily.random(window, each(1, 3))
  words = daily.rolled(window, sums => sums)
  for lane, totals in daily.plain_totals(window) {
    for day, total in totals { expect words[day / 64].total(lane, day % 64) == total }
  }
}

test "a sum has just the digits that its largest change needs, and a sign" {
  daily = Daily.random(0, 1)
  expect [7, 8, 119].map(window => daily.rolled(window, sums => sums.size)[0]) == [4, 5, 8]
}

test "a total is over a limit only when it's more" {
  (window, limit) = (each(2, 100), each(0..=17))
  daily = Daily.random(limit, 3)
  totals = daily.plain_totals(window)
  limits = counts_of(lane => if lane < 5 { limit } else { limit * lane * window / 32 })
  expect_marks(
    daily.rolled(window, sums => sums.over(limits)),
    (lane, day) => totals[lane][day] > limits[lane],
  )
}

test "sums within a word agree with adding a day and dropping a day" {
  (window, places) = (each(1, 2, 3, 7, 8, 21, 28, 31), each(1, 3))
  sides = [Daily.random(window, places), Daily.random(100 + window, places)]
  totals = sides.map(daily => daily.plain_totals(window))
  heaviest = (1 << places) - 1
  var sums = WindowSums.new()
  sums.fill(places, window, heaviest, place => {
    sides_of(sides[0].digits[place][0], sides[1].digits[place][0])
  })

  for limit in [0, 1, window / 2, window * heaviest / 2, window * heaviest - 1, 1000] {
    for lane, word in sums.over(limit).words {
      for day in 0..64 {
        expect ((word >> day) & 1 == 1) == (totals[lane / lanes][lane % lanes][day] > limit)
      }
    }
  }
}

test "the highest total in a word is found, whether it rises or falls" {
  window = each(2, 28, 100)
  daily = Daily.random(window, each(1, 3))
  highest = daily.rolled(window, sums => sums.highest())
  for lane, totals in daily.plain_totals(window) {
    for at in 0..row_words {
      expect highest[at][lane] == totals[64 * at..64 * at + 64].max()
    }
  }
}
