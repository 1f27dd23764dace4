import ./plain_rows { expect_marks, is_marked, lanes, random_sheet, row_days }

fn number_at(sums: Sums, lane: Int, day: Int) -> Int {
  var number = 0
  for place, digit in sums.digits { number += Int(is_marked(digit, lane, day)) << place }
  number
}

fn random_sums(seed: Int, digits: Int) -> Sums {
  Sums { digits: List.filled_by(digits, place => random_sheet(seed + place)) }
}

test "a rolling sum agrees with adding a day and dropping a day" {
  window = each(1, 2, 3, 7, 8, 28, 63, 64, 65, 119, 128, 255, 256, 365)
  digits = each(1, 3)
  daily = random_sums(window, digits)
  totals = daily.rolling(window, (1 << digits) - 1)
  for lane in 0..lanes {
    var total = 0
    for day in 0..row_days {
      total += number_at(daily, lane, day) - number_at(daily, lane, day - window)
      expect number_at(totals, lane, day) == total
    }
  }
}

test "a total has just the digits that its largest value needs" {
  daily = random_sums(0, 1)
  expect [7, 8, 119].map(window => daily.rolling(window, 1).digits.size) == [3, 4, 7]
}

test "a number is over a limit only when it's more" {
  limit = each(0..=17)
  sums = random_sums(limit, 4)
  expect_marks(sums.over(limit), (lane, day) => number_at(sums, lane, day) > limit)
}

test "two numbers are compared from their highest digits" {
  ours = random_sums(10, 3)
  theirs = random_sums(20, 3)
  expect_marks(
    ours.above(theirs),
    (lane, day) => number_at(ours, lane, day) > number_at(theirs, lane, day),
  )
}
