import ./plain_rows { count_in, expect_marks, is_marked, random_sheet }

test "a shift of any length carries days across words, and never across lanes" {
  rows = random_sheet(1)
  for days in 0..=260 {
    expect_marks(rows.later(days), (lane, day) => is_marked(rows, lane, day - days))
  }
}

test "the run detectors agree with counting each window" {
  window = each(1, 2, 3, 7, 14, 63, 64, 65, 100, 128, 129, 256, 257, 1000)
  rows = random_sheet(window)
  expect_marks(rows.all_in(window), (lane, day) => count_in(rows, lane, day, window) == window)
  expect_marks(rows.any_in(window), (lane, day) => count_in(rows, lane, day, window) > 0)
}
