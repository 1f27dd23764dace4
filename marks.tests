import ./plain_rows { count_in, expect_marks, is_marked, random_rows }

test "the day after a mark is carried across words, and never across lanes" {
  rows = random_rows(1)
  var runs = RunDetector.new()
  expect_marks(
    rows.map(word => runs.days_after(word, 1)),
    (lane, day) => is_marked(rows, lane, day - 1),
  )
}

test "the detectors agree with counting each window" {
  window = each(1, 2, 3, 7, 14, 63, 64, 65, 100, 128, 129, 256, 257, 1000)
  rows = random_rows(window)
  var runs = RunDetector.new(), after = RunDetector.new(), marks = MarkDetector.new()
  expect_marks(
    rows.map(word => runs.all_in(word, window)),
    (lane, day) => count_in(rows, lane, day, window) == window,
  )
  expect_marks(
    rows.map(word => after.days_after(word, window)),
    (lane, day) => count_in(rows, lane, day - 1, window) == window,
  )
  expect_marks(
    rows.map(word => marks.any_in(word, window)),
    (lane, day) => count_in(rows, lane, day, window) > 0,
  )
}

test "a run that's longer than another row's is followed across words" {
  (rows, others) = (random_rows(1), random_rows(2))
  var runs = RunDetector.new(), other_runs = RunDetector.new()
  longer = List.filled_by(rows.size, at => {
    marks = runs.outruns(rows[at], other_runs, others[at])
    _ = runs.all_in(rows[at], 1)
    _ = other_runs.all_in(others[at], 1)
    marks
  })

  expect_marks(longer, (lane, day) => {
    var earlier = day - 1
    while is_marked(rows, lane, earlier) and is_marked(others, lane, earlier) { earlier -= 1 }
    is_marked(rows, lane, earlier)
  })
}

test "just the known days of a set's duties are selected, even for rest" {
  bits = each(0..256)
  set = DutySet.matching(duty => (bits >> Int(duty)) & 1 == 1)

  // Each of the eight duties is on its own day, and the days after them aren't known.
  duties = Duties {
    day: Marks.of(_ => 0b1010_1010),
    night: Marks.of(_ => 0b1100_1100),
    offshore: Marks.of(_ => 0b1111_0000),
    known: Marks.of(_ => 0xff),
  }

  expect duties.select(Selector.of(set)).words[3] == u64(bits)
  expect duties.word(3).select(Selector.of(set)) & 0xff == u64(bits)
}
