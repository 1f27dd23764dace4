import crewrest { InvalidRule, Rule, Unchecked, Violation, day_shifts, nights, offshore, work }
import ./helpers { date, days, faults, roster_of }

test "a run is named exactly, wherever it falls in the words" {
  start = each(0..130)
  rule = Rule.max_run("trip", offshore, 14)
  expect faults(rule, "d".repeat(start) + "D".repeat(14) + ".").is_empty()
  expect faults(rule, "d".repeat(start) + "DDDDDDDONNNNNNNN.") == [[days(start, start + 15)]]
}

test "a rolling count names the person, the rule and just the days that it counted" {
  roster = roster_of([("Ann", ".".repeat(80)), ("Bo", ".".repeat(61) + "nnd.N..n")])
  expect roster.check([Rule.max_days("nights", nights, 4, 8)]).violations.is_empty()
  expect roster.check([Rule.max_days("nights", nights, 3, 7)]).violations.is_empty()

  violations = roster.check([Rule.max_days("nights", nights, 3, 8)]).violations
  at_fault = [days(61, 62), days(65, 65), days(68, 68)]
  expect violations
    == [Violation { person: "Bo", rule: "nights", period: days(61, 68), days: at_fault }]
  expect "{violations[0]}"
    == `Bo breaks "nights" on 2027-05-01 to 2027-05-02, 2027-05-05, 2027-05-08`
}

test "working time adds up each day's shifts, to the minute" {
  times = [(day_shifts, 7h + 30m), (nights, 12h)]
  expect faults(Rule.max_time("hours", times, 39h, 7), ".".repeat(62) + "dOb.N").is_empty()
  expect faults(Rule.max_time("hours", times, 38h + 59m, 7), ".".repeat(62) + "dOb.N")
    == [[days(62, 62), days(64, 64), days(66, 66)]]

  expect faults(Rule.max_time("nothing counts", [], 0h, 7), "bbb").is_empty()
}

test "the longest times that are accepted add up without overflow" {
  longest = Duration.from_ms(Int.max_value())
  expect faults(Rule.max_time("r", [(work, longest), (nights, 1us)], longest, 7), "d.......n")
    == [[days(8, 8)]]
  expect Rule.max_time("r", [(work, longest)], longest, 8) fails InvalidRule { .. }
}

test "single days off don't make a break" {
  rule = Rule.min_break("two off", work, 2, 7)
  expect faults(rule, "..dddd..dddd..").is_empty()
  expect faults(rule, "..dd.dd..") == [[days(2, 3), days(5, 6)]]
}

test "a break that can no longer come in time is reported before the roster is extended" {
  rule = Rule.min_break("three off", work, 3, 10)
  expect faults(rule, ".".repeat(59) + "ddddd").is_empty()
  expect faults(rule, ".".repeat(58) + "dddddd") == [[days(58, 63)]]
}

test "rest after a run names the days that came too soon, wherever they fall in the words" {
  start = each(50..66)
  rule = Rule.rest_after("recovery", nights, run: 3, free_of: work, days: 2)
  before = ".".repeat(start)
  expect faults(rule, before + "nnd.nnnnn..d").is_empty()
  expect faults(rule, before + "nnnddd") == [[days(start + 3, start + 4)]]
  expect faults(rule, before + "nnnn.n") == [[days(start + 5, start + 5)]]
}

test "a run that begins during a rest is at fault for as long as that rest lasts" {
  rule = Rule.rest_after("recovery", nights, run: 2, free_of: work, days: 4)
  expect faults(rule, "nn.nnnnn") == [[days(3, 5)]]
}

test "a gap sees the day shift in a double after a night" {
  rule = Rule.min_gap("turnaround", nights, free_of: day_shifts, days: 1)
  expect faults(rule, "dnn.db.").is_empty()
  expect faults(rule, "nb.nd") == [[days(1, 1)], [days(4, 4)]]
}

test "windows that reach before someone's history are unchecked" {
  roster = roster_of([("Ann", ".".repeat(100)), ("Bo", "?".repeat(60) + "d")])
  rules = [Rule.max_days("week", work, 5, 7)]
  ann = Unchecked { person: "Ann", rule: "week", window_ends: days(0, 5) }
  bo = Unchecked { person: "Bo", rule: "week", window_ends: days(0, 65) }
  expect roster.check(rules).unchecked == [ann, bo]
  expect roster.check(rules, date(65)).unchecked == [Unchecked { ..bo, window_ends: days(65, 65) }]
  expect not roster.check(rules, date(65)).is_clean() and roster.check(rules, date(66)).is_clean()
  expect roster.check(rules, date(100)) fails :outside_roster(_)
}

test "a window that its known days break is a violation, as well as unchecked" {
  report = roster_of([("Ann", "??nnn")]).check([Rule.max_days("year", nights, 2, 365)])
  expect report.violations.map(violation => violation.days) == [[days(2, 4)]]
  expect report.unchecked.map(each => each.window_ends) == [days(0, 4)]
}

test "a violation that goes on to the first day checked is reported whole" {
  roster = roster_of([("Ann", "nnn.nnnnnn.")])
  rules = [Rule.max_run("run", nights, 2)]
  expect roster.check(rules, date(9)).violations.map(each => each.days) == [[days(4, 9)]]
  expect roster.check(rules, date(10)).is_clean()
}

test "numbers that make no sense are refused" {
  expect Rule.max_days("r", work, -1, 7) fails InvalidRule { rule: "r", .. }
  expect Rule.max_days("r", work, 1, each(0, Int.max_value())) fails InvalidRule { .. }
  expect Rule.max_time("r", [(work, -1h)], 1h, 7) fails InvalidRule { .. }
  expect Rule.max_time("r", [(work, 1h)], -1h, 7) fails InvalidRule { .. }
  expect Rule.rest_after("r", nights, each(0, Int.max_value()), work, 1) fails InvalidRule { .. }
  expect Rule.min_gap("r", nights, work, each(0, Int.max_value())) fails InvalidRule { .. }
  expect Rule.max_run("r", work, each(-1, Int.max_value())) fails InvalidRule { .. }
  expect Rule.min_break("r", work, each(0, 8), 7) fails InvalidRule { .. }
}
