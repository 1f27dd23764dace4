import crewrest { Duty, Problem, Roster, Span, day_shifts, nights, offshore, work }
import time { Date }
import ./helpers { date, days, roster_of }

test "a pattern reads back as it was written, wherever it falls in the words" {
  first = each(0, 57, 63, 64, 125)
  var roster = Roster.new(days(0, 140))
  roster.add("Ann")
  roster.write("Ann", date(first), "dnbODNB.d")
  expect roster.pattern("Ann", roster.span)
    == ".".repeat(first) + "dnbODNB.d" + ".".repeat(132 - first)
  expect roster.duty_on("Ann", date(first + 5)) == :offshore_night
}

test "assigning duties agrees with a plain list" (changes: List<(u8, u8, Duty)>) {
  var roster = Roster.new(days(0, 255)), plain = List.filled(256, Duty.rest)
  roster.add("Ann")
  for (a, b, duty) in changes {
    roster.assign("Ann", days(min(a, b), max(a, b)), duty)
    for day in Int(min(a, b))..=Int(max(a, b)) { plain[day] = duty }
  }

  expect roster.pattern("Ann", roster.span).char_list() == plain.map(duty => duty.symbol)
}

test "a head count leaves out people whose day is unknown" {
  roster = roster_of([("Ann", "dN"), ("Bo", "bO"), ("Cy", "?.")])
  expect roster.names() == ["Ann", "Bo", "Cy"]
  expect [day_shifts, nights, offshore].map(set => roster.head_count(date(0), set)) == [2, 1, 0]
  expect [day_shifts, nights, offshore].map(set => roster.head_count(date(1), set)) == [0, 1, 2]
  expect [0, 1].map(day => roster.head_count(date(day), work.complement())) == [0, 1]
}

test "a change that's refused says why, and leaves the roster as it was" {
  var roster = roster_of([("Ann", "??ddd")])
  expect roster.add("Ann") fails :duplicate_person("Ann")
  expect roster.add("Bo", date(5)) fails :outside_roster(days(5, 5))
  expect roster.assign("Bo", days(2, 2), :night) fails :unknown_person("Bo")
  expect roster.assign("Ann", days(1, 3), :night) fails :before_history("Ann", days(1, 3))
  expect roster.assign("Ann", days(-1, 3), :night) fails :outside_roster(days(-1, 3))
  expect roster.write("Ann", date(2), "nnnn") fails :outside_roster(days(2, 5))
  expect roster.write("Ann", date(2), "nnø") fails :unknown_symbol('ø')
  expect roster.duty_on("Ann", date(1)) fails :before_history("Ann", days(1, 1))
  expect roster.names() == ["Ann"] and roster.pattern("Ann", days(2, 4)) == "ddd"
}

test "a pattern can't run off the end of the calendar" {
  last = Date { year: 9999, month: 12, day: 31 }
  var roster = Roster.new(Span.day(last))
  roster.add("Ann")
  expect roster.write("Ann", last, "dd") fails :outside_roster(_)
}

test "a span includes both of its ends" {
  expect Span.between(date(3), date(2)) is none
  expect Span.between(date(2), date(3)) == days(2, 3)
  expect days(2, 3).size() == 2 and days(2, 3).has(date(3)) and not days(2, 3).has(date(4))
  expect "{days(2, 3)}, {days(2, 2)}" == "2027-03-03 to 2027-03-04, 2027-03-03"
}

test "a problem reads as a sentence" {
  expect "{Problem.unknown_person("Cy")}" == "Cy isn't on the roster"
  expect "{Problem.before_history("Bo", days(0, 0))}"
    == "the known history of Bo doesn't cover 2027-03-01"
}

test "every date is its own day, through leap years and centuries" {
  first = Date { year: each(0, 1899, 1999, 9996), month: 3, day: 17 }
  dates = first.through(Date { year: first.year + 3, month: 2, day: 9 })
  var roster = Roster.new(Span { first, last: dates[dates.size - 1] })
  roster.add("Ann")
  roster.write("Ann", first, "dnbODNB".repeat(dates.size)[..dates.size])
  for at, day in dates { expect roster.duty_on("Ann", day) == Duty.all[1 + at % 7] }

  for outside in [
    first.plus_days(-1),
    first.plus_days(dates.size),
    first.plus_days(-400),
    first.plus_days(2000),
  ] {
    if outside is some(day) { expect roster.duty_on("Ann", day) fails :outside_roster(_) }
  }
}

test "writing patterns agrees with a plain list" (changes: List<(u8, List<Duty>, u8)>) {
  var roster = Roster.new(days(0, 511)), plain = List.filled(512, Duty.rest.symbol)
  roster.add("Ann")
  for (first, duties, size) in changes {
    if duties.is_empty() { continue }
    symbols = List.filled_by(size, at => duties[at % duties.size].symbol)
    roster.write("Ann", date(first), Text.from_chars(symbols))
    for at, symbol in symbols { plain[Int(first) + at] = symbol }
  }

  expect roster.pattern("Ann", roster.span).char_list() == plain
}

test "the first unknown symbol is named, wherever it falls in the words" {
  var roster = roster_of([("Ann", "...")])
  before = "d".repeat(each(0, 62, 63, 64, 130))
  symbol = each('x', 'ø', '⚓')
  expect roster.write("Ann", date(0), "{before}{symbol}n?") fails :unknown_symbol(symbol)
}
