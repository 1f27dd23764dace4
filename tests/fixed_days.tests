import crewrest { Roster, Swap }
import time { Date }
import ./helpers { date, days, expect_swap, roster_of, swap_of }

test "a swap may not change a fixed day, but can be made anyway" {
  var roster = roster_of([("Ann", "dd.d"), ("Bo", "....")])
  roster.fix("Bo", days(1, 2))
  roster.fix_before(date(1))
  expect roster.check([]).is_clean()
  expect_swap(roster, swap_of("Ann", "Bo", 2, 3), :legal, [])
  expect_swap(roster, swap_of("Ann", "Bo", 0, 1), :breaks_a_rule, [
    "Ann's duty is fixed on 2027-03-01",
    "Bo's duty is fixed on 2027-03-01 to 2027-03-02",
  ])

  roster.release("Bo", days(0, 1))
  expect_swap(roster, swap_of("Ann", "Bo", 1, 1), :legal, [])
  expect_swap(roster, swap_of("Ann", "Bo", 0, 0), :breaks_a_rule, [
    "Ann's duty is fixed on 2027-03-01",
    "Bo's duty is fixed on 2027-03-01",
  ])

  roster.apply(swap_of("Ann", "Bo", 0, 0))
  expect ["Ann", "Bo"].map(name => roster.pattern(name, roster.span)) == [".d.d", "d..."]
}

test "fixed days can still be written" {
  var roster = roster_of([("Ann", "....")])
  roster.fix("Ann", days(2, 3))
  roster.fix_before(date(2))
  roster.write("Ann", date(0), "dddd")
  roster.assign("Ann", days(1, 2), :night)
  expect roster.pattern("Ann", roster.span) == "dnnd"
}

test "everyone's date moves either way, covers newcomers, and leaves people's own days fixed" {
  var roster = roster_of([("Ann", "dddd")])
  roster.fix("Ann", days(2, 2))
  roster.fix_before(Date { year: 9999, month: 12, day: 31 })
  roster.add("Bo")
  all = swap_of("Bo", "Ann", 0, 3)
  expect_swap(roster, all, :breaks_a_rule, [
    "Bo's duty is fixed on 2027-03-01 to 2027-03-04",
    "Ann's duty is fixed on 2027-03-01 to 2027-03-04",
  ])

  roster.fix_before(each(date(0), Date { year: 0, month: 1, day: 1 }))
  expect_swap(roster, all, :breaks_a_rule, ["Ann's duty is fixed on 2027-03-03"])
}

test "fixing ignores dates outside the roster, and refuses an unknown person" {
  var roster = roster_of([("Ann", "dddd"), ("Bo", "....")])
  roster.fix("Ann", days(3, 30))
  roster.fix("Bo", days(4, 30))
  roster.release("Ann", days(8, 8))
  expect roster.fix("Zed", days(0, 3)) fails :unknown_person("Zed")
  expect roster.release("Zed", days(8, 8)) fails :unknown_person("Zed")
  expect_swap(roster, swap_of("Ann", "Bo", 0, 3), :breaks_a_rule, [
    "Ann's duty is fixed on 2027-03-04",
  ])
}

// Ann has a course on days 4 to 6.
fn before_a_course(ann: Str, bo: Str) -> Roster {
  var roster = roster_of([("Ann", ann), ("Bo", bo)])
  roster.fix("Ann", days(4, 6))
  roster
}

test "a swap may not put a journey on a fixed day, whether or not flights are set" {
  var roster = before_a_course(".......", ".NNN...")
  if each(true, false) { roster.set_flights([date(0), date(1), date(4)]) }
  swap = swap_of("Ann", "Bo", 1, 3)
  expect_swap(roster, swap, :breaks_a_rule, ["Ann's duty is fixed on 2027-03-05"])
  expect roster.find_swaps([], "Bo", swap.days).refused == 1
  expect roster.approve_swaps([], [swap])[0].outcome is :refused(_)

  roster.release("Ann", days(4, 4))
  expect_swap(roster, swap, :legal, [])
}

test "a journey on a fixed day may be kept or removed, but not added in either direction" {
  swap = swap_of("Ann", "Bo", 1, 3)
  for (ann, bo) in [(".......", ".nnn..."), (".DDD...", ".NNN..."), (".DDD...", ".......")] {
    expect_swap(before_a_course(ann, bo), swap, :legal, [])
  }

  expect_swap(before_a_course(".DDDDDD", "......."), swap, :breaks_a_rule, [
    "Ann's duty is fixed on 2027-03-05",
  ])
}

test "a fixed day with a new journey is reported once, with the others that change" {
  expect_swap(before_a_course(".......", "....NN."), swap_of("Ann", "Bo", 4, 5), :breaks_a_rule, [
    "Ann's duty is fixed on 2027-03-05 to 2027-03-07",
  ])
}

test "a journey on a fixed day is seen in the next word, and after either span" {
  last = each(62..=64)
  var roster = roster_of([("Ann", ".".repeat(130)), ("Bo", ".".repeat(last) + "N")])
  roster.fix("Ann", days(last + 1, 129))
  (away, other) = each((days(last, last), days(9, 9)), (days(9, 9), days(last, last)))
  swap = Swap { person: "Bo", partner: "Ann", days: away, in_return: other }
  expect_swap(roster, swap, :breaks_a_rule, ["Ann's duty is fixed on {days(last + 1, last + 1)}"])
}
