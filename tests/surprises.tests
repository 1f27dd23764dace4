// Answers that could look like faults, or be changed by accident.
import crewrest { Rule, Shortfall, day_shifts, nights, offshore, work }
import ./helpers { date, days, expect_swap, faults, roster_of, swap_of }

test "a report lists what's wrong and then what's unchecked, a kind at a time" {
  var roster = roster_of([("Ann", "NNN."), ("Bo", "...."), ("Eve", "?...")])
  for name in ["Ann", "Eve"] { roster.give_skill(name, "medic", roster.span) }
  roster.add_need("cover", "medic", nights, minimum: 1)
  roster.set_flights([date(1)])
  roster.fix("Bo", days(1, 1))
  lines = [
    `Bo breaks "run" on 2027-03-01 to 2027-03-03`,
    `"cover" is short on 2027-03-02 to 2027-03-03, with 0`,
    "Bo has no flight back on 2027-03-04",
    "Bo's duty is fixed on 2027-03-02",
    `Bo is unchecked for "run" in windows that end on 2027-03-01 to 2027-03-02`,
    `"cover" is unchecked on 2027-03-01`,
    "Ann is unchecked for a journey on 2027-03-01, which has no flight",
    "Bo is unchecked for a journey on 2027-03-01, which has no flight",
  ]
  rules = [Rule.max_run("run", nights, limit: 2)]
  expect_swap(roster, swap_of("Ann", "Bo", 0, 2), :breaks_a_rule, lines, rules)
}

test "a swap is unchecked however far the person is from the limit" {
  roster = roster_of([("Ann", ".".repeat(28)), ("Bo", ".".repeat(26) + "nn")])
  rules = [Rule.max_days("nights", nights, limit: 10, window: 28)]
  doubt = `Ann is unchecked for "nights" in windows that end on 2027-03-27`
  expect_swap(roster, swap_of("Ann", "Bo", 26, 26), :unchecked, [doubt], rules)
  expect_swap(roster, swap_of("Ann", "Bo", 27, 27), :legal, [], rules)
}

test "filling in a short rest is legal, unless another rule stops it" {
  roster = roster_of([("Ann", "....DDD.D...."), ("Bo", ".......D.....")])
  leave = Rule.rest_after("leave", offshore, run: 3, free_of: work, days: 2)
  expect roster.check([leave]).violations.map(each => "{each}")
    == [`Ann breaks "leave" on 2027-03-09`]

  swap = swap_of("Ann", "Bo", 7, 7)
  expect_swap(roster, swap, :legal, [], [leave])

  rules = [leave, Rule.max_run("trip", offshore, limit: 4)]
  too_long = `Ann breaks "trip" on 2027-03-05 to 2027-03-09`
  expect_swap(roster, swap, :breaks_a_rule, [too_long], rules)
}

test "a swap that moves a night into a broken window is refused, though it leaves fewer nights" {
  roster = roster_of([("Ann", ".......nn.nn......"), ("Bo", ".........n........")])
  rules = [Rule.max_days("nights", nights, limit: 2, window: 7)]
  reason = `Ann breaks "nights" on 2027-03-08, 2027-03-10, 2027-03-12`
  expect_swap(roster, swap_of("Ann", "Bo", 8, 10), :breaks_a_rule, [reason], rules)
}

test "a need with a misspelled skill stops no swap, and shows only as a shortfall" {
  var roster = roster_of([("Ann", "NN"), ("Bo", "..")])
  roster.give_skill("Ann", "medic", roster.span)
  roster.add_need("cover", "Medic", nights, minimum: 1)
  shortfalls = [Shortfall { need: "cover", days: days(0, 1), count: 0 }]
  expect roster.check([]).shortfalls == shortfalls
  expect roster.approve_swaps([], [swap_of("Ann", "Bo", 0, 1)])[0].outcome is :made
  expect roster.check([]).shortfalls == shortfalls
}

test "violations that share a day aren't merged" {
  expect faults(Rule.max_days("one", day_shifts, limit: 1, window: 3), "d.d.d...")
    == [[days(0, 0), days(2, 2)], [days(2, 2), days(4, 4)]]
}

test "a union of shifts counts a double once, and a day offshore with no shift not at all" {
  rule = Rule.max_days("shifts", day_shifts.union(nights), limit: 2, window: 4)
  expect faults(rule, "dnOb") == [[days(0, 1), days(3, 3)]]
}

fn refusal<T, E: Shown>(call: fn() -> T fails E) -> Text {
  _ = call() catch e { return "{e}" }
  "it wasn't refused"
}

test "each refusal prints its reason" {
  var roster = roster_of([("Ann", "....")])
  expect refusal(() => roster.add("Ann")) == "Ann is already on the roster"
  expect refusal(() => roster.write("Ann", date(3), "dd"))
    == "the roster doesn't cover 2027-03-04 to 2027-03-05"
  expect refusal(() => roster.write("Ann", date(0), "dx")) == "'x' isn't the symbol of a duty"
  expect refusal(() => roster.check_swap([], swap_of("Ann", "Ann", 0, 0)))
    == "a swap needs two people, and both are Ann"
  expect refusal(() => Rule.min_break("off", work, length: 8, window: 7))
    == `the rule "off" is invalid: its break is longer than its window`
}
