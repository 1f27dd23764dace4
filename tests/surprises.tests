// Answers that could look like faults, or be changed by accident.
import crewrest { Rule, Shortfall, day_shifts, nights, offshore, work }
import ./march { expect_swap, march, march_roster, span, swap_of }

test "a report lists what's wrong and then what's unchecked, a kind at a time" {
  var roster = march_roster([("Ann", "NNN."), ("Bo", "...."), ("Eve", "?...")])
  for name in ["Ann", "Eve"] { roster.give_skill(name, "medic", roster.span) }
  roster.add_need("cover", "medic", nights, minimum: 1)
  roster.set_flights([march(2)])
  roster.fix("Bo", span(2, 2))
  lines = [
    `Bo breaks "run" on 2027-03-01 to 2027-03-03`,
    `"cover" is short on 2027-03-02 to 2027-03-03, with 0`,
    "Bo has no flight back on 2027-03-04",
    "Bo's duty is fixed on 2027-03-02",
    `Bo is unchecked for "run" in windows that end on 2027-03-01 to 2027-03-02`,
    `"cover" is unchecked on 2027-03-01`,
    "Ann is unchecked for a journey on 2027-03-01, which has no flight",
    "Bo is unchecked for a journey on 2027-03-01, which has no flight",
  ]
  rules = [Rule.max_run("run", nights, limit: 2)]
  expect_swap(roster, swap_of("Ann", "Bo", 1, 3), :breaks_a_rule, lines, rules)
}

test "a swap is unchecked however far the person is from the limit" {
  roster = march_roster([("Ann", ".".repeat(28)), ("Bo", ".".repeat(26) + "nn")])
  rules = [Rule.max_days("nights", nights, limit: 10, window: 28)]
  doubt = `Ann is unchecked for "nights" in windows that end on 2027-03-27`
  expect_swap(roster, swap_of("Ann", "Bo", 27, 27), :unchecked, [doubt], rules)
  expect_swap(roster, swap_of("Ann", "Bo", 28, 28), :legal, [], rules)
}

test "filling in a short rest is legal, unless another rule stops it" {
  roster = march_roster([("Ann", "....DDD.D...."), ("Bo", ".......D.....")])
  leave = Rule.rest_after("leave", offshore, run: 3, free_of: work, days: 2)
  expect roster.check([leave]).violations.map(each => "{each}")
    == [`Ann breaks "leave" on 2027-03-09`]

  swap = swap_of("Ann", "Bo", 8, 8)
  expect_swap(roster, swap, :legal, [], [leave])

  rules = [leave, Rule.max_run("trip", offshore, limit: 4)]
  too_long = `Ann breaks "trip" on 2027-03-05 to 2027-03-09`
  expect_swap(roster, swap, :breaks_a_rule, [too_long], rules)
}

test "a swap that moves a night into a broken window is refused, though it leaves fewer nights" {
  roster = march_roster([("Ann", ".......nn.nn......"), ("Bo", ".........n........")])
  rules = [Rule.max_days("nights", nights, limit: 2, window: 7)]
  reason = `Ann breaks "nights" on 2027-03-08, 2027-03-10, 2027-03-12`
  expect_swap(roster, swap_of("Ann", "Bo", 9, 11), :breaks_a_rule, [reason], rules)
}

test "a need with a misspelled skill stops no swap, and shows only as a shortfall" {
  var roster = march_roster([("Ann", "NN"), ("Bo", "..")])
  roster.give_skill("Ann", "medic", roster.span)
  roster.add_need("cover", "Medic", nights, minimum: 1)
  shortfalls = [Shortfall { need: "cover", days: span(1, 2), count: 0 }]
  expect roster.check([]).shortfalls == shortfalls
  expect roster.approve_swaps([], [swap_of("Ann", "Bo", 1, 2)])[0].outcome is :made
  expect roster.check([]).shortfalls == shortfalls
}

test "violations that share a day aren't merged" {
  rules = [Rule.max_days("one", day_shifts, limit: 1, window: 3)]
  expect march_roster([("Ann", "d.d.d...")]).check(rules).violations.map(each => each.days)
    == [[span(1, 1), span(3, 3)], [span(3, 3), span(5, 5)]]
}

test "a union of shifts counts a double once, and a day offshore with no shift not at all" {
  rules = [Rule.max_days("shifts", day_shifts.union(nights), limit: 2, window: 4)]
  expect march_roster([("Ann", "dnOb")]).check(rules).violations.map(each => each.days)
    == [[span(1, 2), span(4, 4)]]
}

fn refusal<T, E: Shown>(call: fn() -> T fails E) -> Text {
  _ = call() catch e { return "{e}" }
  "it wasn't refused"
}

test "each refusal prints its reason" {
  var roster = march_roster([("Ann", "....")])
  expect refusal(() => roster.add("Ann")) == "Ann is already on the roster"
  expect refusal(() => roster.write("Ann", march(4), "dd"))
    == "the roster doesn't cover 2027-03-04 to 2027-03-05"
  expect refusal(() => roster.write("Ann", march(1), "dx")) == "'x' isn't the symbol of a duty"
  expect refusal(() => roster.check_swap([], swap_of("Ann", "Ann", 1, 1)))
    == "a swap needs two people, and both are Ann"
  expect refusal(() => Rule.min_break("off", work, length: 8, window: 7))
    == `the rule "off" is invalid: its break is longer than its window`
}
