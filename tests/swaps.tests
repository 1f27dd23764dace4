import crewrest { Rule, Swap, Unchecked, Verdict, day_shifts, nights, work }
import ./helpers { days, roster_of, swap_of }

test "a trade exchanges both of its spans" {
  var roster = roster_of([("Ann", "NN..d"), ("Bo", "..dnd")])
  trade = Swap { ..swap_of("Ann", "Bo", 0, 1), in_return: days(3, 3) }
  roster.apply(trade)
  expect ["Ann", "Bo"].map(name => roster.pattern(name, roster.span)) == ["...nd", "NNd.d"]
  expect "{trade}" == "Ann and Bo swap 2027-03-01 to 2027-03-02 and 2027-03-04"
}

test "a swap needs two people whose days are known" {
  var roster = roster_of([("Ann", "ddd"), ("Bo", "?nn")])
  expect roster.apply(swap_of("Ann", "Bo", 0, 1)) fails :before_history("Bo", _)
  expect roster.apply(Swap {
    ..swap_of("Ann", "Bo", 1, 1),
    in_return: days(0, 0),
  }) fails :before_history("Bo", _)

  expect roster.apply(swap_of("Ann", "Bo", 2, 3)) fails :outside_roster(_)
  expect roster.apply(Swap { ..swap_of("Ann", "Bo", 1, 1), partner: "Ann" }) fails :swap_with_self(
    "Ann"
  )
  expect roster.apply(Swap { ..swap_of("Ann", "Bo", 1, 1), partner: "Cy" }) fails :unknown_person(
    "Cy"
  )
  expect roster.pattern("Ann", roster.span) == "ddd"
}

// Returns what Ann and Bo would break by the swap.
fn objections(rule: Rule, ann: Str, bo: Str, swap: Swap) -> List<Text> {
  roster_of([("Ann", ann), ("Bo", bo)]).check_swap([rule], swap).violations.map(each => "{each}")
}

test "a swap that joins two runs names the whole run" {
  rule = Rule.max_run("run", nights, 4)
  expect objections(rule, ".......n..", ".....nn.nn", swap_of("Ann", "Bo", 7, 7))
    == [`Bo breaks "run" on 2027-03-06 to 2027-03-10`]
}

test "an old violation doesn't stop a swap, unless the swap adds to it" {
  rule = Rule.max_days("two", work, 2, 5)
  ann = "....dddd........"
  bo = "........d....d.."
  expect objections(rule, ann, bo, swap_of("Ann", "Bo", 13, 13)).is_empty()
  expect objections(rule, ann, bo, swap_of("Ann", "Bo", 4, 4)).is_empty()
  expect objections(rule, ann, bo, swap_of("Ann", "Bo", 8, 8))
    == [`Ann breaks "two" on 2027-03-05 to 2027-03-09`]
}

test "a swap that adds to a run that's already too long names just the window that it worsens" {
  rule = Rule.max_run("run", nights, 2)
  expect objections(rule, "...nnnnn..", "........n.", swap_of("Ann", "Bo", 8, 8))
    == [`Ann breaks "run" on 2027-03-07 to 2027-03-09`]
}

test "a legal swap may split an old violation in two" {
  rules = [Rule.max_run("run", nights, 2)]
  var roster = roster_of([("Ann", "...nnnnnnn"), ("Bo", "")])
  expect roster.check_swap(rules, swap_of("Ann", "Bo", 6, 6)).is_clean()
  roster.apply(swap_of("Ann", "Bo", 6, 6))
  expect roster.check(rules).violations.map(each => each.days) == [[days(3, 5)], [days(7, 9)]]
}

test "a trade can be legal where half of it isn't" {
  rule = Rule.max_days("two", work, 2, 5)
  expect objections(rule, "....d.....", ".....dd...", swap_of("Ann", "Bo", 4, 4)).size == 1
  expect objections(rule, "....d.....", ".....dd...", Swap {
    ..swap_of("Ann", "Bo", 4, 4),
    in_return: days(6, 6),
  }).is_empty()
}

test "giving a night away can break a rule, by ending a run" {
  rule = Rule.rest_after("recovery", nights, run: 2, free_of: work, days: 2)
  expect objections(rule, "....nnnn..", "", swap_of("Ann", "Bo", 6, 6))
    == [`Ann breaks "recovery" on 2027-03-08`]
}

test "a swap that shortens a rest that was already too short is refused" {
  rule = Rule.min_gap("gap", nights, free_of: day_shifts, days: 2)
  expect objections(rule, "...n.d", "....n.", swap_of("Ann", "Bo", 4, 4))
    == [`Ann breaks "gap" on 2027-03-06`]
}

test "a swap is refused by the far end of a window, on either side and in any word" {
  window = each(2, 32, 33, 64, 65, 130)
  day = each(191, 192, 200)
  rules = [Rule.max_days("one", nights, 1, window)]
  for distance in [-window, 1 - window, window - 1, window] {
    ann = ".".repeat(day + distance) + "n" + ".".repeat(140)
    roster = roster_of([("Ann", ann), ("Bo", ".".repeat(day) + "n")])
    expect roster.judge_swaps(rules, [swap_of("Ann", "Bo", day, day)])
      == [if distance.abs() < window { :breaks_a_rule } else { :legal }]
  }
}

test "a long swap is judged whole when it comes after many short ones" {
  short_ones = each(0, 127, 128, 511, 512)
  roster = roster_of([("Ann", ".".repeat(220)), ("Bo", "..n" + ".".repeat(200) + "nn")])
  swaps = List.filled(short_ones, swap_of("Ann", "Bo", 2, 2))
    + [swap_of("Ann", "Bo", 2, 210), swap_of("Ann", "Bo", 2, 2)]
  expect roster.judge_swaps([Rule.max_run("run", nights, 1)], swaps)
    == List.filled(short_ones, Verdict.legal) + [:breaks_a_rule, :legal]
}

test "a swap is unchecked for the one whose unknown days might matter" {
  roster = roster_of([("Ann", "dddddddddd"), ("Bo", "???.......")])
  rules = [Rule.max_days("week", work, 5, 7)]
  expect roster.check_swap(rules, swap_of("Ann", "Bo", 9, 9)).is_clean()
  expect roster.check_swap(rules, swap_of("Ann", "Bo", 4, 4)).unchecked
    == [Unchecked { person: "Bo", rule: "week", window_ends: days(4, 8) }]
}

test "a long swap is refused by one window, wherever that falls in its excerpts" {
  window = each(2, 31)
  rules = [Rule.max_days("one", nights, 1, window)]
  pair = "n" + ".".repeat(window - 2) + "n"
  for day in 40..180 {
    // Ann takes both nights, or else the first one, on the last day of the swap.
    roster = roster_of([("Ann", ".".repeat(240)), ("Bo", ".".repeat(day) + pair)])
    expect roster.judge_swaps(rules, [swap_of("Ann", "Bo", 40, 230)]) == [:breaks_a_rule]

    shared = roster_of([("Ann", ".".repeat(day + window - 1) + "n"), ("Bo", ".".repeat(day) + "n")])
    expect shared.judge_swaps(rules, [swap_of("Ann", "Bo", 40, day)]) == [:breaks_a_rule]
  }
}
