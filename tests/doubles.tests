// A double that carries on a run, when its day shift alone would have come too soon.
import crewrest { Duty, DutySet, Rule, day_shifts, nights, offshore, work }
import ./helpers { days, expect_swap, faults, roster_of, swap_of }

fn no_days_after_nights(length: Int) -> Rule {
  Rule.rest_after("rest", nights, run: 2, free_of: day_shifts, days: length)
}

test "a double straight after a run is refused and reported, as its day shift would be" {
  rules = [no_days_after_nights(1)]
  var roster = roster_of([("Ann", "...nn..."), ("Bo", ".....{each("d", "b")}..")])
  (swap, reason) = (swap_of("Ann", "Bo", 5, 5), `Ann breaks "rest" on 2027-03-06`)
  expect_swap(roster, swap, :breaks_a_rule, [reason], rules)
  expect roster.approve_swaps(rules, [swap])[0].outcome is :refused(_)

  roster.apply(swap)
  expect roster.check(rules).violations.map(each => "{each}") == [reason]
}

test "the run goes on through a double, and its rest is still due" {
  expect faults(no_days_after_nights(2), "...NNB.d") == [[days(5, 5)], [days(7, 7)]]
  expect faults(no_days_after_nights(1), "nnbbn.d") == [[days(2, 3)]]
}

test "a double is fine unless its day shift would end a long enough run, and both are forbidden" {
  expect faults(no_days_after_nights(2), "...nb...").is_empty()
  expect faults(Rule.rest_after("rest", offshore, 2, work, 2), "...DDB..").is_empty()
  expect faults(Rule.rest_after("rest", nights, 2, DutySet.of([each(:day, :double)]), 1), "nnb")
    .is_empty()
}

test "a day shift that's too soon may become a double, but ending the run sooner is refused" {
  rules = [no_days_after_nights(1)]
  swap = swap_of("Ann", "Bo", 5, 5)
  expect_swap(roster_of([("Ann", "...nnd.."), ("Bo", ".....b..")]), swap, :legal, [], rules)
  expect_swap(
    roster_of([("Ann", "...nnb.."), ("Bo", ".....d..")]),
    swap,
    :breaks_a_rule,
    [`Ann breaks "rest" on 2027-03-06`],
    rules,
  )
}

test "a double is unchecked if the run before it may have begun before the history" {
  roster = roster_of([("Ann", "n..."), ("Bo", "b...")])
  expect_swap(
    roster,
    swap_of("Ann", "Bo", 0, 0),
    :unchecked,
    [`Ann is unchecked for "rest" in windows that end on 2027-03-01 to 2027-03-02`],
    [Rule.rest_after("rest", nights, run: 2, free_of: work, days: 1)],
  )
}

test "a double in place of a night is refused wherever it falls, in excerpts and in scans" {
  (run, day) = (each(2, 70), each(126..=129))
  rules = [Rule.rest_after("rest", nights, run, free_of: work, days: 1)]
  var roster = roster_of([("Ann", ".".repeat(day - run) + "n".repeat(run + 2)), ("Bo", "")])
  roster.assign("Bo", days(day, day), Duty.double)
  expect roster.find_swaps(rules, "Bo", days(day, day)).refused == 1

  roster.assign("Ann", days(day, day), Duty.double)
  expect roster.check(rules).violations.map(each => each.days) == [[days(day, day)]]
}
