// Four shortcuts can call a swap legal without testing all of its windows: headroom, excerpts, the
// early drop of trades, and passing over people with no short rest. Each test here has just one
// window that matters, and moves it across the edge of a shortcut. The right answers are worked out
// by hand, with no call of the package.
import crewrest { Duty, Roster, Rule, Swap, Verdict, day_shifts, nights, offshore, work }
import ./helpers { date, days, swap_of }

// Ann and Bo have one duty each throughout. They're in the second and third groups of sixteen, and
// the others have no history until the last day.
fn large_roster(day_count: Int, ann: Duty, bo: Duty) -> Roster {
  var roster = Roster.new(days(0, day_count - 1))
  for at in 0..32 {
    if at == 21 { roster.add("Ann") }
    roster.add("person {at}", date(day_count - 1))
  }

  roster.add("Bo")
  roster.assign("Ann", roster.span, ann)
  roster.assign("Bo", roster.span, bo)
  roster
}

fn turned_round(swap: Swap) -> Swap { Swap { ..swap, person: swap.partner, partner: swap.person } }

// Judges the swap from both sides, in a batch that's large enough for headroom to be worked out.
fn expect_verdict(roster: Roster, rules: [Rule], swap: Swap, verdict: Verdict) {
  batch = List.filled(40, swap) + List.filled(40, turned_round(swap))
  expect roster.judge_swaps(rules, batch) == List.filled(80, verdict)
}

fn refused_if(is_broken: Bool) -> Verdict {
  if is_broken { :breaks_a_rule } else { :legal }
}

// Both work every day, so every second span is an even trade. The first span gives Ann a night
// that's a whole window from her own, and only giving hers away mends that.
test "a trade is dropped unless its second span has a day of the broken window" {
  window = each(8, 30, 31, 32)
  size = each(1, 2, 4, window / 2)
  hers = 100
  his = each(hers - window + 1, hers + window - 1)
  first = days(his - size / 2, his - size / 2 + size - 1)
  var roster = large_roster(200, :day, :offshore_day)
  roster.assign("Ann", days(hers, hers), :night)
  roster.assign("Bo", days(his, his), :night)

  rules = [Rule.max_days("one", nights, 1, window)]
  found = roster.find_trades(rules, each("Ann", "Bo"), first, days(40, 159))
  expect found.legal.map(swap => swap.in_return)
    == List.filled_by(size, at => some(days(hers - size + 1 + at, hers + at)))

  // Of the spans in those 120 days, 2 * size - 1 overlap the first.
  expect found.unchecked.is_empty() and found.refused == (121 - size) - (2 * size - 1) - size
}

test "headroom counts the first and the last window that a swap has a day of" {
  (window, day) = (each(32, 64, 65, 66, 129), each(191, 192))
  rules = [Rule.max_days("one", nights, 1, window)]
  for distance in [-window, 1 - window, window - 1, window] {
    var roster = large_roster(400, :rest, :rest)
    roster.assign("Ann", days(day + distance, day + distance), :night)
    roster.assign("Bo", days(day, day), :night)
    expect_verdict(
      roster,
      rules,
      swap_of("Ann", "Bo", day, day),
      refused_if(distance.abs() < window),
    )
  }
}

test "headroom counts the windows of a trade's second span, and of every swap in a batch" {
  (near, far) = each((100, 330), (330, 100))
  var roster = large_roster(400, :rest, :rest)
  roster.assign("Ann", days(far + 1, far + 1), :night)
  roster.assign("Ann", days(far + 2, far + 2), :day)
  roster.assign("Bo", days(near, near), :day)
  roster.assign("Bo", days(far, far), :night)
  rules = [Rule.max_days("one", nights, 1, 40)]
  trade = Swap { ..swap_of("Ann", "Bo", near, near), in_return: days(far, far) }
  expect_verdict(roster, rules, trade, :breaks_a_rule)

  fine = List.filled(40, swap_of("Ann", "Bo", near, near))
  expect roster.judge_swaps(rules, fine + [swap_of("Ann", "Bo", far, far)] + fine)
      .find(:breaks_a_rule)
    == 40

  // Ann gives her day shift away, and takes either of Bo's shifts for it.
  found = roster.find_trades(rules, "Ann", days(far + 2, far + 2), roster.span)
  expect found.legal.map(swap => swap.in_return) == [days(near, near)] and found.refused == 1

  // Bo gives Ann his night, which is legal only if he takes hers.
  expect roster.find_trades(rules, "Bo", days(far, far), roster.span).legal
      .map(swap => { swap.in_return })
    == [days(far + 1, far + 1)]
}

test "headroom for a search counts all of the days that could be given in return" {
  (given, taken) = each((100, 330), (330, 100))
  var roster = large_roster(400, :rest, :rest)
  roster.assign("Ann", days(given, given), :day)
  roster.assign("Ann", days(taken + 1, taken + 1), :night)
  roster.assign("Bo", days(taken, taken), :night)
  found = roster.find_trades(
    [Rule.max_days("one", nights, 1, 40)],
    "Ann",
    days(given, given),
    roster.span,
  )
  expect found.legal.is_empty() and found.unchecked.is_empty() and found.refused == 1
}

// Ann has room for `spare` more hours, and takes nights of three hours from Bo.
test "headroom lets a swap fill a limit exactly, and not pass it" {
  (spare, first, second) = (each(2, 3, 5, 6, 8, 9), each(1, 2), each(0, 1))
  var roster = large_roster(200, :rest, :rest)
  roster.assign("Ann", days(100, 119), :day)
  roster.assign("Bo", days(127, 128), :night)
  roster.assign("Bo", days(135, 135), :night)

  // Each long rule has its own headroom, whatever other rules are around it.
  rules = [
    Rule.max_days("loose", work, 90, 100),
    Rule.max_run("short", offshore, 3),
    Rule.max_time("hours", [(day_shifts, 1h), (nights, 3h)], 1h * (20 + spare), 50),
    Rule.max_days("loose", work, 60, 70),
  ]

  swap = Swap {
    ..swap_of("Ann", "Bo", 127, 126 + first),
    in_return: if second == 1 { days(135, 135) } else { none },
  }

  expect_verdict(roster, rules, swap, refused_if(3 * (first + second) > spare))
}

// Only a limit on a total has headroom, and the longest window that an excerpt takes is 31 days.
test "every kind of rule sees both ends of its window, in excerpts and in scans" {
  (window, kind) = (each(4, 30, 31, 32, 33, 70), each(0..4))
  rule = match kind {
    0 => Rule.max_run("run", nights, window - 1)
    1 => Rule.min_break("break", nights, 2, window)
    2 => Rule.min_gap("gap", nights, free_of: nights, days: window - 1)
    else => Rule.rest_after("rest", nights, run: window - 2, free_of: nights, days: 2)
  }

  // Each of these breaks the rule, and wouldn't with one night fewer at either end.
  broken = match kind {
    0 => "n".repeat(window)
    1 => "n".repeat(window - 2)
    2 => "n" + ".".repeat(window - 2) + "n"
    else => "n".repeat(window - 2) + ".n"
  }

  for (taken, other_end) in [(100, 99 + broken.size), (99 + broken.size, 100)] {
    var roster = large_roster(300, :rest, :rest)
    roster.write("Ann", date(100), broken)
    roster.assign("Ann", days(taken, taken), :rest)
    roster.assign("Bo", days(taken, taken), :night)
    expect_verdict(roster, [rule], swap_of("Ann", "Bo", taken, taken), :breaks_a_rule)

    roster.assign("Ann", days(other_end, other_end), :rest)
    expect_verdict(roster, [rule], swap_of("Ann", "Bo", taken, taken), :legal)
  }
}

// The window ends after the roster does, and only it shows that the break can't come in time.
test "a swap is refused by a window that ends after the roster, wherever its excerpts end" {
  window = each(10, 31, 40)
  rules = [Rule.min_break("break", work, 5, window)]
  var roster = large_roster(200, :rest, :rest)
  roster.assign("Bo", days(200 - (window - 8), 199), :day)
  for first in 60..=200 - (window - 8) {
    expect roster.judge_swaps(rules, [swap_of("Ann", "Bo", first, 199)]) == [:breaks_a_rule]
  }
}

test "a swap is unchecked up to the last day of a window that reaches before the history" {
  (window, known_from) = (each(2, 31, 32, 70), each(0, 70))
  var roster = Roster.new(days(0, 299))
  roster.add("Ann", date(known_from))
  roster.add("Bo")
  roster.assign("Bo", roster.span, :night)
  rules = [Rule.max_run("shorter", offshore, 0), Rule.max_days("one", nights, 1, window)]
  last = known_from + window - 2
  expect_verdict(roster, rules, swap_of("Ann", "Bo", last, last), :unchecked)
  expect_verdict(roster, rules, swap_of("Ann", "Bo", last + 1, last + 1), :legal)
  expect_verdict(
    roster,
    rules,
    Swap { ..swap_of("Ann", "Bo", 299, 299), in_return: days(last, last) },
    :unchecked,
  )
}

// Ann's run begins the day after the swap, and her day shift is the roster's last day.
test "nobody is passed over whose duty comes too soon, however far off it is" {
  (day, size, free) = (each(30, 63, 64), each(2, 58, 59, 60, 61, 62, 200), each(1, 2))
  last = day + size + free + 1
  var roster = large_roster(last + 1, :rest, :rest)
  roster.assign("Bo", days(day, day), :night)
  roster.assign("Ann", days(day + 1, day + size), :night)
  roster.assign("Ann", days(last, last), :day)

  rules = [
    Rule.rest_after("leave", offshore, run: 7, free_of: work, days: 5),
    Rule.rest_after("rest", nights, run: 2, free_of: day_shifts, days: 2),
  ]

  expect_verdict(roster, rules, swap_of("Ann", "Bo", day, day), refused_if(free < 2))
}
