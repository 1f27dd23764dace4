# crewrest

A Stet package that checks a crew's roster against rolling work and rest limits, and finds the shift swaps that keep them. You define the limits, and can add the skills that each shift needs, the helicopter's flights, and days that mustn't change. It tests all days at once, and judges 10,000 swaps in about 1 ms, or 4 ms with all of those.

Add it to your program with `stet add PATH/TO/crewrest crew/crewrest`, and then:

```stet
import crew/crewrest { Roster, Rule, Span, day_shifts, nights }
import time { Date }

fn main() {
  first = Date { year: 2027, month: 3, day: 1 }
  var roster = Roster.new(Span { first, last: Date { ..first, day: 14 } })
  for (name, pattern) in [("Ann", "ddd...nnnn...."), ("Bo", "....ddd.....dd")] {
    roster.add(name)
    roster.write(name, first, pattern)
  }

  rules = [
    Rule.max_run("3 nights in a row", nights, limit: 3),
    Rule.min_gap("no day after a night", nights, free_of: day_shifts, days: 1),
  ]

  report = roster.check(rules, since: Date { ..first, day: 3 })
  for line in report.lines() { Console.print(line) }

  found = roster.find_swaps(rules, "Ann", Span.day(Date { ..first, day: 10 }))
  for swap in found.legal { Console.print("{swap}") }
}
```
```text
Ann breaks "3 nights in a row" on 2027-03-07 to 2027-03-10
Ann is unchecked for "3 nights in a row" in windows that end on 2027-03-03
Bo is unchecked for "3 nights in a row" in windows that end on 2027-03-03
Ann and Bo swap 2027-03-10
```

demo/main.stet has an offshore crew and every kind of rule. Run it with `stet run demo/main.stet`.

## Rosters
A roster covers a span of dates, both those already worked and those planned. Each person has one `Duty` a day, and rests until you give them another by `write`, or by `assign(name, span, duty)`. Read them back by `pattern`, `duty_on` and `head_count`.

| | No shift | Day shift | Night | Both |
|-|-|-|-|-|
| Onshore | `.` | `d` | `n` | `b` |
| Offshore | `O` | `D` | `N` | `B` |

Nothing is known of the days before the roster's first. If someone's history starts later, say so with `add(name, known_from: date)`, or their earlier days count as rest.

## Rules
A rule is about a `DutySet`: `day_shifts`, `nights`, `offshore`, `onshore`, `work` (anything but `.`), or your own, as in `nights.intersection(offshore)`.

| Rule | What it asks | The days that a violation names |
|-|-|-|
| `max_days(name, duties, limit, window)` | At most `limit` such days in any `window` days | Those that were counted |
| `max_time(name, [(duties, 12h), …], limit, window)` | At most `limit` of working time in any `window` days | Those that were counted |
| `max_run(name, duties, limit)` | At most `limit` such days in a row | The whole run |
| `min_break(name, duties, length, window)` | `length` days in a row without those duties, in any `window` days | Those with the duties |
| `rest_after(name, duties, run, free_of, days)` | When a run of `run` or more ends, `days` without a duty in `free_of` | Those that came too soon |
| `min_gap(name, duties, free_of, days)` | After each such day, `days` without a duty in `free_of` | Those that came too soon |

For "at least 8 days off in 28", write `max_days(name, work, 20, 28)`. For "no day shift after a night", use `min_gap`.

To `rest_after`, a double that carries on a run comes too soon if it's in `free_of`, and its day shift alone (`d` for `b`, `D` for `B`) would have ended the run and come too soon. The run still goes on through it, so the rest is still due. With no day shift for 2 days after 2 nights, `NNB.d` breaks the rule on both the `B` and the `d`.

## Skills, flights and fixed days
These are kept on the roster, so every check, verdict and search follows them. `write`, `assign` and `apply` go ahead regardless.

| Call on a roster | What it does |
|-|-|
| `give_skill(name, skill, days)`, `withdraw_skill(name, skill, days)` | Changes what someone holds on a span. Nobody begins with any skill |
| `has_skill(name, skill, date)` | Says whether they hold it on one of the roster's days |
| `add_need(name, skill, duties, minimum, days)` | Asks for at least `minimum` holders on those duties each day. `days` is optional |
| `set_flights(dates)` | Sets all the dates on which the helicopter flies. Until then, every date has a flight |
| `fix(name, days)`, `release(name, days)` | Fixes or frees a span of someone's days, as for leave or a course |
| `fix_before(date)` | Fixes everyone's days before a date, which you can move either way |

Days outside the roster are ignored, though `has_skill` refuses one. An unknown person is refused with a `Problem`, and a minimum below 1 with `InvalidNeed`. If the person is known, withdrawing a skill that nobody on the roster was ever given is refused with `UnknownSkill`. A skill counts as given even if it has since been withdrawn, or all its dates were outside the roster.

**Check how a need's skill is spelled.** A need may name any skill, and names are compared exactly. A need with a misspelled skill stops no swap, and shows only as a shortfall in `check`.

- **Needs.** A day's count is the holders who have one of the duties, and one person may count for several needs. Below the minimum, the day is short. It's unchecked instead if the holders whose day is unknown could make up the minimum. A swap that lowers a day's count is refused if it leaves the day short, and unchecked if it leaves it unchecked.
- **Flights.** Someone flies out on a date when they're offshore and weren't the day before, and back when it's the reverse. A swap is refused if it gives either person a journey without a flight that they didn't have, in that direction on that date. A first known day with no flight is unchecked, and so is a swap that changes whether they're offshore on it.
- **Fixed days.** A swap is refused if it changes someone's fixed day. That means changing their duty on it, or giving them a journey on it, out or back, that they didn't have, whether or not flights are set. Keeping or removing a journey is fine.

## Checks and swaps
In a `Swap`, two people exchange their duties on one span of days, or on two.

| Call on a roster | What it returns |
|-|-|
| `check(rules, since)` | A `Report` of what's wrong, and what's unchecked because it depends on days before someone's history. `since` is optional |
| `check_swap(rules, swap)` | The same, for just what the swap would break, make worse or might break. It's legal if the report `is_clean()` |
| `judge_swaps(rules, swaps)` | `:legal`, `:unchecked` or `:breaks_a_rule` for each of many swaps. The last stands for any refusal, and outranks `:unchecked` |
| `find_swaps(rules, name, days)` | The legal swaps of those days, and apart from them, the unchecked ones |
| `find_trades(rules, name, days, within)` | The same, with a second span in return, so that both work as many days as before |
| `apply(swap)` | Nothing. It makes the swap, legal or not |
| `approve_swaps(rules, swaps)` | An `Answer` for each request, as below. It makes the legal ones |

| A report's lists | What's wrong | What's unchecked |
|-|-|-|
| Rest rules | `violations` | `unchecked` |
| Needs | `shortfalls`, each a whole run of days with the same count | `unchecked_needs` |
| Flights | `journeys` | `unchecked_journeys` |
| Fixed days | `fixed_changes`, which only a swap has | |

Needs and people are listed in the order that they were added, and then by date, except that a swap's `person` comes before its `partner`. `lines()` gives a sentence for each item, and `is_clean()` says that there are none.

An old violation stops only the swaps that make it worse. Under `rest_after`, that includes adding a day to a run, however long, before a duty that comes too soon after it. The report names that duty. Shortening the run from its start isn't worse.

**Swaps aren't judged against the next roster.** A night on the last day can be legal, though the next roster begins with a day shift, and nobody who's offshore then is checked for a flight back. If you know what comes next, make the roster long enough to include it.

## Approving requests
`approve_swaps` serves a list first come, first served. It judges each request against the roster as the earlier ones left it, so it may refuse one that `judge_swaps` calls legal, or the reverse. Each `Answer` has its `swap` and one `outcome`:

| Outcome | What it means |
|-|-|
| `:made` | It's legal, and is now on the roster, even if it changed nothing |
| `:unchecked(report)`, `:refused(report)` | It isn't made. The report is what `check_swap` would have given at its turn |
| `:taken(position)` | It isn't made, because it shares both a person and a day with an earlier request that was. `position` is the earliest one's index in the list, from 0 |

Taken outranks the others, and counts every day of either span, whether or not a duty changed. No day stays taken after the call. If `judge_swaps` would refuse the list with a `Problem`, so does this, and no swap is made.

An answer prints on one line, where requests are counted from 1:
```text
Ann and Bo swap 2027-03-01: refused, as Bo's duty is fixed on 2027-03-01
Ann and Di swap 2027-03-01: made
Ann and Bo swap 2027-03-01: taken by request 2
```

## How it works
- **word.stet, crew.stet:** a person is three bit rows, with 64 days to a word. People are stored in groups of sixteen. A set of duties is a truth table over the rows.
- **marks.stet:** a word of sixteen rows side by side, so that a shift or a run detector is a few vector instructions. A run of n days takes at most log n shifts.
- **sums.stet:** rolling sums, with each binary digit in its own word. A word of days takes six additions, however long the window.
- **rule.stet and its parts:** each rule in terms of those. scanning.stet reads just the days that a rule's windows need. excerpts.stet tests all the windows of up to 31 days on the one word around a swap.
- **judging.stet and its parts:** judges many swaps. short_windows.stet cuts out their excerpts. long_windows.stet scans a longer window only for someone who gains more than they have to spare. A run can be longer than any window, so long_runs.stet picks out the swaps that add to the start of one, for someone whose rest is already too short. Those are scanned to the run's end.
- **searching.stet:** finds the even trades on all days at once, and drops those that can't mend what their first span breaks.
- **needs.stet, margins.stet:** count a need's people, 64 days at a time. A batch does that once, to mark the days with nobody to spare, and each swap then reads only its two people.
- **approving.stet, tallies.stet:** check and make requests one at a time. Each need is counted once, and its counts then follow the swaps that are made.
- **day_set.stet, skills.stet, flights.stet, fixed_days.stet:** more bit rows. A journey is where the offshore row differs from itself shifted by a day.
- **platform.stet:** applies those to the swaps that the rest rules don't refuse.
- **names.stet, span.stet, pattern.stet:** turn names, dates and patterns into positions, days and words.
- **crewrest.stet and its parts:** the roster, checks and swaps. covering.stet, flying.stet and fixing.stet have the calls and reports for needs, flights and fixed days.
- **history.stet, meaning.stet, need_meaning.stet, proofs/:** what the rules and needs mean a day at a time, and the lemmas that tie the words to that. None of it is built. To read a file without its proofs, run `stet doc FILE --code`.

It runs on one core. These times are with AVX-512, and AVX2 takes about half as long again. There are nine rules, whose windows are up to a year. For your own times, run `stet build bench/main.stet -o tmp/bench && tmp/bench 300 1096`, with your numbers of people and days.

| Roster | Check everyone | Find trades within 90 days | Judge 10,000 swaps |
|-|-|-|-|
| 300 people, 3 years | 0.4 ms | 0.3 ms, for 5,000 candidates | 0.8 ms |
| 5,000 people, 10 years | 19 ms | 5 ms, for 80,000 candidates | 1.2 ms |

bench/desk.stet is a planning desk's work on a crew of 600 over three years. Each of its 500 requests searches for swaps and trades, judges 2,000 proposals, reports on ten, makes a trade and checks the last quarter. It all takes about 0.45 s and 2.4 MB.

bench/platform.stet adds 10 skills, 30 needs, flights and leave. With 600 people over three years, it checks everyone in 2 ms, and judges 10,000 swaps from all over the roster in 4 ms. It approves 1,000 requests in 20 ms, or in 90 ms if each is for all three years. Each request is compared with those before it, so 10,000 take 0.2 s, and 100,000 take 6 s.

## What's proved, and what's tested
These are proved for every call that returns, from the stored bits to the names and dates that you get back.

**Changes**
- `add`, `assign` and `write` set just the days that you give, for just that person. Every other day and person is left alone. `duty_on`, `pattern` and `head_count` read back what's stored.
- `apply` gives each of the two the other's duties on exactly the swap's days, and changes nothing else. Every set of duties keeps its head count on every day.
- A new roster has no skills, needs or fixed days, and a flight every day. The calls that change those set just what you give, on the roster's days, and leave the rest alone. `has_skill` reads back what's stored. Withdrawing a skill that nobody was ever given is always refused.
- A change is refused only for a reason that `Problem` lists, a minimum below 1, or the withdrawal of a skill that nobody was ever given, and then leaves the roster as it was.

**Checks**
- Each kind of rule means what the table above and its note on doubles say, and is refused only if its numbers are out of range.
- From `since` on, `check` reports every window that the known days break, and no other. Each violation has the right person and rule, a whole run of broken windows, and exactly the days at fault.
- From `since` on, it marks as unchecked exactly the roster's windows that reach before someone's history.
- From `since` on, it reports every short or unchecked day of a need, and no other. Each shortfall has the right need and count, and is a whole run, even if that began earlier.
- From `since` on, it lists exactly the journeys without a flight, and the first known days that have none.

**Swaps**
- `judge_swaps` refuses a swap exactly when it breaks a window or makes one worse, lowers a need's count and leaves it short, adds a journey without a flight, or changes a fixed day.
- Otherwise it calls the swap unchecked exactly when it puts an unchecked window at risk, lowers a need's count and leaves it unchecked, or changes whether someone is offshore on a first known day with no flight.
- `check_swap` lists all of those reasons, for both people, and no others. Each violation is a whole run of the windows that are broken or made worse, with exactly the days at fault in them. The report `is_clean()` exactly when the swap is legal.
- Whatever `find_swaps` and `find_trades` suggest can be made, and is legal or unchecked as they say. A trade's second span is as long as its first, and falls in `within`. `find_swaps` misses no legal swap that would change something.
- Once a legal swap is made, no window of anyone's is newly broken or worse, no run is longer before a duty that comes too soon after it, no need is newly short or shorter, nobody has a new journey without a flight, and no fixed day has a different duty or a new journey, whatever anyone worked before their known history.

**Requests**
- `approve_swaps` answers every request, in order. It's refused exactly when `judge_swaps` would be, and then changes nothing.
- A request is taken exactly when it shares a person and a day with an earlier one that was made, and it names the earliest. Any other is made, unchecked or refused by its verdict on the roster at its turn, and its report lists just what `check_swap` is proved to list.
- The two people of each swap that's answered as made end with each other's original duties on its days, and nothing else changes. No two of those swaps have the same day of the same person.

Each of those calls on a roster is also proved to end.

**Where the proofs stop**
- A verdict is about one swap, on the roster that it was judged against. Two legal swaps may break a rule together, and the next roster's duties aren't counted.
- A broken window is "worse" if one of its days counts for more than it did. For `rest_after` and `min_gap`, it's worse if a duty falls in a rest that it wasn't in before, or is a double that newly comes too soon. For `rest_after`, it's also worse if the run before such a duty has gained a day. So a legal swap may lengthen a run after its double, or by filling in the rest that was too short.
- An unchecked window is "at risk" if one of its days changes in a way that counts against the rule, however far the person is from the limit. So an unchecked swap may be safe whatever came before.
- They don't rule out a panic. Many indexes and sums are checked at run time. The tests try the longest windows and the heaviest weights (tests/extremes.tests).
- They take these definitions as given, along with the spec functions beside each call's claims:
  - what breaks a rest rule: meaning.stet
  - needs, flights and fixed days: need_meaning.stet, and the spec functions of flights.stet, fixed_days.stet and platform.stet
  - how a day is stored: `Rows.word` and `Word.duty`
  - what symbols and sets stand for: the tables `Duty` and `day_shift_of`, and `DutySet.has`

**Only tested**
- That `find_trades` misses no trade, that a trade's spans don't overlap, and that both people work as many days as before.
- That `find_swaps` misses no unchecked swap, that neither search suggests a swap that changes nothing, and that their counts of `refused` are right. Both searches are compared with trying every partner and every day (tests/suggesting.tests).
- The order of the lists in a report or a search, and that none has an item twice.
- That a list of approved requests does no harm as a whole. It's proved of each swap in its turn.
- Which reason a refusal gives, the name or skill in it, and the text that's printed.

Reports and answers are also compared with a separate plain version, on random rosters and rules (tests/model.tests), and on random needs, flights and fixed days (tests/site_model.tests). tests/harm.tests tries suggested and approved swaps under made-up histories, and tests/shortcuts.tests tries each shortcut at its edges.
