# crewrest

A Stet package that checks a crew's roster against rolling work and rest limits, and finds the shift swaps that keep them. You define the limits. It tests them on all days at once, and judges 10,000 swaps in about 1 ms.

Add it to your program with `stet add PATH/TO/crewrest crew/crewrest`, and then:

```stet
import crew/crewrest { Roster, Rule, Span, day_shifts, nights }
import time { Date }

fn main() {
  first = Date { year: 2027, month: 3, day: 1 }
  var roster = Roster.new(Span { first, last: Date { ..first, day: 14 } })
  for (name, pattern) in [("Ann", "ddd...nnnn...."), ("Bo", "....ddd.....dd")] {
    roster.add(name)
    roster.write(name, first, pattern)
  }

  rules = [
    Rule.max_run("3 nights in a row", nights, limit: 3),
    Rule.min_gap("no day after a night", nights, free_of: day_shifts, days: 1),
  ]

  report = roster.check(rules, since: Date { ..first, day: 3 })
  for violation in report.violations { Console.print("{violation}") }
  for unchecked in report.unchecked { Console.print("{unchecked}") }

  found = roster.find_swaps(rules, "Ann", Span.day(Date { ..first, day: 10 }))
  for swap in found.legal { Console.print("{swap}") }
}
```
```text
Ann breaks "3 nights in a row" on 2027-03-07 to 2027-03-10
Ann is unchecked for "3 nights in a row" in windows that end on 2027-03-03
Bo is unchecked for "3 nights in a row" in windows that end on 2027-03-03
Ann and Bo swap 2027-03-10
```

demo/main.stet has an offshore crew and every kind of rule. Run it with `stet run demo/main.stet`.

## Rosters
A roster covers a span of dates, both those already worked and those planned. Each person has one `Duty` a day, and rests until you give them another by `write`, or by `assign(name, span, duty)`. Read them back by `pattern`, `duty_on` and `head_count`.

| | No shift | Day shift | Night | Both |
|-|-|-|-|-|
| Onshore | `.` | `d` | `n` | `b` |
| Offshore | `O` | `D` | `N` | `B` |

Nothing is known of the days before the roster's first. If someone's history starts later, say so with `add(name, known_from: date)`, or their earlier days count as rest.

## Rules
A rule is about a `DutySet`: `day_shifts`, `nights`, `offshore`, `onshore`, `work` (anything but `.`), or your own, as in `nights.intersection(offshore)`.

| Rule | What it asks | The days that a violation names |
|-|-|-|
| `max_days(name, duties, limit, window)` | At most `limit` such days in any `window` days | Those that were counted |
| `max_time(name, [(duties, 12h), …], limit, window)` | At most `limit` of working time in any `window` days | Those that were counted |
| `max_run(name, duties, limit)` | At most `limit` such days in a row | The whole run |
| `min_break(name, duties, length, window)` | `length` days in a row without those duties, in any `window` days | Those with the duties |
| `rest_after(name, duties, run, free_of, days)` | When a run of `run` or more ends, `days` without a duty in `free_of` | Those that came too soon |
| `min_gap(name, duties, free_of, days)` | After each such day, `days` without a duty in `free_of` | Those that came too soon |

For "at least 8 days off in 28", write `max_days(name, work, 20, 28)`.

## Checks and swaps
In a `Swap`, two people exchange their duties on one span of days, or on two.

| Call on a roster | What it returns |
|-|-|
| `check(rules, since)` | The violations, and the windows that are unchecked because they reach before someone's history. `since` is optional |
| `check_swap(rules, swap)` | The same, for just the windows that the swap would break, make worse or might break. It's legal if the report `is_clean()` |
| `judge_swaps(rules, swaps)` | `:legal`, `:unchecked` or `:breaks_a_rule` for each of many swaps |
| `find_swaps(rules, name, days)` | The legal swaps of those days, and apart from them, the unchecked ones |
| `find_trades(rules, name, days, within)` | The same, with a second span in return, so that both work as many days as before |
| `apply(swap)` | Nothing. It makes the swap, legal or not |

The package knows nothing of skills, leave or today's date, so filter its suggestions by those yourself.

## How it works
- **word.stet, crew.stet:** a person is three bit rows, with 64 days to a word. People are stored in groups of sixteen. A set of duties is a truth table over the rows.
- **marks.stet:** a word of sixteen rows side by side, so that a shift or a run detector is a few vector instructions. A run of n days takes at most log n shifts.
- **sums.stet:** rolling sums, with each binary digit in its own word. A word of days takes six additions, however long the window.
- **rule.stet and its parts:** each rule in terms of those. scanning.stet reads just the days that a rule's windows need. excerpts.stet tests all the windows of up to 31 days on the one word around a swap.
- **judging.stet and its parts:** judges many swaps. short_windows.stet cuts out their excerpts. long_windows.stet scans a longer window only for someone who gains more than they have to spare.
- **searching.stet:** finds the even trades on all days at once, and drops those that can't mend what their first span breaks.
- **names.stet, span.stet, pattern.stet:** turn names, dates and patterns into positions, days and words.
- **crewrest.stet and its parts:** the roster, checks and swaps.
- **history.stet, meaning.stet, proofs/:** what the rules mean a day at a time, and the lemmas that tie the words to that. None of it is built. To read a file without its proofs, run `stet doc FILE --code`.

It runs on one core. These times are with AVX-512, and AVX2 takes about half as long again. There are nine rules, whose windows are up to a year. For your own times, run `stet build bench/main.stet -o tmp/bench && tmp/bench 300 1096`, with your numbers of people and days.

| Roster | Check everyone | Find trades within 90 days | Judge 10,000 swaps |
|-|-|-|-|
| 300 people, 3 years | 0.4 ms | 0.3 ms, for 5,000 candidates | 0.8 ms |
| 5,000 people, 10 years | 19 ms | 5 ms, for 80,000 candidates | 1.2 ms |

bench/desk.stet is a planning desk's work on a crew of 600 over three years. Each of its 500 requests searches for swaps and trades, judges 2,000 proposals, reports on ten, makes a trade and checks the last quarter. It all takes about 0.45 s and 2.4 MB.

## What's proved, and what's tested
These are proved for every call that returns, from the stored bits to the names and dates that you get back.

**Changes**
- `add`, `assign` and `write` set just the days that you give, for just that person. Every other day and person is left alone. `duty_on`, `pattern` and `head_count` read back what's stored.
- `apply` gives each of the two the other's duties on exactly the swap's days, and changes nothing else. Every set of duties keeps its head count on every day.
- A change is refused only for a reason that `Problem` lists, and then leaves the roster as it was.

**Checks**
- Each kind of rule means what the table above says, and is refused only if its numbers are out of range.
- `check` reports every broken window from `since` on, and no window that's kept. Each violation has the right person and rule, a whole run of broken windows, and exactly the days at fault.
- It marks as unchecked exactly the roster's windows that reach before someone's history.

**Swaps**
- `judge_swaps` refuses a swap exactly when it breaks a window or makes one worse, for either person. Otherwise it calls the swap unchecked exactly when a change in it is a risk to an unchecked window. That covers the excerpts and headroom.
- `check_swap` lists every window that the swap breaks or makes worse, and every rule that it puts at such a risk, for both people, and nothing else. Each violation is a whole run of those windows, with exactly the days at fault in them. Its report `is_clean()` exactly when the swap is legal.
- Whatever `find_swaps` and `find_trades` suggest can be made, and is legal or unchecked as they say. That covers the early drop of trades. A trade's second span is as long as its first, and is within the period. `find_swaps` misses no legal swap that would change something.
- Once a legal swap is made, no window of anyone's is newly broken or worse, whatever they worked before their known history.

Each of those calls on a roster is also proved to end.

**Where the proofs stop**
- They take meaning.stet as what it means to break a window or to make one worse, `Rows.word` and `Word.duty` as how a day is stored, and the table `Duty` and `DutySet.has` as what symbols and sets stand for. Read those, and the spec functions beside each call's claims, as part of what's claimed.
- They don't rule out a panic. About 150 indexes and sums are checked at run time. The tests try the longest windows and the heaviest weights (tests/extremes.tests).

**Only tested**
- That `find_trades` misses no trade, and that in its trades the spans don't overlap, and both people work as many days as before. Also that `find_swaps` misses no unchecked swap, that neither suggests a swap that changes nothing, and their counts of `refused`. They're compared with trying every partner and every day (tests/suggesting.tests).
- The order of the lists in a report or a search, and that none has an item twice.
- Which `Problem` a refusal gives, and the text that's printed.

Reports are also compared with a separate plain version, on random rosters and rules (tests/model.tests). tests/harm.tests tries suggested swaps under made-up histories, and tests/shortcuts.tests tries each shortcut at its edges.
