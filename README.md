# crewrest

This Stet package checks a crew's roster against rolling work and rest limits, and finds and approves the shift swaps that keep them. It holds no law or agreement of its own, so you give the limits. You can also add the skills that each shift needs, the helicopter's flights, and days that mustn't change.

## An example
Add the package to your program with `stet add PATH/TO/crewrest crew/crewrest`. This program checks a roster, and then answers three requests for swaps.

```stet
import crew/crewrest { Roster, Rule, Span, Swap, day_shifts, nights }
import time { Date }

fn march(day: Int) -> Date { Date { year: 2027, month: 3, day } }

fn main() {
  var roster = Roster.new(Span { first: march(1), last: march(14) })
  for (name, pattern) in [("Ann", "ddd...nnnn...."), ("Bo", "....ddd.d...dd")] {
    roster.add(name)
    roster.write(name, march(1), pattern)
  }

  rules = [
    Rule.max_run("3 nights in a row", nights, limit: 3),
    Rule.min_gap("no day after a night", nights, free_of: day_shifts, days: 1),
  ]

  for line in roster.check(rules, since: march(3)).lines() { Console.print(line) }

  requests = [
    Swap { person: "Ann", partner: "Bo", days: Span.day(march(10)) },
    Swap { person: "Bo", partner: "Ann", days: Span.day(march(10)) },
    Swap { person: "Ann", partner: "Bo", days: Span.day(march(8)) },
  ]

  for answer in roster.approve_swaps(rules, requests) { Console.print("{answer}") }
  Console.print("Ann now has {roster.pattern("Ann", roster.span)}")
}
```
```text
Ann breaks "3 nights in a row" on 2027-03-07 to 2027-03-10
Ann is unchecked for "3 nights in a row" in windows that end on 2027-03-03
Bo is unchecked for "3 nights in a row" in windows that end on 2027-03-03
Ann and Bo swap 2027-03-10: made
Bo and Ann swap 2027-03-10: taken by request 1
Ann and Bo swap 2027-03-08: refused, as Bo breaks "no day after a night" on 2027-03-09
Ann now has ddd...nnn.....
```

For an offshore crew and every kind of rule, run `stet run demo/main.stet`.

## Rosters and rules
A roster covers a span of dates, both worked and planned, and gives each person one `Duty` a day. You set duties with `write` or `assign`, and read them with `pattern`, `duty_on` and `head_count`. A pattern has one symbol for each day.

| | No shift | Day shift | Night | Both (a double) |
|-|-|-|-|-|
| Onshore | `.` | `d` | `n` | `b` |
| Offshore | `O` | `D` | `N` | `B` |

A rule is about a set of duties. You can use `day_shifts`, `nights`, `offshore`, `onshore` or `work` (anything but `.`), or combine them, as in `nights.intersection(offshore)`.

| Rule | What it asks | The days that a violation names |
|-|-|-|
| `max_days(name, duties, limit, window)` | At most `limit` such days in any `window` days | Those that were counted |
| `max_time(name, [(duties, 12h), …], limit, window)` | At most `limit` of working time in any `window` days | Those that were counted |
| `max_run(name, duties, limit)` | At most `limit` such days in a row | The whole run |
| `min_break(name, duties, length, window)` | `length` days in a row without those duties, in any `window` days | Those with the duties |
| `rest_after(name, duties, run, free_of, days)` | When a run of `run` or more ends, `days` without a duty in `free_of` | Those that came too soon |
| `min_gap(name, duties, free_of, days)` | After each such day, `days` without a duty in `free_of` | Those that came too soon |

The roster itself keeps three more kinds of limit.
- **Needs.** `give_skill` and `withdraw_skill` say who holds a skill on which days. `add_need` asks for a minimum number of holders on some duties each day, and a day with fewer is short.
- **Flights.** `set_flights` gives the dates on which the helicopter flies, and until you call it, every date has a flight. Someone needs one on their first day offshore, and on their first day ashore again.
- **Fixed days.** `fix` and `release` protect or free someone's days, as for leave, and `fix_before` protects everyone's days before a date.

## Checking a roster
`check` returns a `Report`, which lists `violations` of the rest rules, `shortfalls` of the needs, and `journeys` without a flight. Nothing is known of the days before someone's history begins, so the report also lists what might depend on those days, as *unchecked*. Its `lines()` gives a sentence for each item, and `is_clean()` says that there are none. Pass `since` to leave out the past.

## Approving swaps
In a `Swap`, two people exchange their duties on one span of days, or on two. It's refused if it causes or worsens a violation or a shortfall, adds a journey without a flight, or changes a duty or adds a journey on a fixed day. Otherwise it's unchecked if that might depend on unknown days, and legal if not.

`approve_swaps` serves a list first come, first served, and judges each request against the roster as the earlier ones left it. Each `Answer` has one of these outcomes.
- `:made` means that the swap was legal, and is now on the roster.
- `:refused(report)` and `:unchecked(report)` mean that it wasn't made, and the report says why.
- `:taken(position)` means that it wasn't made, because it shares a person and a day with an earlier request that was.

Four other calls leave the roster as it is. `check_swap` reports on one swap, and `judge_swaps` gives a verdict on each of many. `find_swaps` finds who could take someone's days, and `find_trades` also finds days to give in return, so that both work as many days as before.

## Limits that a planner must know
- **Sending a list of requests twice can undo its swaps.** Nothing is remembered between calls, and the same swap made again puts the duties back. A partner's copy of a request that's sent in a later call does that too.
- **Filling in a short rest is legal, unless another rule stops it.** With no work for 2 days after 3 offshore, a swap may turn `DDD.D` into `DDDDD`. Add a `max_run` rule to limit the run.
- **Swaps aren't judged against the next roster.** A night on the last day can be legal though a day shift follows it, and nobody who's offshore then is checked for a flight back. Make the roster long enough to include what comes next.
- **Two legal swaps may break a rule together.** A verdict is about one swap on the roster as it stands, so make several with `approve_swaps`.
- **`write`, `assign` and `apply` go ahead regardless** of rules, needs, flights and fixed days.
- **A day that you never wrote counts as rest.** If someone's history starts after the roster does, say so with `add(name, known_from: date)`.
- **An unchecked swap may be quite safe.** Under a yearly limit on nights, any extra night that someone takes in their first 364 known days is unchecked, however few they have worked.
- **An old violation stops only the swaps that make it worse.** But moving a night into a broken window is worse, even if the person ends up with fewer nights.
- **A need with a misspelled skill stops no swap.** It shows only as a shortfall in `check`.

[NOTES.md](NOTES.md) has the finer rules, such as how doubles count and what exactly is worse.

## What's proved, and what's only tested
These statements are proved for every call that returns, from the stored bits to the names and dates that you get back. The calls on a roster that they cover are also proved to end.
- A change to duties, skills, needs, flights or fixed days sets just what you give. It's refused only for a reason that NOTES.md lists, and then leaves the roster as it was. `pattern`, `duty_on`, `head_count` and `has_skill` read back what's stored.
- Each kind of rule means what the table and NOTES.md say, and is refused only if its numbers are out of range.
- From `since` on, `check` reports every broken window, short day and journey without a flight, and invents none. Each violation has the right person, rule and exact days. It marks as unchecked exactly the windows that reach before someone's history, and the needs and journeys that unknown days leave in doubt.
- `judge_swaps` gives exactly the verdict that these rules call for. `check_swap` lists all of the reasons and no others, and is clean exactly when the swap is legal.
- A swap exchanges just its own days, and keeps every shift's head count.
- A legal swap makes no window newly broken or worse, and lengthens no run before a duty that comes too soon. It leaves no need newly short or shorter, adds no journey without a flight, and changes no fixed day. That holds whatever anyone worked before their known history.
- Whatever a search suggests can be made, and is legal or unchecked as it says. `find_swaps` misses no legal swap that would change something.
- `approve_swaps` answers every request in order, by its verdict at its turn unless it's taken. The roster changes by exactly the swaps that are made, and nobody's day changes hands twice.

These statements are only tested.
- `find_trades` misses no trade, a trade's spans don't overlap, and both people work as many days as before.
- `find_swaps` misses no unchecked swap, neither search suggests a swap that changes nothing, and their counts of refused swaps are right.
- A list of approved requests does no harm as a whole. That's proved only of each swap in its turn.
- Lists are in the right order and have no item twice, a refusal gives the right reason, and the printed text is right.
- The longest windows and the heaviest weights cause no panic. The proofs don't rule one out.

The proofs take some definitions as given. Those are the spec functions in meaning.stet, need_meaning.stet, travel.stet, flights.stet, fixed_days.stet and platform.stet and beside each call's claims, how a day is stored (`Rows.word` and `Word.duty`), and what duties and sets stand for (duty.stet). The tests also compare answers with a separate plain version, on random rosters.

## Speed
The package runs on one core. For 600 people over three years, it judges 10,000 swaps in about 1 ms, or about 4 ms with 30 needs, flights and fixed days, and approves 1,000 requests in about 20 ms. Each request is compared with those before it, so 100,000 take about 6 s. These times are with AVX-512. For your own, run `stet build bench/platform.stet -o tmp/bench && tmp/bench 600 1096`.

## Where things are
Each file begins by saying what it does, and `stet doc FILE --code` prints one without its proofs.
- crewrest.stet and its parts have the roster's calls and reports.
- word.stet, crew.stet, marks.stet and sums.stet store duties as bit rows, and run shifts, run detectors and rolling sums on sixteen people at once.
- rule.stet and its parts test one rule, by a scan of whole rows or on the one word around a swap.
- judging.stet and its parts judge many swaps by the rest rules, and searching.stet finds the candidates.
- needs.stet, travel.stet, flights.stet and fixed_days.stet have the other limits, and platform.stet applies them to swaps.
- proofs/ has the lemmas, and tests/ has the tests and the plain version.
