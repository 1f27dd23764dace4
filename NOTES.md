# Notes

## What must always hold
1. No broken rest rule, shortfall or journey without a flight goes unreported, and none is invented.
2. Every violation names the person, the rule and the exact days, wherever those fall in the words.
3. A window that reaches before someone's known history is marked unchecked, and never passes as clean.
4. A swap leaves every shift on every day with the head count that it had.
5. A swap that's called legal does no harm, whatever anyone worked before their known history:
   - It gives nobody a new violation, and makes none worse.
   - It never lengthens a run whose rest is too short. Only the part of the run before the duty that's too soon counts.
   - It never leaves a need short or shorter, or adds a journey without a flight.
   - It never changes a duty or adds a journey on a fixed day.
6. A search misses no legal swap.
7. A change that's refused leaves the roster as it was.
8. Approving a list of requests changes the roster by exactly the swaps that are answered as made, and nobody's day changes hands twice in one call.

## Other rules

### Changing a roster
- A night belongs to the day on which it starts, and all of its time counts on that day.
- The names of people and skills are compared exactly. Two people can't share a name, but two rules or two needs can.
- A call is refused with a `Problem` for an unknown or repeated person, an unknown symbol, a swap with oneself, or duties on days before someone's history. Duties, swaps, searches, `known_from`, `since` and `has_skill` also refuse dates outside the roster, which the other calls ignore.
- A need's minimum below 1 is refused with `InvalidNeed`. If the person is known, withdrawing a skill that nobody on the roster was ever given is refused with `UnknownSkill`. A skill counts as given even if it has since been withdrawn, or all its dates were outside the roster.

### Rest rules
- The window of `rest_after` is its run and its rest together, and that of `min_gap` or `max_run` is one day more than its number. That decides how long each stays unchecked.
- A window can't be longer than the calendar, which is 3,652,425 days. `max_time` is also refused if a whole window of its longest duty would come to 2^63 microseconds or more.
- For `rest_after`, a run's rest doesn't begin while the run goes on, even if its duties are in `free_of`. But a double in `free_of` that carries on a run comes too soon if its day shift alone (`d` for `b`, `D` for `B`) would have ended the run and come too soon. The rest is still due after it, so with no day shift for 2 days after 2 nights, `NNB.d` breaks the rule on both the `B` and the `d`.

### Checks and reports
- Broken windows that end on consecutive days are one violation. Other violations aren't merged, even if they share days, so someone who goes over a long limit again and again has a violation each time, and each lists a whole window's days.
- If the known days alone break a window that reaches before the history, it's a violation, and is marked unchecked as well.
- Days after the roster's end are taken to be as restful as they could be, so nothing is unchecked for being near the end. A break that can no longer come in time is a violation already.
- `since` leaves out the violations and shortfalls that end before it, and reports the others whole. It leaves out earlier journeys and unchecked days.
- A shortfall is a whole run of days with the same count. A need's unchecked days are listed as whole runs, whatever their counts.
- Needs and people are listed in the order that they were added, and then by date, except that a swap's `person` comes before its `partner`. `lines()` gives what's wrong and then what's unchecked, each in the order of rest rules, needs, flights and fixed days.

### Swaps
- A swap's days must be known for both people. A search passes over people whose days aren't, and those whose duties are the same.
- A swap's two spans may overlap, and a day that's in both is exchanged once. In a suggested trade they don't, and the second is as long as the first, and falls in `within`.
- A refusal of any kind has the verdict `:breaks_a_rule`, and outranks `:unchecked`. A search returns its unchecked swaps apart from its legal ones.
- A broken window is worse if any of its days counts for more than it did, even if its total is lower.
- For `rest_after` and `min_gap`, a window is worse if a duty falls in a rest that it wasn't in before, or is a double that newly comes too soon. So moving the end of a run is refused if its rest would still be too short. A day shift that's too soon may become a double (`nnd` to `nnb`), and the reverse is refused.
- For `rest_after`, it's also worse if the run before such a duty gains a day, however long the run is, and the report names that duty. The run may be shortened from its start, or lengthened after a double that's too soon.
- When a swap adds to an old violation, its exact days are those of the windows that it worsens. For a sixth night in a row under a limit of two, `check_swap` names the last three, and `check` would then name all six.
- A legal swap may split an old violation, so that `check` lists more of them than before, with fewer days.
- A rest rule makes a swap unchecked when a day of an unchecked window changes in a way that counts against the rule, as an added night does against a limit on nights. It doesn't matter how far the person is from the limit.

### Skills, flights and fixed days
- Nobody begins with a skill. Someone can hold one, or have a fixed day, before their known history.
- A need applies throughout unless it's given `days`, and one person may count for several needs. A day is unchecked, and not short, if the holders whose day is unknown could make up the minimum. Only a swap that lowers a day's count is refused for leaving it short, or unchecked for leaving it unchecked.
- Setting the flights replaces the earlier ones, and an empty list means that there are none.
- A swap adds a journey if the person didn't have one in that direction on that date. Keeping or removing a journey is fine, and adding one on a fixed day is refused whether or not flights are set.
- A first known day with no flight is unchecked, and so is a swap that changes whether the person is offshore on it.
- The date of `fix_before` can be moved either way. After the roster's end it fixes every day, and before its start it fixes none. Releasing someone's days doesn't free those before that date, and moving it doesn't release anyone's own.

### Approving requests
- A legal request is made even if it changes nothing. One that isn't made has the report that `check_swap` would have given at its turn, and isn't tried again if a later one would make it legal.
- A request that's made takes every day of both its spans, whether or not a duty changed. Taken outranks the other answers, and names the earliest such request by its index from 0, though its printed text counts from 1.
- If any request has a `Problem`, even one that would be taken, the call is refused with the first such problem.
