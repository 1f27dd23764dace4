# Notes

## What must always hold
1. No broken rest rule, shortfall or journey without a flight goes unreported, and none is invented.
2. Every violation names the person, the rule and the exact days, wherever those fall in the words.
3. A window that reaches before someone's known history is marked unchecked, and never passes as clean.
4. A swap leaves every shift on every day with the head count that it had.
5. A swap that's called legal does no harm, whatever anyone worked before their known history:
   - It gives nobody a new violation, and makes none worse.
   - It never lengthens a run whose rest is too short. Only the part of the run before the duty that's too soon counts.
   - It never leaves a need short or shorter, or adds a journey without a flight.
   - It never changes a duty or adds a journey on a fixed day.
6. A search misses no legal swap.
7. A change that's refused leaves the roster as it was.
8. Approving a list of requests changes the roster by exactly the swaps that are answered as made, and nobody's day changes hands twice in one call.

## Other rules

### Rosters and names
- A night belongs to the day on which it starts, and all of its time counts on that day.
- The names of people and skills are compared exactly. Two people can't share a name, but two rules or two needs can.
- Duties, swaps, searches, `since` and `has_skill` refuse dates outside the roster.

### Rest rules
- The window of `rest_after` is its run and its rest together, and that of `min_gap` or `max_run` is one day more than its number. That decides how long each stays unchecked.
- A window can't be longer than the calendar, which is 3,652,425 days. `max_time` is also refused if a whole window of its longest duty would come to 2^63 microseconds or more.
- For `rest_after`, a run's rest doesn't begin while the run goes on, even if its duties are in `free_of`. Apart from doubles, they're at fault only in the rest after an earlier run.

### Checks
- Broken windows that end on consecutive days are one violation. Other violations aren't merged, even if they share days, so someone who goes over a long limit again and again has a violation each time, and each lists a whole window's days.
- If the known days alone break a window that reaches before the history, it's a violation, and is marked unchecked as well.
- Days after the roster's end are taken to be as restful as they could be, so nothing is unchecked for being near the end. A break that can no longer come in time is a violation already.
- `since` leaves out the violations and shortfalls that end before it, and reports the others whole. It leaves out earlier journeys and unchecked days.
- A need's unchecked days are listed as whole runs, whatever their counts.

### Swaps
- A swap's days must be known for both people. A search passes over people whose days aren't, and those whose duties are the same.
- A swap's two spans may overlap, and a day that's in both is exchanged once.
- A swap is refused if any day that it adds counts in a broken window, even one that was broken already, and even if fewer days would then be at fault. So is one that moves the end of a run whose rest would still be too short.
- A day shift that comes too soon after a run may become a double (`nnd` to `nnb`). The reverse is refused, since it moves the end of the run.
- When a swap adds to an old violation, its exact days are those of the windows that it worsens. For a sixth night in a row under a limit of two, `check_swap` names the last three, and `check` would then name all six.
- A legal swap may split an old violation, so that `check` lists more of them than before, with fewer days.
- A rest rule makes a swap unchecked when a day of an unchecked window changes in a way that counts against the rule, as an added night does against a limit on nights. It doesn't matter how far the person is from the limit.

### Skills, flights and fixed days
- Someone can hold a skill, or have a fixed day, before their known history.
- Setting the flights replaces the earlier ones, and an empty list means that there are none.
- `fix_before` with a date after the roster's end fixes every day, and with one before its start fixes none.
- Releasing someone's days doesn't free those before the date that fixes everyone's, and moving that date doesn't release anyone's own.

### Approving requests
- A request that isn't made isn't tried again, even if a later one would make it legal.
- If any request has a `Problem`, even one that would be taken, the call is refused with the first such problem.
