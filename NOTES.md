# Notes

## Open questions
- Should a swap be able to turn a day shift that comes too soon after a run into a double that does, or the reverse? For now, `nnd` may become `nnb`, since the same day is at fault and no day is added before it. `nnb` may not become `nnd`, since that moves the end of the run and its rest is too short.

## What must always hold
1. No broken rest rule goes unreported, and nobody is reported for a rule that they keep.
2. Every violation names the person, the rule and the exact days, wherever those fall in the words.
3. A swap leaves every shift on every day with the head count that it had.
4. A swap that's called legal gives nobody a new violation, and makes none worse, whatever they worked before their known history.
5. A window that reaches before someone's known history is marked unchecked, and never passes as clean.
6. A change that's refused leaves the roster as it was.
7. A swap that's called legal never leaves a need short or shorter, adds a journey without a flight, or changes a duty or adds a journey on a fixed day, whatever anyone worked before their known history.
8. No shortfall or journey without a flight goes unreported, and none is invented.
9. A search misses no legal swap.
10. Approving a list of requests changes the roster by exactly the swaps that are answered as made.
11. Nobody's day changes hands twice in one such call.
12. A swap that's called legal never lengthens a run whose rest is too short, whatever anyone worked before their known history. Only the part of the run before the duty that's too soon counts.

## Other rules
- The package offers kinds of limit, and the planner gives the numbers. It holds no law, agreement or crew size of its own.
- Making a violation worse counts as a new one. A swap is refused if any day that it adds counts in a broken window, even one that was broken already.
- A swap that might break a rule before the known history isn't suggested as legal. It's returned apart, as unchecked.
- If the known days alone break a window that reaches before the history, it's a violation, and is marked unchecked as well.
- When a swap adds to an old violation, its exact days are those of the windows that it worsens. For a sixth night in a row under a limit of two, `check_swap` names the last three, and `check` would then name all six.
- A swap isn't judged against the next roster, and isn't unchecked for being near this one's end.
- A day that was never written is known, as rest, from the roster's first day or `known_from`.
- Violations that share days aren't merged. Someone who goes over a long limit again and again has a violation each time, and each lists a whole window's days.
- A night belongs to the day on which it starts, and all of its time counts on that day.
- A day offshore with no shift is work, and not rest.
- Broken windows that end on consecutive days are one violation.
- Days after the roster's end are taken to be as restful as they could be, and their windows aren't marked unchecked. A break that can no longer come in time is a violation already.
- `since` leaves out the violations that end before it. One that goes on to that day is reported whole.
- The window of `rest_after` is its run and its rest together, and that of `min_gap` or `max_run` is one day more than its number. That decides how long each stays unchecked.
- For `rest_after`, a run's rest doesn't begin while the run goes on, even if its duties are in `free_of`. Apart from the doubles that README.md describes, they're at fault only in the rest after an earlier run.
- A swap that moves the days of a violation is refused, even if there'd be fewer of them. So is one that moves the end of a run whose rest would still be too short.
- A legal swap may split an old violation, so that `check` lists more of them than before, with fewer days.
- A swap is unchecked only if it changes a day of an unchecked window in a way that could break that rule. If it also breaks a rule, it's refused.
- A swap's days must be known for both people. A search passes over people whose days aren't, and those whose duties are the same.
- `check_swap` lists the swap's `person` before its `partner`.
- A swap's two spans may overlap, and a day that's in both is exchanged once.
- Names are compared exactly. Two people can't share one, but two rules can.
- A window can't be longer than the calendar, which is 3,652,425 days.
- `max_time` is refused if a whole window of its longest duty would come to 2^63 microseconds or more.

### Skills, flights and fixed days
- `since` leaves out the shortfalls that end before it, and reports the others whole. It leaves out earlier journeys and unchecked days.
- Duties, swaps, searches, `since` and `has_skill` refuse dates outside the roster.
- `fix_before` with a date after the roster's end fixes every day, and with one before its start fixes none.
- Someone can hold a skill, or have a fixed day, before their known history.
- Skills' names are compared exactly. Two needs can share a name.
- A need's unchecked days are listed as whole runs, whatever their counts.
- Setting the flights replaces the earlier ones, and an empty list means that there are none.
- Releasing someone's days doesn't free those before the date that fixes everyone's, and moving that date doesn't release anyone's own.

### Approving requests
- Each request is judged against the roster as the earlier ones left it, and its report is of that moment. It isn't tried again if a later one would make it legal.
- A request is taken if one earlier request that was made has both a person and a day of its own, on either span, whether or not a duty changed. Taken outranks the other answers, and lasts only for the call.
- The position in a taken answer counts from 0, as an index into the list. Its printed text counts from 1.
- If any request has a `Problem`, even one that would be taken, the call is refused with the first such problem, and no swap is made.
