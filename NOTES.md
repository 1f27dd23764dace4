# Notes

## Open questions
- **The spec names no rules or crew size.** The package offers kinds of limit, and the planner gives the numbers. It holds no law or agreement of its own.
- **Is making a violation worse a "new violation"?** Taken as yes. A swap is refused if any day that it adds counts in a broken window, even one that was broken already.
- **May a swap be suggested if its windows reach before the known history?** Taken as no, since it might break a rule unseen. Such swaps are returned apart, as unchecked.
- **What if the known days alone break a window that reaches before the history?** It's reported as a violation, and marked unchecked as well.
- **Which are the "exact days" when a swap adds to an old violation?** Taken as those of the windows that it worsens. For a sixth night in a row under a limit of two, `check_swap` names the last three, and `check` would then name all six. It could name all six too.
- **Should a swap near the roster's end be unchecked?** Taken as no, since the spec only speaks of the history. So a night on the last day can be legal, though the next roster begins with a day shift.
- **Is a day that was never written known?** Taken as yes, as rest, from the roster's first day or `known_from`. So a history that a caller forgets to load passes as clean. `add` could require `known_from`.
- **Should violations that share days be merged?** Taken as no. Someone who goes over a long limit again and again has a violation each time, and each lists a whole window's days, so such a report grows as the days times the window.

## What must always hold
1. No broken rest rule goes unreported, and nobody is reported for a rule that they keep.
2. Every violation names the person, the rule and the exact days, wherever those fall in the words.
3. A swap leaves every shift on every day with the head count that it had.
4. A swap that's called legal gives nobody a new violation, and makes none worse, whatever they worked before their known history.
5. A window that reaches before someone's known history is marked unchecked, and never passes as clean.
6. A change that's refused leaves the roster as it was.

## Other rules
- A night belongs to the day on which it starts, and all of its time counts on that day.
- A day offshore with no shift is work, and not rest.
- Broken windows that end on consecutive days are one violation.
- Days after the roster's end are taken to be as restful as they could be, and their windows aren't marked unchecked. A break that can no longer come in time is a violation already.
- `since` leaves out the violations that end before it. One that goes on to that day is reported whole.
- The window of `rest_after` is its run and its rest together, and that of `min_gap` or `max_run` is one day more than its number. That decides how long each stays unchecked.
- For `rest_after`, a run's rest doesn't begin while the run goes on, even if its duties are in `free_of`. They're at fault only in the rest after an earlier run.
- A swap that moves the days of a violation is refused, even if there'd be fewer of them. So is one that moves the end of a run whose rest would still be too short.
- A legal swap may split an old violation, so that `check` lists more of them than before, with fewer days.
- A swap is unchecked only if it changes a day of an unchecked window in a way that could break that rule. If it also breaks a rule, it's refused.
- A swap's days must be known for both people. A search passes over people whose days aren't, and those whose duties are the same.
- `check_swap` lists the swap's `person` before its `partner`.
- A swap's two spans may overlap, and a day that's in both is exchanged once.
- Names are compared exactly. Two people can't share one, but two rules can.
- A window can't be longer than the calendar, which is 3,652,425 days.
- `max_time` is refused if a whole window of its longest duty would come to 2^63 microseconds or more.
