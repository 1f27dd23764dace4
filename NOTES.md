# Notes

## Open questions
- **The spec names no rules or crew size.** The package offers kinds of limit, and the planner gives the numbers. It holds no law or agreement of its own.
- **Is making a violation worse a "new violation"?** Taken as yes. A swap is refused if any day that it adds counts in a broken window, even one that was broken already.
- **May a swap be suggested if its windows reach before the known history?** Taken as no, since it might break a rule unseen. Such swaps are returned apart, as unchecked.
- **What if the known days alone break a window that reaches before the history?** It's reported as a violation, and marked unchecked as well.

## What must always hold
1. No broken rest rule goes unreported, and nobody is reported for a rule that they keep.
2. Every violation names the person, the rule and the exact days, wherever those fall in the words.
3. A swap leaves every shift on every day with the head count that it had.
4. A swap that's called legal gives nobody a new violation, and makes none worse, whatever they worked before their known history.
5. A window that reaches before someone's known history is marked unchecked, and never passes as clean.
6. A change that's refused leaves the roster as it was.
