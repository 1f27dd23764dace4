# Reviews

## 2027-01-07, of a9d9882
No bug was found.

### What was tried
All of it went through a program that added the package as a user would.
- **22,000 random rosters against a separate model in Python,** comparing every printed line of checks, verdicts, swap reports, both searches and approvals, and the duties left afterward. They had every kind of rule, late histories, needs, flights, fixed days, word and group edges, leap days, very heavy weights, odd names, and repeated, overlapping and bad requests. Nothing differed or panicked.
- **Speed, with 600 people, three years and 30 needs.** 1,000 requests of up to two weeks took under 0.03 s, even with one person in all of them. The slowest list took 0.45 s: random duties, with each request for all three years. A crew of 5,000 over ten years was tried too.
- **Sizes beyond the ticket's.** With 1,100 needs, 1,000 requests took up to 1.2 s. Time also grows with a window that's longer than the roster: a search for trades over three years went from 0.03 s to 0.2 s with windows of 100 years, and to 15 s with one of the whole calendar.
- README.md's example, the demo, empty lists, and dates at the calendar's ends.

### For the owner to decide
Each of these looks deliberate, but could hurt a user. Patterns begin on 1 March 2027.
1. **Should a longer run before a short rest count as worse?** The rule is no day shift for 2 days after 2 or more nights. Ann has `.......nn.d.`, which breaks it, and Bo has `....nnn.....`. Their swap of the 5th to 7th is made, so Ann's one day of rest now follows five nights. A trip of 7 days can become 14 in the same way.
2. **Should `rest_after` let a double through?** The rule is no day shift for 1 day after 2 or more nights, and Ann has `...nn...`. Taking a `d` on the 6th is refused. Taking a `b`, which is that day shift and a night too, is made, and `check` finds no violation, since the run goes on. Only `min_gap` sees that day shift.
3. **Should a swap at the roster's end be unchecked?** With no day shift allowed after a night, Ann `....` and Bo `...n` may swap the 4th. If the roster also has the 5th, with a day shift for Ann, it's refused. A swap can likewise leave someone offshore on the last day, with no flight back known.
4. **Should a swap be unchecked if no past could make it break the rule?** The limit is 10 nights in 28, and Ann rests from the 1st to the 26th. Her request to take a night on the 27th is unchecked and isn't made, though that window can have 2 nights at most. With a yearly limit, that holds back every added duty of its kind in a newcomer's first year. It follows SPEC.md, but "in a way that could break that rule" in NOTES.md suggests otherwise.
5. **Should a request that changes nothing take its days?** With Ann `d...`, Bo `....` and Cy `....`, Bo and Cy's request for the 1st to 4th is made. Ann and Bo's for the 1st is then taken. The ticket asks for this.
6. **Should a repeat in a later call undo a swap?** If Ann and Bo's request for the 1st is approved in two calls, both answer "made", and the roster is back as it began. The ticket asks for this too, so a caller mustn't send a list twice, or pass on the partner's copy the next morning.
