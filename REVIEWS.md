# Reviews
The owner has since decided points 1, 2, 7 and 9 below. README.md has the rules as they are now.

## 2027-01-07, of a9d9882
No bug was found.

### What was tried
All of it went through a program that added the package as a user would.
- **22,000 random rosters against a separate model in Python,** comparing every printed line of checks, verdicts, swap reports, both searches and approvals, and the duties left afterward. They had every kind of rule, late histories, needs, flights, fixed days, word and group edges, leap days, very heavy weights, odd names, and repeated, overlapping and bad requests. Nothing differed or panicked.
- **Speed, with 600 people, three years and 30 needs.** 1,000 requests of up to two weeks took under 0.03 s, even with one person in all of them. The slowest list took 0.45 s: random duties, with each request for all three years. A crew of 5,000 over ten years was tried too.
- **Sizes beyond the ticket's.** With 1,100 needs, 1,000 requests took up to 1.2 s. Time also grows with a window that's longer than the roster: a search for trades over three years went from 0.03 s to 0.2 s with windows of 100 years, and to 15 s with one of the whole calendar.
- README.md's example, the demo, empty lists, and dates at the calendar's ends.

### For the owner to decide
Each of these looks deliberate, but could hurt a user. Patterns begin on 1 March 2027.
1. **Should a longer run before a short rest count as worse?** The rule is no day shift for 2 days after 2 or more nights. Ann has `.......nn.d.`, which breaks it, and Bo has `....nnn.....`. Their swap of the 5th to 7th is made, so Ann's one day of rest now follows five nights. A trip of 7 days can become 14 in the same way.
2. **Should `rest_after` let a double through?** The rule is no day shift for 1 day after 2 or more nights, and Ann has `...nn...`. Taking a `d` on the 6th is refused. Taking a `b`, which is that day shift and a night too, is made, and `check` finds no violation, since the run goes on. Only `min_gap` sees that day shift.
3. **Should a swap at the roster's end be unchecked?** With no day shift allowed after a night, Ann `....` and Bo `...n` may swap the 4th. If the roster also has the 5th, with a day shift for Ann, it's refused. A swap can likewise leave someone offshore on the last day, with no flight back known.
4. **Should a swap be unchecked if no past could make it break the rule?** The limit is 10 nights in 28, and Ann rests from the 1st to the 26th. Her request to take a night on the 27th is unchecked and isn't made, though that window can have 2 nights at most. With a yearly limit, that holds back every added duty of its kind in a newcomer's first year. It follows SPEC.md, but "in a way that could break that rule" in NOTES.md suggests otherwise.
5. **Should a request that changes nothing take its days?** With Ann `d...`, Bo `....` and Cy `....`, Bo and Cy's request for the 1st to 4th is made. Ann and Bo's for the 1st is then taken. The ticket asks for this.
6. **Should a repeat in a later call undo a swap?** If Ann and Bo's request for the 1st is approved in two calls, both answer "made", and the roster is back as it began. The ticket asks for this too, so a caller mustn't send a list twice, or pass on the partner's copy the next morning.

## 2027-01-07, a second review, of 233117b
No bug was found.

### What was tried
This review looked where the first didn't, again through a program that added the package.
- **2,000 rosters of up to three years, each through 120 random steps.** People joined, and duties, skills, needs, flights, fixed days and rules changed between searches and approvals. Limits were set close to what the crew worked, with windows of up to two years. Some 87,000 searches for trades, of up to 200 days, matched `check_swap` on every partner and day, in order and in their counts. Nothing panicked.
- **Changes that shouldn't matter.** Answers stayed the same with the people or rules reversed, a swap's people and spans exchanged, or up to 130 unknown days put before the roster. `since` only left things out. A copy of a roster wasn't touched by approvals on the original, and 600 searches on several cores matched those on one.
- **Other builds.** Development, AVX2 and release builds printed the same bytes as a plain one for 100 of those rosters, and so did JavaScript for seven. `stet prove deps` passes in the caller. JavaScript is up to a few hundred times slower, and takes 3.3 s for the ticket's 1,000 requests.
- **Speed.** With 600 people, a search of all three years for trades took at most 0.13 s, under each of five kinds of long rule. 1,000 requests took at most 0.25 s with all 30 needs short on every day. Adding 200,000 similar names took under 0.1 s.
- Patterns with a line end, a space, a byte order mark, an emoji or a day too many were refused, and changed nothing.

### For the owner to decide
These go on from the list above. Each follows README.md or NOTES.md, but could hurt a user. Patterns begin on 1 March 2027.

7. **Should a skill's name that nobody was ever given be refused?** Ann has `NN` and is a "medic", and Bo has `..` and isn't. If the need for one on nights says "Medic", their swap of both days is made, and no medic is on nights. Only `check` shows that something's wrong. If both are medics and the need is spelled rightly, withdrawing Bo's "Medic" succeeds and does nothing, so the swap is made and `check` finds no shortfall either.
8. **Should a swap be able to mend a short rest by removing it?** The rule is no work for 2 days after 3 or more offshore. Ann has `....DDD.D....`, which breaks it, and Bo has `.......D.....`. Their swap of the 8th is made. Ann loses her one day off, and `check` no longer has her violation. It takes another rule, such as `max_run`, to stop that.
9. **Should a swap be able to put a journey on someone's leave?** Ann has `.......` with the 5th to 7th fixed, Bo has `.NNN...`, and flights are on the 1st, 2nd and 5th. Their swap of the 2nd to 4th is made, so Ann ends a night offshore and flies back on her first day of leave, or of a course.
10. **Should a swap be refused if it only lightens someone's broken windows?** The limit is 2 nights in 7. Ann has `.......nn.nn......` and Bo `.........n........`. Swapping the 9th to 11th takes Ann from four nights to three, raises none of her windows' counts, and keeps Bo within the limit. It's refused, since the 10th is an added night.
11. **Should days that were never written count as known rest?** The roster covers the 1st to 8th, and Ann is added without `known_from` and has duties written only from the 5th. With no day shift allowed after a night, her request for a day shift on the 5th is made, and not unchecked, though nobody said what she did on the 4th.
12. **Should violations that share days be merged?** Everyone works `ddddd..`, under a limit of 260 days in 365, so each has a violation a week that lists a whole year's days. For 600 people over three years, that's 63,000 violations and 88 MB of lines. For 5,000 over ten years, a size that README.md times at 19 ms, `check` takes 6.4 s and over 6 GB.
