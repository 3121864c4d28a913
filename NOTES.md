# Notes

## Open questions
None.

## Rules that must always hold
1. A taster has at most one dominant sensation at any moment, and it's the one that they pressed last.
2. Tasting a recipe again gives nobody extra weight. So a timing's average is the average of the tasters' own averages, and in each of a verdict's swaps, each taster has one vote in each recipe. A repeat may still change a p.
3. A sensation is reported only when it clears the chance threshold. In a verdict, that's among the tasters who tasted both recipes.
4. Until a session closes, nobody, not even the leader who gave them, learns its recipes' names from the server, or which of its codes share a recipe.
5. A tasting that the server has confirmed is never lost or counted twice, and one that was cut short is never counted. Only `DISCARD` removes a tasting, and just the one that it names.
6. Once a session has closed, its results never change. That doesn't bar mending the method, and a mended report applies to closed sessions too.
7. A booth can't do what only the panel leader may, and a stranger can't do anything.
8. Luck alone rarely gets `different`: however often each recipe was tasted, and whatever was pressed, under 5% of the swaps would get it, had they been the real tastings and been dealt afresh.
9. In a `VERDICT` on two recipes, naming the other one as the control changes only the name on the verdict's line, also with unequal repeats.
10. A timing's average is never below its shortest, or above its longest. If every press and stop comes one second later, each wait figure is one second longer, and the mouthful figures are the same.
11. A report that runs out of memory gets `ERR busy`, with no part of a listing. The server loses nothing, and keeps serving.

## Other rules
- Of two presses in the same millisecond, the second counts.
- Sensations that tie, or stretches that start together, are listed in the order that `OPEN` gave the sensations.
- Repeating `CLOSE`, or enrolling someone again in an open session, does no harm and gets `OK`.
- Every leader can run every session, and every booth can send any enrolled taster's tasting.
- Extra spaces in a request, and a carriage return before its newline, are ignored.
- A malformed request gets `bad_argument` even if it's for the other role. `OPEN` refuses a list that's too short before a duplicate, and both before `session_exists`.
- The server hangs up after a failed sign-in, a line that isn't a command (even an empty one), or a line of over 32 KB (512 bytes for the sign-in). It also does if a line takes over 30 seconds to arrive, and after a minute of silence before the sign-in, or two hours after it.
- The server won't start if one token is both a booth's and a leader's.
- Nobody is ahead at a moment that a verdict has set aside, so a swap's stretch that crossed it becomes two.
- The largest `VERDICT` answers within 10 seconds, and booths don't wait for it.

The owner has accepted these limits, as well as those that README.md gives:
- The test against chance is the exact binomial test, one-sided at 5%. Its threshold is often one taster higher than that of the normal approximation, which many sensory labs use.
- `COMPARE`'s test is two-sided, and treats the two groups of tasters as unrelated, even if they're the same people. So if 5 of 20 tasters change their choice and the rest don't, it finds nothing. It needs no least number of tasters, so one taster of a recipe against 17 who agree on the other is enough for a difference.
- No report lists a gap in a sensation that clears chance in neither recipe. So with 8 sensations, 13 of 75 tasters against none of 75 isn't listed.
- `SEQUENCE`, `SHARES` and `COMPARE` don't allow for making their tests many times. In 200 sessions of 12 tasters pressing 8 buttons at random, six times a mouthful, `SEQUENCE` listed something in 79% and `COMPARE` in 54%. With 30 tasters it was 99% and 80%, and half of the sequences had a stretch of 10 moments or more.
- A mouthful begins at its first press. Only `TIMING` shows the wait before that, and it tests nothing. So a sensation that arrives at once in one recipe, and after 18 of 20 seconds in another, is no difference to `COMPARE` or `VERDICT` if nothing was pressed before it.
- A sensation that's held for under a hundredth of the mouthful can be missed, even if everyone pressed it. Five seconds of bitter at the start of a 20-minute chew isn't in `SEQUENCE`, `COMPARE` or `VERDICT`.
- `CLOSE` doesn't wait for a tasting that's under way, whose `STOP` is then refused. `PROGRESS` doesn't show such a tasting, so the leader gets no warning, and a session can't be reopened.
- A session's sensations, codes and recipes are fixed by `OPEN`, so a mistyped recipe can't be seen until the close, or ever mended. With `100=std,101=sdt`, no report can join the two codes' tastings.
- If the server is killed, and its journal is then cut short, as by a bad copy, it starts without the lost changes, and the log speaks only of torn bytes. That can lose a confirmed tasting, or reopen a closed session. After a clean stop, it refuses such a journal.
