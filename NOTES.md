# Notes

## Open questions
None.

## Rules that must always hold
1. A taster has at most one dominant sensation at any moment, and it's the one that they pressed last.
2. Tasting a recipe again gives nobody extra weight. So a timing's average is the average of the tasters' own averages, and in each of a verdict's swaps, each taster has one vote in each recipe. A repeat may still change a p.
3. A sensation is reported only when it clears the chance threshold. In a verdict, that's among the tasters who tasted both recipes.
4. Until a session closes, nobody, not even the leader who gave them, learns its recipes' names from the server, or which of its codes share a recipe.
5. A tasting that the server has confirmed is never lost or counted twice, and one that was cut short is never counted. Only `DISCARD` removes a tasting, and just the one that it names.
6. Once a session has closed, its results never change. That doesn't bar mending the method, and a mended report applies to closed sessions too.
7. A booth can't do what only the panel leader may, and a stranger can't do anything.
8. Luck alone rarely gets `different`: however often each recipe was tasted, and whatever was pressed, under 5% of the swaps would get it, had they been the real tastings and been dealt afresh.
9. In a `VERDICT` with one recipe named, exchanging it with the control changes only the name on the verdict's line, also with unequal repeats.
10. In a timing, an average is never below its shortest, or above its longest.
11. If every press and stop comes one second later, each of a timing's wait figures is one second longer, and its mouthful figures are the same.
12. With at most 12 tasters, who each tasted both recipes equally often, a verdict is what it would be if a swap just exchanged their votes.
13. A report that runs out of memory gets `ERR busy`, with no part of a listing. The server loses nothing, and keeps serving.

## Other rules
- Of two presses in the same millisecond, the second counts.
- Sensations that tie, or spans that start together, are listed in the order that `OPEN` gave the sensations.
- A session's sensations, codes and recipes can't be changed after `OPEN`. A session is never deleted, and nor is an enrolled taster.
- `CLOSE` doesn't wait for tastings that are under way. Their `STOP` is refused.
- Repeating `CLOSE`, or enrolling someone again in an open session, does no harm and gets `OK`.
- Every leader can run every session, and every booth can send any enrolled taster's tasting.
- The server hangs up after a failed sign-in, a line that isn't a command (even an empty one), or a line of over 32 KB (512 bytes for the sign-in). It also does if a line takes over 30 seconds to arrive, and after a minute of silence before the sign-in, or two hours after it.
- The server won't start if one token is both a booth's and a leader's.
- A verdict's groups are dealt from just the tasters who tasted both recipes, and by their tastings of those two, so they can differ from one recipe to the next.
- Nobody is ahead at a moment that a verdict has set aside, so a swap's stretch that crossed it becomes two.
- The largest `VERDICT` answers within 10 seconds, and booths don't wait for it.

These are limits that the owner has accepted:
- The test against chance is the exact binomial test, one-sided at 5%. Its threshold is often one taster higher than that of the normal approximation, which many sensory labs use.
- `COMPARE` uses the test for two proportions, two-sided at 5%, with Yates's correction. It treats the two groups of tasters as unrelated, even if they're the same people. So if 5 of 20 tasters change their choice and the rest don't, it finds nothing.
- `COMPARE` needs no least number of tasters. One taster of a recipe against 17 who agree on the other is enough for a difference.
- No report lists a gap in a sensation that clears chance in neither recipe. So with 8 sensations, 13 of 75 tasters against none of 75 isn't listed.
- `SEQUENCE`, `SHARES` and `COMPARE` don't allow for making their tests many times. In 200 sessions of 12 tasters pressing 8 buttons at random, six times a mouthful, `SEQUENCE` listed something in 79% and `COMPARE` in 54%. With 30 tasters it was 99% and 80%, and half of the sequences had a stretch of 10 moments or more.
- A mouthful begins at its first press. Only `TIMING` shows the wait before that, and it tests nothing. So a sensation that arrives at once in one recipe, and after 18 of 20 seconds in another, is no difference to `COMPARE` or `VERDICT` if nothing was pressed before it.
- A tasting has no id beyond its session, taster and code, so a repeated request can't be told from a new one. README.md says what that means for `DISCARD`.
- `PROGRESS` doesn't show a tasting that's under way, so the leader gets no warning that `CLOSE` will lose it. A session can't be reopened.
- A recipe that's mistyped in `OPEN` can't be seen until the close, or ever mended. With `100=std,101=sdt`, no report can join the two codes' tastings.
- A sensation that's held for under a hundredth of the mouthful can be missed, even if everyone pressed it. Five seconds of bitter at the start of a 20-minute chew isn't in `SEQUENCE`, `COMPARE` or `VERDICT`.
- If the server is killed, and its journal is then cut short, as by a bad copy, it starts without the lost changes, and the log speaks only of torn bytes. That can lose a confirmed tasting, or reopen a closed session. After a clean stop, it refuses such a journal.
