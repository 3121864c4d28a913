# Notes

## Open questions
- **Which test against chance?** The spec names none. Sensory labs often use a normal approximation, by which a lone taster can clear chance. This program uses the exact binomial test, one-sided at 5%, so its threshold is often one taster higher than theirs.
- **Which test for two recipes?** It's the usual comparison of two proportions, two-sided at 5%, with Yates's correction for small panels. It treats the two groups of tasters as unrelated, even if they're the same people. So if 5 of 20 tasters change their choice and the rest don't, it finds nothing.
- **Should `COMPARE` need a least number of tasters?** It has none. One taster of a recipe against 17 who agree on the other is enough for a difference, which Fisher's exact test wouldn't give.
- **Should `COMPARE` list a gap in a sensation that clears chance in neither recipe?** It doesn't, by rule 3. So with 8 sensations, 13 of 75 tasters against none of 75 isn't listed.
- **Should a repeated request be told from a new one?** A tasting has no id beyond its session, taster and code. So if a booth that missed its `OK` resends after a `DISCARD`, the spoiled tasting comes back, and the fresh one gets `already_tasted`. And a `DISCARD` that's repeated after the fresh tasting removes that one. Giving each tasting an id would stop both, but would change the protocol.
- **Should the tests allow for being made many times?** As is usual for this method, each is at 5% for one sensation at one moment. So a report often has a stretch by luck. In 200 sessions of 12 tasters pressing 8 buttons at random, six times a mouthful, `SEQUENCE` listed something in 79% and `COMPARE` in 54%. With 30 tasters it was 99% and 80%, and half of the sequences had a stretch of 10 moments or more. A stricter level or a least length would cut that, and miss more real findings.
- **Where does a mouthful begin?** At the first press, so that a slow starter lines up with a quick one. The wait before it is saved, but isn't counted. So a sensation that arrives at once in one recipe, and after 18 of 20 seconds in another, is no difference if nothing was pressed before it.
- **Hidden from whom?** From everyone, including the leader who gave the names. So there are no results before the session closes.

## Rules that must always hold
1. A taster has at most one dominant sensation at any moment, and it's the one that they pressed last.
2. Tasting a recipe again gives nobody extra weight.
3. A sensation is reported only when it clears the chance threshold.
4. Until a session closes, nobody learns its recipes' names from the server, or which of its codes share a recipe.
5. A tasting that the server has confirmed is never lost or counted twice, and one that was cut short is never counted. Only `DISCARD` removes a tasting, and just the one that it names.
6. Once a session has closed, its results never change.
7. A booth can't do what only the panel leader may, and a stranger can't do anything.

## Other rules
- Of two presses in the same millisecond, the second counts.
- Sensations that tie, or spans that start together, are listed in the order that `OPEN` gave the sensations.
- A session's sensations, codes and recipes can't be changed after `OPEN`. A session is never deleted, and nor is an enrolled taster.
- `CLOSE` doesn't wait for tastings that are under way. Their `STOP` is refused.
- Repeating `CLOSE`, or enrolling someone again in an open session, does no harm and gets `OK`.
- Every leader can run every session, and every booth can send any enrolled taster's tasting.
- The server hangs up after a failed sign-in, a line that isn't a command (even an empty one), or a line of over 32 KB (512 bytes for the sign-in). It also does if a line takes over 30 seconds to arrive, and after a minute of silence before the sign-in, or two hours after it.
- The server won't start if one token is both a booth's and a leader's.
