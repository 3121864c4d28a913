# Reviews

## 2027-01-08, at b9c81af
I found no bug in the code. I did find a fault in `VERDICT`'s rules, which the code follows exactly.

### For the owner, first: luck often gets `different` when one recipe has more codes
**Input.** `OPEN s crunchy,sweet,bitter,salty 100=std,101=std,102=std,103=std,200=new`, with 12 tasters who each taste every code. Every tasting has six presses, of random sensations at random times below 20000, and stops at 20000. So the recipes are the same. Then `CLOSE s` and `VERDICT s std new`.

**Right answer.** `different` in under 5% of such sessions. NOTES.md's rule 8 begins "Luck alone rarely gets `different`", and the reply gives a p below 0.05.

**What it did.** It said `different` in 305 of 2,000 sessions, or 15%, with no warning. All 305 had a stretch with `new` ahead, which is the recipe with fewer codes. Each figure below is from 2,000 sessions:

| Codes for std, and for new | 1, 1 | 2, 1 | 3, 1 | 4, 1 |
|-|-|-|-|-|
| 12 tasters | 4.7% | 7.9% | 12.9% | 15.3% |
| 30 tasters | 4.9% | 8.4% | 10.5% | 12.6% |

It's as bad with the extra codes on `new`. It's milder with more sensations (6.9% with 8 of them, 30 tasters and 3 codes against 1), and it didn't show when half of the presses followed a shared story.

The replies match a separate model of the ticket's six rules, and the rest of rule 8, about swaps, holds. So I don't count it as a bug, and mending it means changing the owner's rules. But giving the control extra repeats is an ordinary plan, and a leader could reject a good recipe over it.

### Known gaps that could hurt a user, for the owner to decide
I saw each of these. The first is NOTES.md's open question, and NOTES.md has 2 to 5 as limits that the owner accepted.
1. `TIMING` averages the tasters, and not the tastings. Mouthfuls of 10 and 10 seconds from one taster and 40 from another give `tastings=3` and `average=25.00`, where the ticket's words suggest 20.00. SPEC.md supports 25.00.
2. A booth that resends after a `DISCARD` restores the spoiled tasting, and the fresh one gets `already_tasted`. A repeated `DISCARD` removes the fresh one, and gets `OK`.
3. With 12 tasters pressing 8 buttons at random, `SEQUENCE` listed something in 80% of 200 sessions, and `COMPARE` in 53%. `COMPARE` also lists a difference on one taster against 17.
4. Names can decide a verdict. Six of 20 tasters changing their choice is `different` if they're t01 to t06, and `unclear` if t06 and t13 trade names.
5. Neither `COMPARE` nor `VERDICT` lists a taint that 13 of 75 tasters press against none, with 8 sensations. Nor do they list a first press at 18 seconds against one at 0, though `TIMING` shows it.
6. An open session's recipe names can be read in the data folder's files.

One more isn't in the notes. If the server was killed, and its journal is then cut short, as by a bad copy, it starts without the lost changes. A closed session was open again, and the log spoke only of 32 torn bytes. After a clean stop, it refuses the same cut. That's the store library's way of starting.

### What else I tried, all of it right
- 150 random sessions against my own model: `VERDICT` with 1 to 10 recipes, and every `TIMING`, before and after a kill. They had up to 16 repeats, missed and discarded tastings, odd names and codes, ties, and tastings of 1 ms to an hour.
- Bad numbers, lists and tokens, the wrong role, 500 silent strangers, a `STOP` that's cut short, half-closed connections, and the limits on tasters and sessions.
- 40 booths sending one tasting at once, a `STOP` after the close, and 20 kills and shutdowns under load. All 71,477 confirmed tastings were kept.
- A second server on the same folder, the folder reached through a link or replaced while in use, and its files emptied, altered or removed.
- 88,000 tastings of 1,000 presses. `VERDICT` took 1.1 s, `TIMING` 0.04 s and a restart 1.3 s, and memory peaked at 1.5 GB. Six verdicts at once took under 3 s, and a booth waited at most 17 ms.
