# Reviews

## 2027-01-08, at b9c81af
I found no bug in the code. I did find a fault in `VERDICT`'s rules, which the code follows exactly.

### For the owner, first: luck often gets `different` when one recipe has more codes
**Input.** `OPEN s crunchy,sweet,bitter,salty 100=std,101=std,102=std,103=std,200=new`, with 12 tasters who each taste every code. Every tasting has six presses, of random sensations at random times below 20000, and stops at 20000. So the recipes are the same. Then `CLOSE s` and `VERDICT s std new`.

**Right answer.** `different` in under 5% of such sessions. NOTES.md's rule 8 begins "Luck alone rarely gets `different`", and the reply gives a p below 0.05.

**What it did.** It said `different` in 305 of 2,000 sessions, or 15%, with no warning. All 305 had a stretch with `new` ahead, which is the recipe with fewer codes. Each figure below is from 2,000 sessions:

| Codes for std, and for new | 1, 1 | 2, 1 | 3, 1 | 4, 1 |
|-|-|-|-|-|
| 12 tasters | 4.7% | 7.9% | 12.9% | 15.3% |
| 30 tasters | 4.9% | 8.4% | 10.5% | 12.6% |

It's as bad with the extra codes on `new`. It's milder with more sensations (6.9% with 8 of them, 30 tasters and 3 codes against 1), and it didn't show when half of the presses followed a shared story.

The replies match a separate model of the ticket's six rules, and the rest of rule 8, about swaps, holds. So I don't count it as a bug, and mending it means changing the owner's rules. But giving the control extra repeats is an ordinary plan, and a leader could reject a good recipe over it.

### Known gaps that could hurt a user, for the owner to decide
I saw each of these. The first is NOTES.md's open question, and NOTES.md has 2 to 5 as limits that the owner accepted.
1. `TIMING` averages the tasters, and not the tastings. Mouthfuls of 10 and 10 seconds from one taster and 40 from another give `tastings=3` and `average=25.00`, where the ticket's words suggest 20.00. SPEC.md supports 25.00.
2. A booth that resends after a `DISCARD` restores the spoiled tasting, and the fresh one gets `already_tasted`. A repeated `DISCARD` removes the fresh one, and gets `OK`.
3. With 12 tasters pressing 8 buttons at random, `SEQUENCE` listed something in 80% of 200 sessions, and `COMPARE` in 53%. `COMPARE` also lists a difference on one taster against 17.
4. Names can decide a verdict. Six of 20 tasters changing their choice is `different` if they're t01 to t06, and `unclear` if t06 and t13 trade names.
5. Neither `COMPARE` nor `VERDICT` lists a taint that 13 of 75 tasters press against none, with 8 sensations. Nor do they list a first press at 18 seconds against one at 0, though `TIMING` shows it.
6. An open session's recipe names can be read in the data folder's files.

One more isn't in the notes. If the server was killed, and its journal is then cut short, as by a bad copy, it starts without the lost changes. A closed session was open again, and the log spoke only of 32 torn bytes. After a clean stop, it refuses the same cut. That's the store library's way of starting.

### What else I tried, all of it right
- 150 random sessions against my own model: `VERDICT` with 1 to 10 recipes, and every `TIMING`, before and after a kill. They had up to 16 repeats, missed and discarded tastings, odd names and codes, ties, and tastings of 1 ms to an hour.
- Bad numbers, lists and tokens, the wrong role, 500 silent strangers, a `STOP` that's cut short, half-closed connections, and the limits on tasters and sessions.
- 40 booths sending one tasting at once, a `STOP` after the close, and 20 kills and shutdowns under load. All 71,477 confirmed tastings were kept.
- A second server on the same folder, the folder reached through a link or replaced while in use, and its files emptied, altered or removed.
- 88,000 tastings of 1,000 presses. `VERDICT` took 1.1 s, `TIMING` 0.04 s and a restart 1.3 s, and memory peaked at 1.5 GB. Six verdicts at once took under 3 s, and a booth waited at most 17 ms.

## 2027-01-08, at 485f037
A second review, of what the first didn't cover. I found no bug. The first review's points are all still open.

### Gaps that could hurt a user, for the owner to decide
I saw each of these. None breaks a written rule.
1. **README.md's way of turning a percent into seconds can be far out.** Its example multiplies the percent by the average mouthful, and doesn't say that this needs mouthfuls of about the same length. Twelve tasters all press crunchy at 0 and bitter at 8000. Six stop at 10000, and six at 30000. `SEQUENCE` gives `80 100 bitter` and `TIMING` gives `average=20.00`, which are both right. A leader would work out 16 seconds, though everyone pressed at 8.
2. **`CLOSE` loses a tasting that's under way,** as NOTES.md says, and the leader gets no warning. `PROGRESS` shows someone who's chewing just as it shows someone who never came, and the session can't be reopened.
3. **A recipe that's mistyped in `OPEN` can't be seen until the close, or ever mended.** With `100=std,101=sdt` and six tasters, `TIMING` for `std` has `tastings=6`, and no report can join the other six to them.
4. **Names can hide even a large difference,** which is a stronger case of the first review's gap 4. Of 96 tasters who all press sweet for `std`, 32 press bitter for `new` and the rest sweet. That's `different` with `p=0.0005` if they're t01 to t32, but `unclear` with `p=0.1250` if they're every third name, as when people are numbered in turn across three sittings.
5. **A long mouthful can lose a sensation that everyone pressed.** Twelve tasters hold bitter for the first 5 seconds of a 20-minute chew, and then sweet. `SEQUENCE` gives just `0 100 sweet`, and neither `COMPARE` nor `VERDICT` tells it from a recipe that's only sweet.
6. **When memory is full, a report can end the connection with no `ERR`.** With `STET_MEMORY=64M`, 500 tasters, and tastings sent until `not_saved`, `VERDICT` did that, also after a restart. No data was lost. With 256M, and just as full, it answered.

### What else I tried, all of it right
- 250,000 random requests from six booths and a leader, interleaved over 56 sessions, against my own model. They had refusals, discards and closes in the middle of tastings, CRLF, and names and codes that begin alike, such as `a`, `a-`, `100`, `0100` and `1000`. `PROGRESS` matched throughout. After a kill, so did `SESSIONS` and every `RECIPES`, `SEQUENCE`, `SHARES` and `COMPARE`.
- The chance threshold for 2 to 20 sensations, with 0 to 40, 100, 499 and 500 tasters.
- README.md's advice to taste the recipes equally often, with the first review's random pressing, 12 tasters and 2,000 sessions each. Luck got `different` in 0.5% with three codes a recipe, in 2.5% when a fifth of those tastings were missed, and in 3.6% with one code each and three recipes named.
- Three booths sending each tasting at once, while disk writes kept failing and recovering, or memory filled up, and then a kill. Every tasting that got `OK` or `already_tasted` was kept, and none that got only `not_saved`. No recipe's name reached the log.
- A data folder from the first finished build, fada0df, with an open and a closed session. The reports were unchanged, and `VERDICT` and `TIMING` worked on both once closed.
- 200 seconds of silence during a tasting, lines split across packets, and both sides of the 30-second, one-minute and 32 KB limits. I didn't wait out the two-hour one.
- Odd tokens, and README.md's example as written. A token with a double quote stops the server from starting, with an error that names the variable.
- A session with 200 codes, 500 tasters and the longest names. Hundreds of reports sent without waiting, a leader who never reads, and 30 who hang up during a `VERDICT`. A booth waited at most 21 ms, and memory stayed under 25 MB.
