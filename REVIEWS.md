# Reviews

## 2027-01-09, at 3665ea5
One bug, about running time. No wrong result, panic or hang was found.

### Bug: one slow worker under `--slots` makes a run of seconds take minutes
Trying a run within the slots on unequal machines is what the option is for. These are real times of
the built program, and the last two columns differ only in `--slots`:

| Input | Without `--slots` | With `--slots` of a quarter of the copies |
|-|-|-|
| `--copies 400 --speed 3=1` | 14 s | 81 s with `--slots 100` |
| `--copies 600 --speed 3=1` | 21 s | 226 s with `--slots 150` |
| `--copies 5000 --rounds 1 --speed 3=1` | 0.8 s | 114 s with `--slots 1250` |
| `--copies 5000 --rounds 10 --speed 3=1` | 6 s | stopped after 560 s with `--slots 1250` |

The right answer is seconds. The simulated time has to grow, about eight times here, but the sweeps
and the results are the same, and no job is done again. With `--slots` and equal speeds, the second
row takes 19 s and the last 5 s. README.md gives the last row's size "about ten seconds", or "over
half a minute" when slots keep a fast worker waiting. At the rate of the third row, it takes about
twenty minutes, and nothing is printed meanwhile.

### For the owner to decide
README.md or NOTES.md allows each of these, but they could hurt a user.

1. **A run beyond its slots isn't flagged, and its time can be far too good.** This is the open
   question in NOTES.md. `--slots 2 --speed 3=1000` finishes in 1,027 ms. Add `--cut 3@10ms..100ms`,
   and it finishes in 70 ms, with all eight copies on worker 3's two slots. It needs no fault:
   `--slots 2 --fit 60` puts 16 copies on 8 slots. Both exit with 0, and the user has to count the
   placements to find out. Should the account say so, or should a fit stop at the slots?
2. **A stuck random start can print wrong numbers with no warning.**
   `--side 128 --start random --temperatures 1,1.01 --seed 10` gives rung 0 a magnetization of 0.3141
   and a susceptibility of 970.8536, and names no rung. The true values are about 0.9993 and 0.002.
   Two of the seeds from 1 to 24 did that.
3. **With `--csv`, nothing says that a fit fell short,** not even the account. `--fit 60
   --max-copies 8` is such a fit. The warnings about settling and rare swaps are lost too.
4. **If every worker crashes for good, the account is lost along with the results.**
   `--crash 0,1,2,3@1030ms`, which is 8 ms before the end, prints just one line.

### What was tried
- 6,000 drawn runs with slots, fits, crashes, restarts, cuts, speeds, duplicates and up to 100% loss.
  Each printed the bytes of its calm run, or exited with 1 when all workers had crashed for good.
- 600 fits, against a separate model that works from the CSV: the ladder, the count of trials,
  falling short, giving it back, every measurement, and both warnings at the edge of 20 rounds.
- About 750 final placements after crashes, restarts and changes of speed. Each kept to the slots if
  it could, and was as quick as a separate model's best.
- The edges of `--slots`, the temperatures, seeds, speeds and times, and a closed standard output.
- Up to 5,000 copies, 100 workers and 200,000 rounds. `--workers 100 --loss 90` takes 77 s, which
  isn't counted as a bug, since no real network is that bad.
- Four slips in a scratch copy, with which every claim was still proved: dropping the slots or the
  cuts as the simulation starts, timing a job by another machine's speed, and putting the old
  placement in the account. So README.md's "What's proved" has to call those jobs only tested.

## 2027-01-09, second review, at 775a674
One new bug, about memory. No wrong result, panic or hang was found. The code hasn't changed since
the review above, so its bug and its questions stand.

### Bug: moving large grids to another worker takes gigabytes
Each run below has `--sweeps 1 --rounds 5`. These are the built program's peak memory, calm and with
one incident that moves copies:

| Input | Calm | Incident | With it |
|-|-|-|-|
| `--side 2048` | 44 MB | `--speed 3=100@2s` | 621 MB |
| `--side 2048 --copies 100` | 432 MB | `--speed 3=100@25s` | 5.6 GB |
| `--side 4096` | 155 MB | `--speed 3=100@8s` | 8.8 GB |
| `--side 4096` | 155 MB | `--cut 3@8s..9s` | 6.1 GB |
| `--side 4096` | 155 MB | `--loss 20` | 4.0 GB |
| `--side 4096 --copies 24` | 424 MB | `--speed 3=100@24s` | stopped at 16 GB |
| `--side 6000` | 325 MB | `--speed 3=100@18s` | stopped at 16 GB |
| `--side 8192` | 605 MB | `--crash 3@16s..48s` | stopped at 16 GB |

The right answer is the calm run's bytes, in a few times its memory, since no grid has to move more
than once or twice. Rules 3 and 4 in NOTES.md say that an incident changes only the running time, and
that the run finishes. The calm runs take 1 to 12 s. The three that were stopped had printed nothing,
so on a machine with 16 GB their results are lost. The others printed the right bytes.

The account is off too. In the third row six copies move, once, on a network that loses nothing, and
it says `Grids sent: 510`. With the usual 20 sweeps, `--side 4096 --rounds 3 --speed 3=100@150s` also
takes 8.8 GB. README.md's "Size" gives no warning of this.

### For the owner to decide
README.md or NOTES.md allows both of these, but they could hurt a user.

1. **A fault can make a run look several times quicker, with no `--slots` involved.** Placement
   ignores the time spent on messages, and the run ends when any one worker has every round.
   `--latency 5ms` finishes in 23,830 ms, and in 4,345 ms with `--cut 3@0s`. At the usual latency,
   `--speed 3=1000` finishes in 343 ms, and in 58 ms with that cut. Someone who compares times would
   conclude that the cut helps. Should the account say who finished, and that it was cut off?
2. **The ordered start can print wrong numbers on a rung that isn't named,** at the usual length of
   run. The review above found that of the random start. `--side 512 --temperatures 2.269,2.28` gives
   rung 1 a magnetization of 0.4108, and names only rung 0. A separate cluster simulation gives about
   0.17. With `--seed 2`, rung 0 has a susceptibility of 114 in place of about 1,700, and only rung 1
   is named as not settled. Should one named rung cast doubt on its neighbors?

### What was tried
- Sides from 256 to 8,192, with changes of speed, crashes, restarts, cuts and loss, watching memory.
- 2,000 drawn runs with faults and fits, against a build from before `--slots`. The results, account
  and exit code were the same to the byte, and were so with `--slots 1000000` too. The same 2,000
  experiments with `--start random` gave the CSV of a build from before `--start`.
- All four measurements against exact sums for sides of 2 and 4, at temperatures of 0.001 to 1,000,000,
  with 40 seeds and both starts. Seeds 0 to 199 showed no shared stretch of readings.
- The 24 given cases, repeated and misspelled options, outages that meet end to end, latencies and
  outages of thousands of years, a full or closed standard error, and a grid too large to allocate.
- 100,000 to 200,000 rounds through cuts, restarts and heavy loss, and 3,000 copies on 100 workers.
