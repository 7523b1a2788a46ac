# Reviews

## 2027-01-09, at 3665ea5
One bug, about running time. No wrong result, panic or hang was found.

### Bug: one slow worker under `--slots` makes a run of seconds take minutes
Trying a run within the slots on unequal machines is what the option is for. These are real times of
the built program, and the last two columns differ only in `--slots`:

| Input | Without `--slots` | With `--slots` of a quarter of the copies |
|-|-|-|
| `--copies 400 --speed 3=1` | 14 s | 81 s with `--slots 100` |
| `--copies 600 --speed 3=1` | 21 s | 226 s with `--slots 150` |
| `--copies 5000 --rounds 1 --speed 3=1` | 0.8 s | 114 s with `--slots 1250` |
| `--copies 5000 --rounds 10 --speed 3=1` | 6 s | stopped after 560 s with `--slots 1250` |

The right answer is seconds. The simulated time has to grow, about eight times here, but the sweeps
and the results are the same, and no job is done again. With `--slots` and equal speeds, the second
row takes 19 s and the last 5 s. README.md gives the last row's size "about ten seconds", or "over
half a minute" when slots keep a fast worker waiting. At the rate of the third row, it takes about
twenty minutes, and nothing is printed meanwhile.

### For the owner to decide
README.md or NOTES.md allows each of these, but they could hurt a user.

1. **A run beyond its slots isn't flagged, and its time can be far too good.** This is the open
   question in NOTES.md. `--slots 2 --speed 3=1000` finishes in 1,027 ms. Add `--cut 3@10ms..100ms`,
   and it finishes in 70 ms, with all eight copies on worker 3's two slots. It needs no fault:
   `--slots 2 --fit 60` puts 16 copies on 8 slots. Both exit with 0, and the user has to count the
   placements to find out. Should the account say so, or should a fit stop at the slots?
2. **A stuck random start can print wrong numbers with no warning.**
   `--side 128 --start random --temperatures 1,1.01 --seed 10` gives rung 0 a magnetization of 0.3141
   and a susceptibility of 970.8536, and names no rung. The true values are about 0.9993 and 0.002.
   Two of the seeds from 1 to 24 did that.
3. **With `--csv`, nothing says that a fit fell short,** not even the account. `--fit 60
   --max-copies 8` is such a fit. The warnings about settling and rare swaps are lost too.
4. **If every worker crashes for good, the account is lost along with the results.**
   `--crash 0,1,2,3@1030ms`, which is 8 ms before the end, prints just one line.

### What was tried
- 6,000 drawn runs with slots, fits, crashes, restarts, cuts, speeds, duplicates and up to 100% loss.
  Each printed the bytes of its calm run, or exited with 1 when all workers had crashed for good.
- 600 fits, against a separate model that works from the CSV: the ladder, the count of trials,
  falling short, giving it back, every measurement, and both warnings at the edge of 20 rounds.
- About 750 final placements after crashes, restarts and changes of speed. Each kept to the slots if
  it could, and was as quick as a separate model's best.
- The edges of `--slots`, the temperatures, seeds, speeds and times, and a closed standard output.
- Up to 5,000 copies, 100 workers and 200,000 rounds. `--workers 100 --loss 90` takes 77 s, which
  isn't counted as a bug, since no real network is that bad.
- Four slips in a scratch copy, with which every claim was still proved: dropping the slots or the
  cuts as the simulation starts, timing a job by another machine's speed, and putting the old
  placement in the account. So README.md's "What's proved" has to call those jobs only tested.
