# Trading temperatures between workers

This program is for researchers who study a material by replica exchange, and who want to see how
that job would fare on a group of unreliable machines. It runs several copies of a small magnetic
grid (the Ising model), each on one rung of a ladder of temperatures. In each round, every copy
sweeps its grid, which means drawing each spin afresh, and then neighbors on the ladder may swap
temperatures. The grids stay where they are.

The copies run on simulated workers, which can crash, change speed and lose messages. That changes
how long the run takes, but the results stay the same to the byte.

## Running it
Build the program with `stet build -o tmp/tempering`. With no options, it runs 8 copies for 1,000
rounds on 4 workers. The results go to standard output, and an account of the workers goes to
standard error.

    $ tmp/tempering > tmp/calm.txt 2> tmp/account.txt
    $ cat tmp/calm.txt
    8 copies of a 16 x 16 grid, 1,000 rounds of 20 sweeps, seed 1, ordered start

    Measurements per spin, after 100 rounds of warm-up
    rung  temperature   energy  magnetization  heat capacity  susceptibility  swaps up
       0       1.8000  -1.8611         0.9575         0.4845          0.1239       57%
       1       1.9363  -1.7953         0.9322         0.6044          0.2564       46%
       2       2.0828  -1.6835         0.8811         0.8685          0.8544       36%
       3       2.2405  -1.4961         0.7449         1.5224          3.9548       29%
       4       2.4101  -1.2390         0.4907         1.3774          6.1803       40%
       5       2.5926  -1.0435         0.3059         0.7710          3.8560       51%
       6       2.7889  -0.9114         0.2121         0.5335          2.0711       58%
       7       3.0000  -0.8195         0.1740         0.4367          1.4856         -

    Journeys, from ▁ (coldest) to █ (hottest)
    copy  last rung  swaps  round trips  rung over time
       0          4    412            5  ▁▄████▁▁▄▅▆▂▆██▁▁▂▃▆▇█▇▇▃▂▃▂▃█▅█▇▇████▃▂▁▅▁▅▆▁▅▅
       1          0    385            4  ▂▁▂▄▁▄▆█▂▂▂▁▁▇▅▆▆▄▆▅█▇▅█▆▅▅▄▄▄█▅█▅▅▇▅▆█▄▆▆▇▃▂▂▁▁
       2          3    399            7  ▃▃▅▅▆▇▂▃▁▃▄▅▃▁▂▅▇▆▇▄▆▆▆▄▂▁▂▅▆▃▃▄▃▄▆▅▇▄▆▇▅▂▃▄█▇▃▄
       3          1    406            4  ▄▅▆▁▂▁▄▄▆▆▅▄▂▅▄▃▅▇██▅▂▂▁▄▃██▅▅▂▇▂▁▂▁▄▇▇▅▇███▁▃▄▂
       4          7    403            6  ▅▂▁▃▇▆▇▅▅█▇▃▅▂▁▂██▁▁▂▁▄▂▁▇▁▁▁▂▁▃▆▃▁▃▆▂▄█▂▃▄▆▇███
       5          6    389            3  ▆▆▇▇▅▅▅▇▇▄▃██▆▇▇▂▃▅▇▃▄▃▃▇▄▄▃█▇▇▆▅▆▄▂▁▅▂▁▃▁▂▂▃▆▇▇
       6          5    395            2  ▇▇▄▆▄▂▃▂▃▁▁▇▄▃▃▄▃▁▄▃▁▃▁▅█▆▇▆▇▆▆▁▁▂▃▄▃▁▁▆█▇▆▇▅▅▆▆
       7          2    395            3  ██▃▂▃▃█▆█▇█▆▇▄▆█▄▅▂▂▄▅█▆▅█▆▇▂▁▄▂▄█▇▆▂▃▅▃▄▄▅▁▄▄▂▃

The first table has the measurements at each temperature. Its last column, "swaps up", says how
often a rung swapped with the one above when it had the chance. The second table follows each copy's
journey up and down the ladder.

Now run the same experiment with a worker that crashes and comes back. The account tells what
happened, in simulated time, and `cmp` finds no difference in the results.

    $ tmp/tempering --crash 0@150ms..400ms > tmp/rough.txt

      150.000 ms  worker 0 crashes
      160.000 ms  worker 1 places the copies on workers 1 1 2 3 2 1 2 3
      400.000 ms  worker 0 restarts
      402.000 ms  worker 0 places the copies on workers 0 1 0 3 2 1 2 3
    Finished in 1133.653 ms of simulated time
    Jobs by worker: 1701 2169 2170 2000 (40 done again)
    Messages: 21488 sent, 0 lost, 0 duplicated
    Grids sent: 251, as backups or to new hosts
    $ cmp tmp/calm.txt tmp/rough.txt

`--speed` changes a worker's speed, `--cut` cuts some workers off from the rest, and `--loss` loses
a share of the messages. `--help` lists all the options.

**A cut can make a run look quicker,** since a worker that's alone waits for no messages, and the
first to finish ends the run. `--latency 5ms` takes about 24 simulated seconds, and about 4 with
`--cut 3@0s`.

`--csv` prints every round in place of the tables, and standard output then has the CSV alone. The
lines about a fit, settling and rare swaps, which are described below, go to standard error instead,
before the account.

The exit code is 1 if every worker crashes for good before the end, 2 for a wrong option, 3 if the
results couldn't be written, and 102 if the program is refused memory. If every worker crashes for
good, there are no results or warnings about them, even for the rounds that were completed. Standard
error then has the account up to the last crash with no totals, any line about slots, and a message.

## Was the run long enough?
Every grid starts with all spins up, which is `--start ordered`. With `--start random`, each spin is
drawn from the seed, and a large grid can then take far longer to settle on a cold rung. Run both:
if their tables disagree, give the run more `--rounds` or `--sweeps`.

The program makes one check of its own. It splits the rounds after the warm-up into a first and a
last half, leaving out the middle round of an odd count, and works out each rung's susceptibility in
each half, unrounded. If the larger is more than three times the smaller plus 0.1, the rung is named
right below the measurements:

    Rungs that have not settled: 0, 1, 4. Try more --rounds or --sweeps.

With fewer than 20 rounds after the warm-up, that line says that they are too few to tell. The exit
code is still 0. **A rung that isn't named may still be wrong,** as when it's stuck in the same way
in both halves, **and a noisy one may be named** though it has settled.

## Choosing the ladder
Copies can't travel past neighbors that rarely swap, as happens near the transition on a large grid.
If at least 20 rounds follow the warm-up, the rungs whose "swaps up", unrounded, is below 10% are
named, after any line about settling:

    Rungs that rarely swap up: 2, 3. Add temperatures, or use --fit.

`--temperatures 1.8,2.269,3` gives the ladder, with a copy for each temperature. It takes two or
more, strictly rising, and can't go with `--copies`, `--coldest` or `--hottest`.

`--fit P` adds rungs by trials before the real run, until all neighbors swap at least P% of the
time:

    $ tmp/tempering --side 12 --copies 3 --coldest 1.5 --hottest 3.5 --sweeps 3 --rounds 120 \
        --warmup 30 --fit 25 2> tmp/account.txt | head -7
    8 copies of a 12 x 12 grid, 120 rounds of 3 sweeps, seed 1, ordered start
    Fitted in 4 trials: --temperatures 1.500,1.895,2.093,2.291,2.442,2.593,2.895,3.500

    Measurements per spin, after 30 rounds of warm-up
    rung  temperature   energy  magnetization  heat capacity  susceptibility  swaps up
       0       1.5000  -1.9534         0.9870         0.2171          0.0283       24%
       1       1.8950  -1.8185         0.9435         0.4038          0.1123       51%

**Trials are noisy, so the real run may swap less than P,** as rung 0 does here. More
`--trial-rounds` make that less likely. To skip the trials next time, give that `--temperatures` in
place of the fit and the first ladder.

1. The first trial has the given ladder, rounded to the nearest thousandth, with repeats dropped.
2. A trial is an ordinary run of `--trial-rounds` rounds, 200 by default. Its warm-up is a tenth,
   rounded down, whatever `--warmup` says.
3. Two neighbors are weak if the colder's "swaps up", unrounded, is below P. Each weak pair gains a
   rung midway, rounded down to a thousandth, unless they're only 0.001 apart.
4. No rung is added beyond `--max-copies`, 100 by default. If room is short, the lowest rates go
   first, and the colder on a tie. A ladder that starts longer is kept whole.
5. Once a trial adds nothing, the real run starts afresh on its ladder. If that trial had a weak
   pair, the line begins `Fit fell short in`, and the exit code is still 0.

Trials are in no table or CSV. The account tells when each trial first ends, and its totals include
the trials.

## Sharing the machines
A fast worker may take every copy. `--slots N`, from 1 to 1,000,000, gives each worker room for N.
A full worker is passed over, and the copy goes to the worker with room that would finish it
soonest. That holds whenever copies are placed, and it changes the time but not the results:

    $ tmp/tempering --speed 3=1000 --slots 3 2>&1 | grep places
        2.000 ms  worker 0 places the copies on workers 3 1 2 3 0 1 2 3

Backups, and grids left over from copies that have moved, take no slots. Asking for more copies than
`--workers` times N is a wrong option.

**If all the workers that seem to be up are full, they go beyond their slots,** so that the run
still finishes. That happens when crashes, cuts or lost heartbeats leave too few, or when a fit adds
too many rungs, which `--max-copies` can prevent. The extra copies are spread evenly, with the odd
ones on the fastest, and move off when there's room again. The time is then not that of a run
within the slots, so the account ends with a warning, and the exit code stays as it was:

    Went beyond --slots 2: up to 8 copies were placed on one worker.

That's the most that any one placement gave one worker, in a trial or the real run, however briefly.

**A fitted ladder that outgrew the slots is refused if it's given back** as `--temperatures` with
the same `--workers` and `--slots`, since it then asks for more copies than they have room for.

## How it works
Every worker follows the same rules, which are in src/worker.stet and its four parts.

1. A copy sweeps its grid, and offers its energy to the worker that hosts its partner.
2. Each partner decides the swap for itself, and goes on to sweep at its new temperature.
3. The keeper, who is the lowest-numbered worker that seems to be up, collects the outcomes. Once it
   has them all, it announces the round, which tells each copy where its next partner is.
4. At each heartbeat, the keeper moves copies off workers that are silent or slow. If no round has
   been completed since the last one, workers repeat what they've said in the open round, unless
   it's still waiting for a long queue of sweeps.
5. A new host asks for the latest grid that anyone has, and replays the recorded rounds from there.
   The grid is sent again only if it hasn't come in the longest time that it could take.
6. When a trial has ended, the keeper works out the next ladder and places its copies by speed.
   Every message says which trial or run it belongs to, so a worker that's behind or restarted joins
   at once.

Every random draw comes from the seed, the round and the rung. So work that's done twice, by two
hosts or two keepers, comes out the same, and no election is needed.

NOTES.md has the rules that must always hold, and the details that this page leaves out.

## What's proved
`stet prove` proves these for every experiment, whatever the workers and the network do. They start
from the options once those have been read, and say nothing of a run that panics or never ends. Each
stops where its words do, and the next section lists the jobs around them that are only tested.

- **The ladder.** In every completed round, a trial's too, each temperature belongs to exactly one
  copy.
- **Swaps.** Given each other's energies, two partners either trade rungs or both stay. No recorded
  swap is one-sided, and the next round finds each copy on the rung that it moved to. Any two
  neighboring rungs are partners every other round, and they always swap unless the hotter copy has
  the higher energy.
- **The same results.** Two commands that differ only in `--workers`, `--slots`, `--speed`,
  `--crash`, `--cut`, `--latency`, `--loss`, `--duplicates` and `--network-seed` print the same
  bytes to standard output, if both exit with 0. That goes for fitted runs too. What's printed
  depends on the recorded rounds, the fit's outcome, the warm-up and `--csv` alone.
- **The fit.** A listed or fitted ladder rises strictly. A fitted one keeps all of the first trial's
  temperatures, and has no more than `--max-copies` unless it started longer. Given a trial's swap
  rates, new rungs are only chosen midway between weak neighbors, and no weak pair is passed over
  unless the ladder is full.
- **Giving a fit back.** A run on the fitted ladder, with no `--fit`, prints the same bytes apart
  from the line about the fit, if both runs exit with 0.
- **The start.** With an ordered start, every copy begins with all spins up.
- **The warnings.** Rungs are checked just when at least 20 rounds follow the warm-up. The check for
  settling picks the rungs whose two halves disagree. The check for rare swaps picks those whose
  counted swaps are under a tenth of their offers. Both list them in rising order.
- **Going beyond the slots.** This is found just when a placement in the account gives a worker more
  than its slots, and the number found is the most that any of them gives one worker.
- **Sharing grids.** A snapshot of a copy, which is what a message carries, shares its grid and
  allocates nothing.
- **Options.** The simulation is started with the experiment, the fit, the slots and the faults that
  were asked for. The warm-up is the one that was asked for, or else a tenth of the rounds, rounded
  down.

The last four are proved for whatever settings the simulation hands to its network and its workers.
A speed here means the time that a job takes, rounded up to a microsecond.

- **The network.** It lets no message across a cut, and loses or repeats no other unless it's asked
  to. It counts each message that it sends, loses or duplicates.
- **Who seems to be up.** A worker takes another for up until it has heard nothing from it for more
  than five of its own heartbeats. It tells the others the speed that it's given, and goes by the
  last speed that each has told it.
- **Placement.** A keeper places the copies at each heartbeat, and when it begins the next trial or
  the real run, once it has heard the speeds of all who seem to be up. Every copy goes to one of
  them. A slower worker never gets more than a faster one, and no copy would be finished sooner if
  it moved to the end of the queue on a worker with room. Working that out always ends. A running
  worker keeps its placement until it makes a new one as keeper, or is told of a later one.
- **Slots.** In a keeper's placement, no worker has more than its slots if those that seem to be up
  have enough between them. If they haven't, all are full, and their numbers of copies differ by at
  most one.

## What's only tested
`stet test --scripts` tests these on examples and on drawn inputs. None of them is proved.

- **Finishing.** A run finishes if one worker survives, under random mixes of crashes, restarts,
  cuts, speed changes, and lost, repeated or reordered messages. Each run is compared with a
  textbook version. With too few slots, each is compared with a calm run that has no limit.
- **The physics.** Sweeps are compared with a plain heat bath, and the chance of an uphill swap with
  the Metropolis rule. Measurements from either start are compared with exact sums for a 3 by 3 grid
  and with Onsager's solution, and short ordered runs of large grids with Yang's magnetization.
- **The printed text.** Every cell of the two tables, and the lines about settling and swaps, is
  compared with one worked out from the textbook run. The heading, the line about the fit and the
  CSV are compared with examples. With `--csv`, standard error has every line that would be beside
  the tables.
- **The numbers behind the warnings.** The textbook run also checks each half's susceptibility, the
  limit of three times plus 0.1, and the counts of swaps and offers.
- **The rest of the fit.** Each fit is compared with a textbook version. That covers rounding the
  first ladder, measuring the rates, the arithmetic of "midway" and "weak", who goes first when room
  is short, going on from trial to trial, and whether it fell short. The ladder reads back from the
  line about the fit. A restarted worker learns the ladder from the others, and the fit starts again
  if all were down.
- **The account.** It has every placement that was made, and its cuts are those that messages meet.
  Its text, including the line about slots, is compared with examples. The account of a run that
  nobody survives is compared with that of one whose workers come back.
- **The command line.** The tests cover the options' names and defaults, and what's refused.
- **The simulation.** It hands on the settings that you asked for, such as `--slots` and `--cut`,
  and works out a job's time from `--speed`. It delivers the messages, and the faults really happen:
  the tests check when each machine is down, how fast it works, how often messages are lost or
  repeated, and how long they take.
- **The rest of placement.** The first deal fits in the slots, the right copies move, the news
  spreads, and workers run just the copies placed on them. A worker's view of who is up, and how
  fast they are, catches up with the truth.
- **The cost of recovery.** Handovers and backups keep the repeated work small, a grid or a round
  that arrives out of order is still used, and recovery from lost messages stays quick. If no
  message is lost, a move costs at most two grids, and a copy sends few messages in a round, however
  long it lasts.

Indexes and arithmetic that the compiler can't prove safe are checked as the program runs. The times
and the memory below were measured by hand.

## Size
The default run takes a quarter of a second. The record stays in memory, so a million rounds of 8
copies take about 460 MB. The time grows with the square of the workers, since all hear each other's
heartbeats, and with the square of the copies on one worker. Ten rounds take about six seconds with
1,000 workers, two with 5,000 copies and fifteen with 20,000.

Simulated time spent waiting costs only its heartbeats. With `--speed 3=1`, and `--slots` of a
quarter of the copies, ten rounds of 5,000 copies take five seconds. `--copies 400` takes 12 to 17
seconds, with the slots or without, and most of that is its sweeps.

A grid takes a byte for each spin, so `--side 4096 --sweeps 1 --rounds 5` takes about 160 MB. With a
change of speed, a cut, a restart or `--loss 20` it takes up to twice that, as larger grids do, and
with `--loss 50` about 370 MB. A worker keeps its last grid of each copy that it has hosted or
backed up, so under heavy loss the memory can grow with the workers times the copies.

A trial costs what any run of its length does, and its record is dropped when it's over.
`--side 64 --fit 20` takes about twelve seconds, for four trials and a run of 25 copies.
