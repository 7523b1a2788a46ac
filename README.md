# Trading temperatures between workers

Simulated workers run copies of a magnetic grid (the Ising model) at a ladder of temperatures.
Neighbors on the ladder swap temperatures in pairs, and the grids stay where they are. Workers can
crash, change speed and lose messages, and the results stay the same to the byte.

    stet build -o tmp/tempering
    tmp/tempering > calm.txt
    tmp/tempering --speed 3=30 --crash 0@150ms..400ms --cut 1,2@500ms..600ms --loss 1 > rough.txt
    cmp calm.txt rough.txt
    tmp/tempering --side 8 --copies 4 --rounds 100 --csv

Standard output has the measurements for every temperature and each copy's journey:

    rung  temperature   energy  magnetization  heat capacity  susceptibility  swaps up
       0       1.8000  -1.8611         0.9575         0.4845          0.1239       57%
       1       1.9363  -1.7953         0.9322         0.6044          0.2564       46%
    ...
    copy  last rung  swaps  round trips  rung over time
       0          4    412            5  ▁▄████▁▁▄▅▆▂▆██▁▁▂▃▆▇█▇▇▃▂▃▂▃█▅█▇▇████▃▂▁▅▁▅▆▁▅▅

Standard error has an account of the workers, in simulated time:

      150.000 ms  worker 0 crashes
      160.000 ms  worker 1 places the copies on workers 3 3 3 3 1 1 2 3

With `--csv`, standard output has the CSV alone. The lines about a fit, settling and rare swaps,
which are described below, then go to standard error, before the account.

`--help` lists the options. The exit code is 1 if every worker crashes for good before the end,
2 for a wrong option, 3 if the results couldn't be written, and 102 if it's refused memory. If
every worker crashes for good, there are no results or warnings about them. Standard error then has
the account up to the last crash with no totals, any line about slots, and a message.

## Was the run long enough?
Every grid starts with all spins up, which is `--start ordered`. With `--start random`, each spin is
drawn from the seed, and a large grid can then take far longer to settle on a cold rung. Run both:
if their tables disagree, give the run more `--rounds` or `--sweeps`.

The program makes one check of its own. It splits the rounds after the warm-up into a first and a
last half, leaving out the middle round of an odd count, and works out each rung's susceptibility in
each half, unrounded. If the larger is more than three times the smaller plus 0.1, the rung is named
right below the measurements:

    Rungs that have not settled: 0, 1, 4. Try more --rounds or --sweeps.

With fewer than 20 rounds after the warm-up, that line says that they are too few to tell. The exit
code is still 0. **A rung that isn't named may still be wrong,** as when it's stuck in the same way
in both halves, **and a noisy one may be named** though it has settled.

## Choosing the ladder
Copies can't travel past neighbors that rarely swap, as happens near the transition on a large grid.
If at least 20 rounds follow the warm-up, the rungs whose "swaps up", unrounded, is below 10% are
named, after any line about settling:

    Rungs that rarely swap up: 2, 3. Add temperatures, or use --fit.

`--temperatures 1.8,2.269,3` gives the ladder, with a copy for each temperature. It takes two or
more, strictly rising, and can't go with `--copies`, `--coldest` or `--hottest`.

`--fit P` adds rungs by trials before the real run, until all neighbors swap at least P% of the
time:

    $ tmp/tempering --side 12 --copies 3 --coldest 1.5 --hottest 3.5 --sweeps 3 --rounds 120 \
        --warmup 30 --fit 25
    8 copies of a 12 x 12 grid, 120 rounds of 3 sweeps, seed 1, ordered start
    Fitted in 4 trials: --temperatures 1.500,1.895,2.093,2.291,2.442,2.593,2.895,3.500

    Measurements per spin, after 30 rounds of warm-up
    rung  temperature   energy  magnetization  heat capacity  susceptibility  swaps up
       0       1.5000  -1.9534         0.9870         0.2171          0.0283       24%
       1       1.8950  -1.8185         0.9435         0.4038          0.1123       51%
    ...

**Trials are noisy, so the real run may swap less than P,** as rung 0 does here. More
`--trial-rounds` make that less likely. To skip the trials next time, give that `--temperatures` in
place of the fit and the first ladder.

1. The first trial has the given ladder, rounded to the nearest thousandth, with repeats dropped.
2. A trial is an ordinary run of `--trial-rounds` rounds, 200 by default. Its warm-up is a tenth,
   rounded down, whatever `--warmup` says.
3. Two neighbors are weak if the colder's "swaps up", unrounded, is below P. Each weak pair gains a
   rung midway, rounded down to a thousandth, unless they're only 0.001 apart.
4. No rung is added beyond `--max-copies`, 100 by default. If room is short, the lowest rates go
   first, and the colder on a tie. A ladder that starts longer is kept whole.
5. Once a trial adds nothing, the real run starts afresh on its ladder. If that trial had a weak
   pair, the line begins `Fit fell short in`, and the exit code is still 0.

Trials are in no table or CSV. The account tells when each trial first ends, and its totals include
the trials.

## Sharing the machines
A fast worker may take every copy. `--slots N`, from 1 to 1,000,000, gives each worker room for N.
A full worker is passed over, and the copy goes to the worker with room that would finish it
soonest. That holds whenever copies are placed, and it changes the time but not the results:

    $ tmp/tempering --speed 3=1000 --slots 3 > results.txt
        2.000 ms  worker 0 places the copies on workers 3 1 2 3 0 1 2 3

Backups, and grids left over from copies that have moved, take no slots. Asking for more copies than
`--workers` times N is a wrong option.

**If all the workers that seem to be up are full, they go beyond their slots,** so that the run
still finishes. That happens when crashes, cuts or lost heartbeats leave too few, or when a fit adds
too many rungs, which `--max-copies` can prevent. The extra copies are spread evenly, with the odd
ones on the fastest, and move off when there's room again. The time is then not that of a run
within the slots, so the account ends with a warning, and the exit code stays as it was:

    Went beyond --slots 2: up to 8 copies were placed on one worker.

That's the most that any one placement gave one worker, in a trial or the real run, however briefly.

## How it works
Every worker follows the same rules, which are in src/worker.stet and its three parts.

1. A copy sweeps its grid, and offers its energy to the worker that hosts its partner.
2. Each partner decides the swap for itself, and goes on to sweep at its new temperature.
3. The keeper, who is the lowest-numbered worker that seems to be up, collects the outcomes. Once it
   has them all, it announces the round, which tells each copy where its next partner is.
4. At each heartbeat, the keeper moves copies off workers that are silent or slow. If no round has
   been completed since the last one, workers repeat what they've said in the open round, unless
   it's still waiting for a long queue of sweeps.
5. A new host asks for the latest grid that anyone has, and replays the recorded rounds from there.
   The grid is sent again only if it hasn't come in the longest time that it could take.
6. When a trial has ended, the keeper works out the next ladder and places its copies by speed.
   Every message says which trial or run it belongs to, so a worker that's behind or restarted joins
   at once.

Every random draw comes from the seed, the round and the rung. So work that's done twice, by two
hosts or two keepers, comes out the same, and no election is needed.

## What's proved
These hold for every experiment, whatever the workers and the network do. They start from the
options once those have been read, and say nothing of a run that panics or never ends.

- **The ladder.** In every completed round, a trial's too, each temperature belongs to exactly one
  copy.
- **Swaps.** Given each other's energies, two partners either trade rungs or both stay. No recorded
  swap is one-sided, and the next round finds each copy on the rung that it moved to. Any two
  neighboring rungs are partners every other round, and they always swap unless the hotter copy has
  the higher energy.
- **The same results.** Two commands that differ only in `--workers`, `--slots`, `--speed`,
  `--crash`, `--cut`, `--latency`, `--loss`, `--duplicates` and `--network-seed` print the same
  bytes to standard output, if both exit with 0. That goes for fitted runs too. What's printed
  depends on the record, the fit's outcome, the warm-up and `--csv` alone. That it's the right text
  for those is only tested.
- **The fit.** A listed or fitted ladder rises strictly. A fitted one keeps all of the first trial's
  temperatures, and has no more than `--max-copies` unless it started longer. Given a trial's swap
  rates, new rungs are only chosen midway between weak neighbors, and no weak pair is passed over
  unless the ladder is full. The rest of the fit is only tested: rounding the first ladder,
  measuring the rates, the arithmetic of "midway" and "weak", who goes first when room is short,
  going on from trial to trial, and whether it fell short.
- **Giving a fit back.** The fitted ladder as `--temperatures`, with no `--fit`, prints the same
  bytes apart from the line about the fit, if both runs exit with 0. That the ladder reads back from
  that line is only tested.
- **The start.** With an ordered start, every copy begins with all spins up.
- **The check for settling** is made just when at least 20 rounds follow the warm-up. It picks the
  rungs whose two halves disagree, in rising order. Working out a half's susceptibility, the limit
  of three times plus 0.1, and printing the line are only tested.
- **The warning about swaps** picks just the rungs whose swaps are under a tenth of their offers, in
  rising order, and none unless 20 rounds follow the warm-up. Counting those and printing the line
  are only tested.
- **Going beyond the slots** is found just when a placement in the account gives a worker more than
  its slots, and the number found is the most that any of them gives one worker. That the account
  has every placement, and printing the line, are only tested.
- **A snapshot of a copy,** which is what a message carries, shares its grid and allocates nothing.
  How many are sent is only tested, and a whole run's memory is measured by hand.
- **Options.** The simulation is started with the experiment, the fit, the slots and the faults that
  were asked for. The warm-up is the one that was asked for, or else a tenth of the rounds, rounded
  down.

The next four rules are proved for whatever settings the simulation hands to its network and its
workers. **That it hands on the ones you asked for, such as `--slots` and `--cut`, is only tested.**
So is working out a job's time from `--speed`. A speed here means that time, rounded up to a
microsecond.

- **The network** lets no message across a cut, and loses or repeats no other unless it's asked to.
  It counts each message that it sends, loses or duplicates. Delivering the messages, and bringing
  about the crashes and the changes of speed, is only tested.
- **Who seems to be up.** A worker takes another for up until it has heard nothing from it for more
  than five of its own heartbeats. It tells the others the speed that it's given, and goes by the
  last speed that each has told it. That this view catches up with the truth is only tested.
- **Placement.** A keeper places the copies at each heartbeat, and when it begins the next trial or
  the real run, once it has heard the speeds of all who seem to be up. Every copy goes to one of
  them. A slower worker never gets more than a faster one, and no copy would be finished sooner if
  it moved to the end of the queue on a worker with room. Working that out always ends. A running
  worker keeps its placement until it makes a new one as keeper, or is told of a later one.
- **Slots.** In a keeper's placement, no worker has more than its slots if those that seem to be up
  have enough between them. If they haven't, all are full, and their numbers of copies differ by at
  most one.

The rest of placement is only tested: that the first deal fits in the slots, which copies move, that
the news spreads, that workers run just the copies placed on them, and that the account shows the
placements that were made.

## What's only tested
- That a run finishes if one worker survives, under random mixes of crashes, restarts, cuts, speed
  changes, and lost, repeated or reordered messages. Each run is compared with a textbook version,
  and so is each fit. With too few slots, each is compared with a calm run that has no limit.
- That a restarted worker learns a fitted ladder from the others, and that the fit starts again if
  all were down.
- That the faults really happen: when each machine is down, how fast it works, how often messages
  are lost or repeated, and how long they take.
- The physics. Sweeps are compared with a plain heat bath, measurements from either start with exact
  sums for a 3 by 3 grid and with Onsager's solution, short ordered runs of large grids with Yang's
  magnetization, and the chance of an uphill swap with the Metropolis rule.
- The text. Every cell of the two tables, and the lines about settling and swaps, is compared with
  one worked out from the textbook run. The heading, the line about the fit, the CSV and the account
  are compared with examples. With `--csv`, standard error has every line that would be beside the
  tables. The account of a run that nobody survives is compared with that of one whose workers come
  back.
- Reading the command line: the options' names and defaults, and what's refused.
- That handovers and backups keep the repeated work small, and that a grid or a round that arrives
  out of order is still used.
- That if no message is lost, a move costs at most two grids, and a copy sends few messages in a
  round, however long it lasts. That recovery from lost messages stays quick.
- That the cuts in the account are those that messages meet.

Indexes and arithmetic that the compiler can't prove safe are checked as the program runs.

## Size
The default run takes a quarter of a second. The record stays in memory, so a million rounds of 8
copies take about 460 MB. The time grows with the square of the workers, since all hear each other's
heartbeats, and with the square of the copies on one worker. Ten rounds take about six seconds with
1,000 workers, two with 5,000 copies and fifteen with 20,000.

Simulated time spent waiting costs only its heartbeats. With `--speed 3=1`, and `--slots` of a
quarter of the copies, ten rounds of 5,000 copies take five seconds. `--copies 400` takes 12 to 17
seconds, with the slots or without, and most of that is its sweeps.

A grid takes a byte for each spin, so `--side 4096 --sweeps 1 --rounds 5` takes about 160 MB. With a
change of speed, a cut, a restart or `--loss 20` it takes up to twice that, as larger grids do, and
with `--loss 50` about 370 MB. A worker keeps its last grid of each copy that it has hosted or backed
up, so under heavy loss the memory can grow with the workers times the copies.

A trial costs what any run of its length does, and its record is dropped when it's over.
`--side 64 --fit 20` takes about twelve seconds, for four trials and a run of 25 copies.
