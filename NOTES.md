# Notes

## Rules that must always hold
1. In every completed round, a trial's too, each temperature belongs to exactly one copy.
2. Both partners reach the same swap decision, from their integer energies and the shared seed.
3. Crashes, placement, slots and the network change the running time, and never a recorded
   measurement. With either start, and with or without `--fit`, they change no byte of standard
   output.
4. The run, fitted or not, finishes as long as one worker stays up, or comes back.
5. Copies are only given to workers that seem to be up, and a faster worker never gets fewer
   copies than a slower one. Faster means a shorter job, in whole microseconds. That goes for the
   copies that a fit adds too.
6. The measurements at a temperature are those of the magnet at that temperature.
7. `--start random` keeps the numbers, journeys and CSV of the versions that had no `--start`.
8. A rung is named as not settled exactly when its two halves disagree, by the rule in README.md.
9. With at least 20 rounds after the warm-up, a rung is named as rarely swapping exactly when its
   "swaps up", unrounded, is below 10%.
10. A fitted ladder rises strictly and keeps all of the first trial's temperatures. Given back as
    `--temperatures`, without fitting, it prints the same bytes, apart from the line about the fit.
11. A fit adds rungs only midway between weak neighbors, and none beyond `--max-copies`.
12. No worker is given more copies than `--slots` while another that seems to be up has room. If all
    are full, the extra copies are spread evenly, and the odd ones go to the fastest.
13. `--csv` hides no warning. The lines about the fit, settling and rare swaps go to standard error
    with it, and to standard output alone without it.
14. The account says that a run went beyond its slots exactly when one of its placements did.

## Other rules
- The magnet is the square Ising model with wrapped edges, a coupling of 1 and no field.
- Temperatures are spaced by a constant factor, unless `--temperatures` lists them or they're
  fitted. The two ends, and every listed temperature, have at most three decimal places.
- Rounds, rungs, copies and workers are numbered from 0. A copy starts on the rung of its number.
  Trials are numbered from 1.
- The start only chooses the first grids. Sweeps and swaps make the same draws with either. The
  heading above the tables names the start, and the CSV doesn't.
- Even rounds pair rungs 0 and 1, 2 and 3 and so on. Odd rounds pair 1 and 2, 3 and 4 and so on.
- A round's energy and magnetization are read after its sweeps and before its swap.
- The magnetization's sign is ignored in the table, including in the susceptibility, and is kept in
  the CSV. Journeys and the CSV include the warm-up.
- "Swaps up" is the share of a rung's offers to the rung above that led to a swap. A round trip goes
  from the coldest rung to the hottest and back. A journey's picture samples at most 48 rounds.
- Weak neighbors that are 0.001 apart take none of the room under `--max-copies`. They still make
  the fit fall short.
- The real run does all of its own work, though it has the last trial's ladder and seed.
- The run ends when the first worker has recorded every round of the real run. Incidents after that
  don't happen.
- A trial ends when the first worker has recorded its every round. The account tells of that once.
  A trial's jobs are needed once, so those of one that's repeated count as done again.
- Nothing survives a crash: a worker has no disk, and no worker is special. If all of them are down
  at once, the first one back starts from the seed, and from the first trial. A message that was on
  its way still arrives, and may tell it of a later trial or of the real run.
- If the results can't be written, standard error says only that, with no warnings or account.
- If every worker crashes for good, no results are printed, not even those of completed rounds.
  The account stops at its last crash, even if a cut begins or ends at that same moment, and no
  blank line comes before it.
- A worker whose crashes overlap is down until the last one ends. Its speed outlives a crash, and a
  change of speed applies from its next job.
- A cut loses the messages that are sent across it while it lasts. Each side carries on by itself.
  The account calls a worker cut off until the last cut that names it ends. A cut that names every
  worker separates nobody, and isn't in the account.
- Heartbeats are 2 ms apart, or ten times the latency if that's longer. A worker that's silent for
  more than five is taken for down.
- Workers repeat themselves at each heartbeat once a round outlasts one, even if nothing was lost.
  But they hold off while any worker that seems to be up has more than four heartbeats of sweeps to
  do for its open round, not counting one job. Meanwhile the keeper pings a worker that has missed a
  heartbeat, and the others ping the keeper if it has, so that loss alone seldom moves copies.
- Each copy's grid is backed up on the next worker every 32 rounds. A backup that the network loses
  isn't sent again. A grid takes a microsecond longer to arrive for each 100 spins.
- A new host that's behind asks for a grid at each heartbeat. A worker that has answered doesn't
  answer it again until that grid must have been lost. So if nothing is lost, a move costs at most
  two grids.
- Placement counts only the time spent sweeping, and not the time spent on messages. A job's time is
  rounded up to a microsecond and copies are whole, so workers of different speeds can tie. Workers
  whose jobs take equally long count as equally fast, and either may have one copy more. With
  `--side 4 --sweeps 1 --copies 3 --workers 2`, speeds of 16 and 1,000 get two copies and one.
- The copies are first dealt out in turn. The keeper moves none while a worker that seems to be up
  hasn't told its speed. After a trial it waits for those speeds too, and then places all the copies
  afresh by them.
- The keeper can't tell a crash from a cut or from lost heartbeats, so any of them can take a worker
  beyond its slots. Extra copies move off again at the first placement that has room for them.
- With `--fit`, the slots are checked against the copies that were asked for, before any repeats are
  dropped, and not against `--max-copies`.
- The side, copies, sweeps, workers and temperatures stop at a million, to keep the arithmetic in
  range. Time or memory runs out well before the largest side, copies or workers.
