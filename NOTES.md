# Notes

## Rules that must always hold
1. In every completed round, a trial's too, each temperature belongs to exactly one copy.
2. Both partners reach the same swap decision, from their integer energies and the shared seed.
3. Crashes, placement, slots and the network change the running time, and never a recorded
   measurement or any other byte of standard output.
4. The run, fitted or not, finishes as long as one worker stays up, or comes back.
5. Copies, including those that a fit adds, are only given to workers that seem to be up. A faster
   worker never gets fewer than a slower one, where faster means a shorter job in whole
   microseconds. No worker gets more than `--slots` while another that seems to be up has room. If
   all are full, the extra copies are spread evenly, and the odd ones go to the fastest.
6. The account says that a run went beyond its slots exactly when one of its placements did.
7. The measurements at a temperature are those of the magnet at that temperature.
8. A rung is named as not settled, or as rarely swapping, exactly when README.md's rule for that
   says so. `--csv` hides neither warning, nor the line about the fit: they go to standard error
   with it, and to standard output alone without it.
9. A fitted ladder rises strictly and keeps all of the first trial's temperatures. It gains rungs
   only midway between weak neighbors, and none beyond `--max-copies`. A run that's given it back as
   `--temperatures`, without fitting, prints the same bytes apart from the line about the fit.

## Other rules

### The experiment and its results
- The grid is square and its edges wrap around. The coupling is 1, and there's no field.
- Temperatures are spaced by a constant factor, unless they're listed or fitted. The two ends, and
  every listed temperature, have at most three decimal places.
- The side, copies, sweeps, workers and temperatures stop at a million, to keep the arithmetic in
  range. Time or memory runs out well before the largest side, copies or workers.
- Rounds, rungs, copies and workers are numbered from 0, and trials from 1. A copy starts on the
  rung of its number.
- The start only chooses the first grids. Sweeps and swaps make the same draws with either.
- Even rounds pair rungs 0 and 1, 2 and 3 and so on. Odd rounds pair 1 and 2, 3 and 4 and so on.
- A round's energy and magnetization are read after its sweeps and before its swap.
- The magnetization's sign is ignored in the table, including in the susceptibility, and is kept in
  the CSV. Journeys and the CSV include the warm-up. The CSV doesn't name the start.
- "Swaps up" is the share of a rung's offers to the rung above that led to a swap. A round trip goes
  from the coldest rung to the hottest and back. A journey's picture samples at most 48 rounds.
- Weak neighbors that are 0.001 apart take none of the room under `--max-copies`.

### How a run ends
- The first worker to record a trial's every round ends that trial, as it would the real run.
  Incidents after the end of the real run don't happen.
- A trial's jobs are needed once, so those of one that's repeated count as done again.
- If the results can't be written, standard error says only that, with no warnings or account.
- If every worker crashes for good, the account stops at the last crash, even if a cut begins or
  ends at that same moment. No blank line comes before that account.

### Crashes, cuts and speeds
- Nothing survives a crash: a worker has no disk, and no worker is special. If all of them are down
  at once, the first one back starts from the seed, and from the first trial. A message that was on
  its way still arrives, and may tell it of a later trial or of the real run.
- A worker whose crashes overlap is down until the last one ends. Its speed outlives a crash, and a
  change of speed applies from its next job.
- A cut loses the messages that are sent across it while it lasts. Each side carries on by itself.
  The account calls a worker cut off until the last cut that names it ends. A cut that names every
  worker separates nobody, and isn't in the account.

### Messages
- Heartbeats are 2 ms apart, or ten times the latency if that's longer.
- Workers repeat themselves at each heartbeat once a round outlasts one, even if nothing was lost.
  But they hold off while any worker that seems to be up has more than four heartbeats of sweeps to
  do for its open round, not counting one job. Meanwhile the keeper pings a worker that has missed a
  heartbeat, and the others ping the keeper if it has, so that loss alone seldom moves copies.
- Each copy's grid is backed up on the next worker every 32 rounds. A backup that the network loses
  isn't sent again. A new host that's behind asks for the grid at each heartbeat.
- A grid takes a microsecond longer to arrive for each 100 spins.

### Placement
- The copies are first dealt out in turn. After a trial, the keeper places them all afresh.
- Placement counts only the time spent sweeping, and not the time spent on messages. Workers whose
  jobs round up to the same microsecond count as equally fast, and either may have one copy more.
  With `--side 4 --sweeps 1 --copies 3 --workers 2`, speeds of 16 and 1,000 get two copies and one.
- With `--fit`, the slots are checked against the copies that were asked for, before any repeats are
  dropped, and not against `--max-copies`.
