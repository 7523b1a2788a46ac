# Notes

## Open questions
- **Which model?** SPEC.md says "a small magnetic grid". This is the square Ising model with
  wrapped edges, a coupling of 1 and no field, whose energies are integers.
- **What survives a crash?** SPEC.md doesn't say. Here nothing does: a worker has no disk, and no
  worker is special. If all of them are down at once, the first one back starts from the seed.

## Rules that must always hold
1. In every completed round, each temperature belongs to exactly one copy.
2. Both partners reach the same swap decision, from their integer energies and the shared seed.
3. Crashes, placement and the network change the running time, and never a recorded measurement.
4. The run finishes as long as one worker stays up, or comes back.
5. Copies are only given to workers that seem to be up, and faster workers get more of them.
6. The measurements at a temperature are those of the magnet at that temperature.
