// Which rungs a fit starts with, and which it adds after a trial.
import ./experiment { Experiment, Rung }
import ./ladder { CopyCount, Ladder, Temperature, Thousandths }
import ./measurements { SwapRate }

pub type Goal = Int where 1 <= it <= 100

// In two rounds, any two neighbors have been partners.
pub type TrialRounds = Int where it >= 2

pub data Fit {
  goal: Goal,  // Neighbors that swap less than this percentage of the time are weak.
  trial_rounds: TrialRounds,
  max_copies: CopyCount,
}

// How many of a trial's rounds are left out of its swap rates, whatever `--warmup` says.
pub fn Fit.trial_warmup(self) -> Int { @trial_rounds / 10 }

// The experiment's temperatures, rounded to the nearest thousandth, with repeats dropped.
pub fn first_ladder(experiment: Experiment) -> Ladder {
  claim if experiment.spacing is :listed(given) { result == given.value }

  match experiment.spacing {
    :listed(given) => given.value
    :geometric(coldest, hottest) => {
      var rounded = Ladder.between(coldest, hottest)
      for rung in 1..experiment.copies - 1 {
        nearest = Thousandths.from_float(experiment.temperature(rung), :half_even)
          else panic("it's between the two ends")

        rounded.add(Temperature(nearest))
      }

      rounded
    }
  }
}

// The ladder that follows a trial. `rates` has the swaps up of every rung but the hottest.
pub fn Fit.refined(self, tried: Ladder, rates: [SwapRate]) -> Ladder {
  require rates.size == tried.temperatures.size - 1

  claim every temperature in tried.temperatures { result.temperatures.has(temperature) }
  claim tried.temperatures.size <= result.temperatures.size
  claim result.temperatures.size <= max(tried.temperatures.size, @max_copies)

  // Rungs are only added between weak neighbors, and only a lack of room leaves any out.
  claim every temperature in result.temperatures {
    tried.temperatures.has(temperature) or any rung in 0..rates.size {
      rates[rung].is_below(@goal) and temperature == tried.midway(rung)
    }
  }

  claim if result.temperatures.size < @max_copies {
    every rung in 0..rates.size {
      if rates[rung].is_below(@goal) { result.temperatures.has(tried.midway(rung)) }
    }
  }

  var weak = List<Rung>()
  for rung, rate in rates {
    if rate.is_below(@goal) { weak.push(rung) }
  }

  // The sort is stable, so the colder goes first on a tie.
  weak.sort_with((a, b) => rates[a].is_lower_than(rates[b]))
  prove every rung in 0..rates.size {
    if rates[rung].is_below(@goal) { weak.has(rung) }
  }

  var next = copy tried

  for at, rung in weak {
    invariant every temperature in next.temperatures {
      tried.temperatures.has(temperature) or any i in 0..at { temperature == tried.midway(weak[i]) }
    }

    invariant if next.temperatures.size < @max_copies {
      every i in 0..at { next.temperatures.has(tried.midway(weak[i])) }
    }

    // Midway between neighbors that are 0.001 apart is the colder itself, which takes no room.
    if next.temperatures.size < @max_copies { next.add(tried.midway(rung)) }
  }

  next
}
