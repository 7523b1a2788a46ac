import ./experiment { Start }
import ./samples { recorded, small_experiment }

// The Boltzmann average of `quantity(energy, magnetization)` over all 512 states of a 3 by 3 grid.
fn exact_average(temperature: F64, quantity: fn(F64, F64) -> F64) -> F64 {
  var weights = 0.0, total = 0.0
  for state in 0..512 {
    spins = List.filled_by(9, at => 2 * ((state >> at) & 1) - 1)
    var energy = 0
    for at in 0..9 {
      energy -= spins[at] * (spins[(at + 3) % 9] + spins[at / 3 * 3 + (at + 1) % 3])
    }

    weight = (-F64(energy) / temperature).exp()
    weights += weight
    total += weight * quantity(F64(energy), F64(spins.sum().abs()))
  }

  total / weights
}

test "every temperature's measurements are near the exact ones" {
  ledger = recorded(small_experiment(start: each(Start.all)), 10_000)
  for rung in 0..4 {
    found = measure(ledger, 100, rung)
    t = found.temperature
    energy = exact_average(t, (e, _) => e)
    magnetization = exact_average(t, (_, m) => m)
    heat_capacity = (exact_average(t, (e, _) => e * e) - energy * energy) / (t * t)
    susceptibility = (exact_average(t, (_, m) => m * m) - magnetization * magnetization) / t

    expect (found.energy - energy / 9.0).abs() < 0.03
    expect (found.magnetization - magnetization / 9.0).abs() < 0.015
    expect (found.heat_capacity / (heat_capacity / 9.0) - 1.0).abs() < 0.1
    expect (found.susceptibility / (susceptibility / 9.0) - 1.0).abs() < 0.1
  }
}

test "the warm-up is left out" {
  ledger = recorded(small_experiment(), 5)
  for rung, entry in ledger.rounds[4].entries {
    found = measure(ledger, 4, rung)
    expect found.energy == F64(entry.reading.energy) / 9.0 and found.heat_capacity == 0.0
    expect found.swaps_up.offered == [1, 0, 1, 0][rung]
    expect found.swaps_up.made == Int(entry.next_rung == rung + 1)
  }
}

test disagree {
  0.0, 0.0      => false
  0.0, 0.1      => false
  0.0, 0.10001  => true
  0.10001, 0.0  => true
  1.0, 3.1      => false
  3.1, 1.0      => false
  1.0, 3.10001  => true
  3.10001, 1.0  => true
  100.0, 300.05 => false
  100.0, 300.15 => true
}

fn is_below(made: Size, offered: Size, percent: Int) -> Bool {
  SwapRate { offered, made }.is_below(percent)
}

test is_below {
  0, 0, 10       => false
  0, 1, 1        => true
  1, 10, 10      => false
  99, 1000, 10   => true
  999, 1000, 100 => true
  7, 7, 100      => false
}
