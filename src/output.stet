// What goes to standard output, and why the workers have no part in it.
import io
import ./cluster
import ./ledger { Ledger }
import ./options { Options, is_given_back, is_same_study, workers_stay_out }
import ./report
import ./stage { Fitted }

pub spec fn bytes(options: Options, fitted: Fitted?, ledger: Ledger) -> [u8] {
  if options.csv { return csv(ledger) }

  report.heading(ledger).bytes
    + report.fit_line(fitted).bytes
    + report.tables(ledger, options.warmup_rounds()).bytes
}

spec fn csv(ledger: Ledger) -> [u8] {
  report.csv_heading.bytes + ledger.rounds.flat_map(round => report.csv_rows(round).bytes)
}

pub fn print(options: Options, fitted: Fitted?, ledger: Ledger) fails io.Error {
  claim if succeeds { io.printed() == bytes(options, fitted, ledger) }

  if options.csv { return print_csv(ledger) }
  io.with_stdout(add => {
    add(report.heading(ledger))
    add(report.fit_line(fitted))
    add(report.tables(ledger, options.warmup_rounds()))
  })
}

// It goes out a round at a time, since the whole text may be large.
fn print_csv(ledger: Ledger) fails io.Error {
  claim if succeeds { io.printed() == csv(ledger) }

  io.with_stdout(add => {
    add(report.csv_heading)
    for round in ledger.rounds { add(report.csv_rows(round)) }
  })
}

// Two runs that finish print the same bytes, whatever their workers, faults and networks were.
pub proof fn workers_change_nothing(a: Options, b: Options) {
  require is_same_study(a, b)

  claim if cluster.run(a.plan(), a.scenario()) returns x
      and cluster.run(b.plan(), b.scenario()) returns y {
    bytes(a, x.stage.fitted(), x.ledger) == bytes(b, y.stage.fitted(), y.ledger)
  }

  // The experiment, the fit and the warm-up are the same. The first two decide the real run's
  // ladder, and then every recorded round.
  workers_stay_out(a, b)
  if cluster.run(a.plan(), a.scenario()) returns x
      and cluster.run(b.plan(), b.scenario()) returns y {
    stage.real_runs_agree(x.stage, y.stage)
  }
}

// A fitted ladder that's given back prints the same bytes, apart from the line about the fit.
pub proof fn fit_can_be_given_back(first: Options, again: Options) {
  claim if cluster.run(first.plan(), first.scenario()) returns x
      and cluster.run(again.plan(), again.scenario()) returns y
      and x.stage.fitted() is some(fitted)
      and is_given_back(first, fitted.ladder, again) {
    bytes(again, y.stage.fitted(), y.ledger) == bytes(first, none, x.ledger)
  }
}
