// tempering [OPTIONS]
//
// Exits with 1 if no worker lives to finish, with 2 for a wrong option, and with 3 if the results
// couldn't be written.
import cli
import io
import ./account { account }
import ./cluster
import ./options { Options }
import ./report

fn main() -> u8 {
  options = cli.read<Options>("tempering") catch e { return cli.report(e) }
  run = cluster.run(options.plan(), options.scenario()) catch _ {
    return io.report(1, "tempering: every worker crashed for good before the last round")
  }

  io.with_stdout(add => {
    if options.csv {
      report.write_csv(run.ledger, add)
    } else {
      add(report.results(run.ledger, options.warmup_rounds()))
    }
  }) catch e {
    return io.report(3, "tempering: the results are incomplete: {e}")
  }

  io.print_error("\n" + account(run))
  0
}
