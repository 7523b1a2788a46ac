// tempering [OPTIONS]
//
// Exits with 1 if no worker lives to finish, with 2 for a wrong option, and with 3 if the results
// couldn't be written.
import cli
import io
import ./cluster
import ./options { Options }
import ./output
import ./standard_error

fn main() -> u8 {
  claim before cluster.run(plan, scenario) {
    any cli.read<Options> returned given { plan == given.plan() and scenario == given.scenario() }
  }

  // With `output.workers_change_nothing`, this is rule 3 in NOTES.md, from the options to the last
  // byte.
  claim if result == 0 {
    any cli.read<Options> returned given {
      cluster.run(given.plan(), given.scenario()) returns done
        and io.printed() == output.bytes(given, done.stage.fitted(), done.ledger)
    }
  }

  // These are the only other ways to standard output.
  claim never uses files
  claim never uses programs

  options = cli.read<Options>("tempering") catch e { return cli.report(e) }
  run = cluster.run(options.plan(), options.scenario()) catch e {
    io.print_error(standard_error.after_last_crash(options, e.log))
    return 1
  }

  output.print(options, run.stage.fitted(), run.ledger) catch e {
    return io.report(3, standard_error.after_failed_write(e))
  }

  io.print_error(standard_error.after_results(options, run))
  0
}
