// tempering [OPTIONS]
//
// Exits with 1 if no worker lives to finish, with 2 for a wrong option, and with 3 if the results
// couldn't be written.
import cli
import io
import ./account { account, unfinished_account }
import ./cluster
import ./options { Options }
import ./output

fn main() -> u8 {
  claim before cluster.run(plan, scenario) {
    any cli.read<Options> returned given { plan == given.plan() and scenario == given.scenario() }
  }

  // With `output.workers_change_nothing`, this is rule 3 in NOTES.md, from the options to the last
  // byte.
  claim if result == 0 {
    any cli.read<Options> returned given {
      cluster.run(given.plan(), given.scenario()) returns done
        and io.printed() == output.bytes(given, done.stage.fitted(), done.ledger)
    }
  }

  // These are the only other ways to standard output.
  claim never uses files
  claim never uses programs

  options = cli.read<Options>("tempering") catch e { return cli.report(e) }
  run = cluster.run(options.plan(), options.scenario()) catch e {
    io.print_error(unfinished_account(e.log, options.slots))
    return io.report(1, "tempering: every worker crashed for good before the last round")
  }

  output.print(options, run.stage.fitted(), run.ledger) catch e {
    return io.report(3, "tempering: the results are incomplete: {e}")
  }

  remarks = output.left_out(options, run.stage.fitted(), run.ledger)
  io.print_error("{remarks}\n{account(run, options.slots)}")
  0
}
