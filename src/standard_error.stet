// What goes to standard error, for each way that a run can end.
import io
import ./account { account, totals }
import ./cluster { LogEntry, Run }
import ./options { Options }
import ./report

pub fn after_results(options: Options, run: Run) -> Text {
  // The CSV has no place for what's said beside the tables.
  remarks = if options.csv {
    report.fit_line(run.stage.fitted()) + report.warnings(run.ledger, options.warmup_rounds())
  } else {
    ""
  }

  "{remarks}\n{account(run.log, totals(run), options.slots)}"
}

pub fn after_last_crash(options: Options, log: [LogEntry]) -> Text {
  account(log, totals: [], slots: options.slots)
    + "\ntempering: every worker crashed for good before the last round"
}

pub fn after_failed_write(error: io.Error) -> LogLine {
  "tempering: the results are incomplete: {error}"
}
