// The lines that tell the operator how the run is going.
import cli
import system
import ./outcome { Outcome }
import ./report { Report }
import ./schedule
import ./sheet { Mistake, WrappedRow }

// Prints one line on standard error, with any control characters escaped.
pub fn complain(message: Str) { Log.line("runtimes: {system.unquoted_line(message)}") }

// Once a line is lost, the runtime prints no more and every flush fails, so no line shows twice. It
// also turns an exit code of 0 into 101.
fn print_or_complain(line: Str) {
  Console.print(line)
  if Stdout.flush() is not :done { complain(line) }
}

fn at_line(file: cli.File, line: Int, message: Str) -> Text { "{file.text()}:{line}: {message}" }

pub fn describe_mistake(file: cli.File, mistake: Mistake) -> Text {
  at_line(file, mistake.line, mistake.message)
}

// None of these stops the run: a cell may really be wrapped, and a program may have been dropped.
pub type Warning =
  | wrapped_in_schedule(WrappedRow)
  | wrapped_in_log(WrappedRow)
  | unlogged_slot(schedule.Entry)

pub fn warn(warning: Warning, log_file: cli.File, schedule_file: cli.File) {
  complain(match warning {
    :wrapped_in_schedule(row) => describe_wrapped_row(schedule_file, row)
    :wrapped_in_log(row) => describe_wrapped_row(log_file, row)
    :unlogged_slot(entry) => describe_unlogged_slot(schedule_file, entry)
  })
}

fn describe_wrapped_row(file: cli.File, row: WrappedRow) -> Text {
  message = "warning: a quote runs on to line {row.last_line}, and may hide a row"
  at_line(file, row.first_line, message)
}

fn describe_unlogged_slot(file: cli.File, entry: schedule.Entry) -> Text {
  at_line(file, entry.line, "warning: no program is logged for slot \"{entry.slot.name}\"")
}

pub fn tell_outcome(own: Report, outcome: Outcome) {
  match outcome {
    :sent => print_or_complain("{own.producer}: sent, {own.summary()}")
    :not_sent(reason, _) | :unusable(reason, _) => complain("{own.producer}: not sent: {reason}")
    :unconfirmed(reason) => complain("{own.producer}: may or may not have been sent: {reason}")
  }
}

pub fn announce_retry(waiting: Int, wait: Duration, retry: Int, retries: Int) {
  reports = waiting.with_noun("report", "reports")
  complain("trying {reports} again in {wait.seconds()} s (retry {retry} of {retries})")
}
