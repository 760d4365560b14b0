// The lines that tell the operator how the run is going.
import system
import ./outcome { Outcome }
import ./report { Report }

// Prints one line on standard error, with any control characters escaped.
pub fn complain(message: Str) { Log.line("runtimes: {system.unquoted_line(message)}") }

// Once a line is lost, the runtime prints no more and every flush fails, so no line shows twice. It
// also turns an exit code of 0 into 101.
fn print_or_complain(line: Str) {
  Console.print(line)
  if Stdout.flush() is not :done { complain(line) }
}

pub fn tell_outcome(own: Report, outcome: Outcome) {
  match outcome {
    :sent => print_or_complain("{own.producer}: sent, {own.summary()}")
    :not_sent(reason, _) | :unusable(reason, _) => complain("{own.producer}: not sent: {reason}")
    :unconfirmed(reason) => complain("{own.producer}: may or may not have been sent: {reason}")
  }
}

pub fn announce_retry(waiting: Int, wait: Duration, retry: Int, retries: Int) {
  reports = waiting.with_noun("report", "reports")
  complain("trying {reports} again in {wait.seconds()} s (retry {retry} of {retries})")
}
