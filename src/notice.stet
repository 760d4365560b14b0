// The lines that tell the operator how the run is going.
import system
import ./relay { Outcome }
import ./report { Report }

// Prints one line on standard error, with any control characters escaped.
pub fn complain(message: Str) { Log.line("runtimes: {system.unquoted_line(message)}") }

pub fn tell_outcome(own: Report, outcome: Outcome) {
  match outcome {
    :sent => Console.print("{own.producer}: sent, {own.summary()}")
    :not_sent(reason, _) | :unusable(reason, _) => complain("{own.producer}: not sent: {reason}")
    :unconfirmed(reason) => complain("{own.producer}: may or may not have been sent: {reason}")
  }
}

pub fn announce_retry(waiting: Int, wait: Duration, retry: Int, retries: Int) {
  reports = waiting.with_noun("report", "reports")
  complain("trying {reports} again in {wait.seconds()} s (retry {retry} of {retries})")
}
