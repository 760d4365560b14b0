// Mails the reports one after another, in rounds. A report is only tried again if the relay is
// known not to have taken it, so nobody gets a second copy.
import smtp
import tasks
import uuid
import ./address { Address }
import ./relay { Fault, Outcome, Relay }
import ./report { Report }

pub type Retries = Int where 0 <= it <= 5

// `retries` is how many rounds may follow the first, and `wait` is the time before each of them.
pub data Patience { retries: Retries, wait: Duration }

// How far one report has got.
type Progress =
  | new
  | waiting(Outcome)  // It deserves another try, and this is how its last round went.
  | told

// Calls `tell` once for each report, as soon as its outcome is final, so that a run that's
// interrupted has still said who was mailed. Calls `announce` before each wait.
pub fn send_all(
  via: Relay,
  sender: Address,
  reports: [Report],
  patience: Patience,
  announce: fn(Int, Int),
  tell: fn(Report, Outcome),
) {
  var progress = List.filled(reports.size, Progress.new)
  for round in 0..patience.retries + 1 {
    if round > 0 {
      waiting = progress.count(state => state is :waiting(_))
      if waiting == 0 or tasks.is_canceled() { break }
      announce(waiting, round)
      if tasks.sleep(patience.wait) is not :woke { break }
    }

    send_round(via, sender, reports, edit progress, is_last: round == patience.retries, tell: tell)
  }

  // Reports are only left waiting if the run was interrupted.
  for index, own in reports {
    if progress[index] is :waiting(outcome) { tell(own, outcome) }
  }
}

fn send_round(
  via: Relay,
  sender: Address,
  reports: [Report],
  edit progress: [Progress],
  is_last: Bool,
  tell: fn(Report, Outcome),
) {
  var stopped_by: Fault? = none
  for index, own in reports {
    if progress[index] is :told { continue }

    // Trying an unusable relay again would mean waiting out its timeout for every producer.
    outcome: Outcome = match stopped_by {
      none => via.deliver(sender, own.producer, write_message(sender, own))
      some(fault) => :not_sent("the relay wasn't tried again", fault)
    }

    if outcome is :unusable(_, fault) { stopped_by = fault }
    if deserves_another_try(outcome) and not is_last {
      progress[index] = :waiting(outcome)
    } else {
      progress[index] = :told
      tell(own, outcome)
    }
  }
}

fn deserves_another_try(outcome: Outcome) -> Bool {
  match outcome {
    :not_sent(_, fault) | :unusable(_, fault) => fault is :passing
    :sent => false
    // Even if the connection broke or timed out, the relay may deliver the copy that it has.
    :unconfirmed(_) => false
  }
}

fn write_message(sender: Address, own: Report) -> Text {
  mail = smtp.Mail {
    sender: smtp.Mailbox { name: "", address: sender.to_smtp() },
    to: [smtp.Mailbox { name: "", address: own.producer.to_smtp() }],
    subject: own.subject(),
    text: own.plain_text(),
    html: own.html(),
    // This keeps out-of-office replies away from the desk (RFC 3834).
    headers: [smtp.Header { name: "Auto-Submitted", value: "auto-generated" }],
  }

  var message = ""
  mail.write(Clock.now(), "{uuid.v4(Random.bytes(16))}", edit message) catch e {
    panic("the headers hold nothing from the log but a checked address: {e}")
  }

  message
}
