// Mails the reports one after another, in rounds. A report is only tried again if the relay is
// known not to have taken it, so nobody gets a second copy.
import smtp
import tasks
import uuid
import ./address { Address }
import ./notice
import ./relay { Fault, Outcome, Relay }
import ./report { Report }

pub type Retries = Int where 0 <= it <= 5

// `retries` is how many rounds may follow the first, and `wait` is the time before each of them.
pub data Patience { retries: Retries, wait: Duration }

// Tells the operator each report's outcome as soon as it's final, so that a run that's interrupted
// has still said who was mailed. Returns those outcomes, in the reports' order.
pub fn send_all(
  via: Relay,
  sender: Address,
  reports: [Report],
  patience: Patience,
) -> List<Outcome> {
  // To begin with, every report deserves a try.
  var outcomes = List.filled(reports.size, Outcome.not_sent("it hasn't been tried", :passing))
  for round in 0..patience.retries + 1 {
    if round > 0 and not wait_to_retry(outcomes.count(deserves_another_try), round, patience) {
      give_up(reports, outcomes)
      break
    }

    send_round(via, sender, reports, edit outcomes, is_last: round == patience.retries)
  }

  outcomes
}

// Tries the reports that deserve it, and replaces their outcomes.
fn send_round(
  via: Relay,
  sender: Address,
  reports: [Report],
  edit outcomes: [Outcome],
  is_last: Bool,
) {
  var stopped_by: Fault? = none
  for index, own in reports {
    if not deserves_another_try(outcomes[index]) { continue }

    // Trying an unusable relay again would mean waiting out its timeout for every producer.
    outcome: Outcome = match stopped_by {
      none => via.deliver(sender, own.producer, write_message(sender, own))
      some(fault) => :not_sent("the relay wasn't tried again", fault)
    }

    if outcome is :unusable(_, fault) { stopped_by = fault }
    if is_last or not deserves_another_try(outcome) { notice.tell_outcome(own, outcome) }
    outcomes[index] = outcome
  }
}

// Returns false if no reports are waiting, or the run is interrupted.
fn wait_to_retry(waiting: Int, retry: Int, patience: Patience) -> Bool {
  if waiting == 0 or tasks.is_canceled() { return false }
  notice.announce_retry(waiting, patience.wait, retry, patience.retries)
  tasks.sleep(patience.wait) is :woke
}

// Names any reports that are still waiting.
fn give_up(reports: [Report], outcomes: [Outcome]) {
  for index, own in reports {
    if deserves_another_try(outcomes[index]) { notice.tell_outcome(own, outcomes[index]) }
  }
}

fn deserves_another_try(outcome: Outcome) -> Bool {
  match outcome {
    :not_sent(_, fault) | :unusable(_, fault) => fault is :passing
    :sent => false
    // Even if the connection broke or timed out, the relay may deliver the copy that it has.
    :unconfirmed(_) => false
  }
}

fn write_message(sender: Address, own: Report) -> Text {
  mail = smtp.Mail {
    sender: smtp.Mailbox { name: "", address: sender.to_smtp() },
    to: [smtp.Mailbox { name: "", address: own.producer.to_smtp() }],
    subject: own.subject(),
    text: own.plain_text(),
    html: own.html(),
    // This keeps out-of-office replies away from the desk (RFC 3834).
    headers: [smtp.Header { name: "Auto-Submitted", value: "auto-generated" }],
  }

  var message = ""
  mail.write(Clock.now(), "{uuid.v4(Random.bytes(16))}", edit message) catch e {
    panic("the headers hold nothing from the log but a checked address: {e}")
  }

  message
}
