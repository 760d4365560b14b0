// Mails the reports one after another, in rounds. A report is only tried again if the relay is
// known not to have taken it, so nobody gets a second copy.
import smtp
import tasks
import uuid
import ./address { Address }
import ./notice
import ./outcome { Fault, Outcome }
import ./relay { Relay }
import ./report { Report }

pub type Retries = Int where 0 <= it <= 5

// `retries` is how many rounds may follow the first, and `wait` is the time before each of them.
pub data Patience { retries: Retries, wait: Duration }

// Tells the operator each report's outcome as soon as it's final, so that a run that's interrupted
// has still said who was mailed. Returns those outcomes, in the reports' order.
pub fn send_all(
  via: Relay,
  sender: Address,
  reports: [Report],
  patience: Patience,
) -> List<Outcome> {
  proved require report.is_one_each(reports)

  claim before Relay.deliver(_, _, to, _) { has_only_met_passing_faults(to) }
  claim before Relay.deliver(_, _, to, _) { tries(to) <= patience.retries }
  claim before Relay.deliver(_, _, to, _) {
    any own in reports { own.producer == to }
  }

  // Each report gets exactly one line, even if the run is interrupted.
  claim every own in reports { lines_about(own) == 1 }

  claim result.size == reports.size
  claim every i in 0..reports.size { (result[i] is :sent) == was_accepted(reports[i]) }

  // Everyone is tried, whoever is refused, unless the relay itself can't be used.
  claim Relay.deliver returned :unusable(_, _)
    or every own in reports { Relay.deliver(recipient: own.producer) called }

  claim if patience.retries == 0 { wait_to_retry never called }

  // To begin with, every report deserves a try.
  var outcomes = List.filled(reports.size, Outcome.not_sent("it hasn't been tried", :passing))
  for round in 0..patience.retries + 1 {
    invariant every i in 0..reports.size { tries(reports[i].producer) <= round }
    invariant every i in 0..reports.size { (outcomes[i] is :sent) == was_accepted(reports[i]) }
    invariant every i in 0..reports.size {
      if is_passing(outcomes[i]) { has_only_met_passing_faults(reports[i].producer) }
    }

    invariant every i in 0..reports.size {
      lines_about(reports[i])
        == if is_passing(outcomes[i]) and round <= patience.retries { 0 } else { 1 }
    }

    invariant if round == 0 {
      every outcome in outcomes { is_passing(outcome) }
    }

    invariant round == 0
      or Relay.deliver returned :unusable(_, _)
      or every own in reports { Relay.deliver(recipient: own.producer) called }

    if round > 0 and not wait_to_retry(outcomes.count(deserves_another_try), round, patience) {
      // Any reports that are still waiting won't get another try.
      for index, own in reports {
        invariant every i in 0..reports.size {
          lines_about(reports[i]) == if i >= index and is_passing(outcomes[i]) { 0 } else { 1 }
        }

        if deserves_another_try(outcomes[index]) { notice.tell_outcome(own, outcomes[index]) }
      }

      break
    }

    send_round(via, sender, reports, edit outcomes, is_last: round == patience.retries)
  }

  outcomes
}

// Tries the reports that deserve it, and replaces their outcomes.
fn send_round(
  via: Relay,
  sender: Address,
  reports: [Report],
  edit outcomes: [Outcome],
  is_last: Bool,
) {
  proved require report.is_one_each(reports) and outcomes.size == reports.size

  claim before Relay.deliver(_, _, to, _) {
    tries(to) == 0
      and has_only_met_passing_faults(to)
      and any i in 0..reports.size { reports[i].producer == to and is_passing((old outcomes)[i]) }
  }

  claim every i in 0..reports.size {
    if is_passing((old outcomes)[i]) {
      had_turn(reports[i], outcomes[i], is_last)
    } else {
      outcomes[i] == (old outcomes)[i] and is_left_alone(reports[i])
    }
  }

  claim Relay.deliver returned :unusable(_, _) or every i in 0..reports.size {
    if is_passing((old outcomes)[i]) { Relay.deliver(recipient: reports[i].producer) called }
  }

  var stopped_by: Fault? = none
  for index, own in reports {
    invariant every i in 0..reports.size {
      if i < index and is_passing((old outcomes)[i]) {
        had_turn(reports[i], outcomes[i], is_last)
      } else {
        outcomes[i] == (old outcomes)[i] and is_left_alone(reports[i])
      }
    }

    invariant (stopped_by is none) == not Relay.deliver returned :unusable(_, _)

    if not deserves_another_try(outcomes[index]) { continue }

    // Trying an unusable relay again would mean waiting out its timeout for every producer.
    outcome: Outcome = match stopped_by {
      none => via.deliver(sender, own.producer, write_message(sender, own))
      some(fault) => :not_sent("the relay wasn't tried again", fault)
    }

    if outcome is :unusable(_, fault) { stopped_by = fault }
    if is_last or not deserves_another_try(outcome) { notice.tell_outcome(own, outcome) }
    outcomes[index] = outcome
  }
}

// Returns false if no reports are waiting, or the run is interrupted.
fn wait_to_retry(waiting: Int, retry: Int, patience: Patience) -> Bool {
  if waiting == 0 or tasks.is_canceled() { return false }
  notice.announce_retry(waiting, patience.wait, retry, patience.retries)
  tasks.sleep(patience.wait) is :woke
}

fn deserves_another_try(outcome: Outcome) -> Bool {
  match outcome {
    :not_sent(_, fault) | :unusable(_, fault) => fault is :passing
    :sent => false
    // Even if the connection broke or timed out, the relay may deliver the copy that it has.
    :unconfirmed(_) => false
  }
}

fn write_message(sender: Address, own: Report) -> Text {
  mail = smtp.Mail {
    sender: smtp.Mailbox { name: "", address: sender.to_smtp() },
    to: [smtp.Mailbox { name: "", address: own.producer.to_smtp() }],
    subject: own.subject(),
    text: own.plain_text(),
    html: own.html(),
    // This keeps out-of-office replies away from the desk (RFC 3834).
    headers: [smtp.Header { name: "Auto-Submitted", value: "auto-generated" }],
  }

  var message = ""
  mail.write(Clock.now(), "{uuid.v4(Random.bytes(16))}", edit message) catch e {
    panic("the headers hold nothing from the log but a checked address: {e}")
  }

  message
}

// The relay is known not to have taken the report, and the fault may pass.
spec fn is_passing(outcome: Outcome) -> Bool {
  outcome is :not_sent(_, :passing) | :unusable(_, :passing)
}

// No try for this person, however their address is cased, was accepted, was left unconfirmed or met
// a final fault.
pub spec fn has_only_met_passing_faults(producer: Address) -> Bool {
  every Relay.deliver(_, _, to, _) returned outcome {
    if to.is_same_person(producer) { to == producer and is_passing(outcome) }
  }
}

spec fn tries(producer: Address) -> Int { Relay.deliver(recipient: producer).calls.size }

spec fn lines_about(own: Report) -> Int { notice.tell_outcome(own).calls.size }

spec fn was_accepted(own: Report) -> Bool { Relay.deliver(recipient: own.producer) returned :sent }

// What a round does about a report that it takes up.
spec fn had_turn(own: Report, outcome: Outcome, is_last: Bool) -> Bool {
  tries(own.producer) <= 1
    and (outcome is :sent) == was_accepted(own)
    and (not is_passing(outcome) or has_only_met_passing_faults(own.producer))
    and lines_about(own) == if is_passing(outcome) and not is_last { 0 } else { 1 }
}

spec fn is_left_alone(own: Report) -> Bool {
  tries(own.producer) == 0
    and lines_about(own) == 0
    and not was_accepted(own)
    and has_only_met_passing_faults(own.producer)
}
