// Mails the reports one after another, in rounds. A report is only tried again if the relay is
// known not to have taken it, so nobody gets a second copy.
import smtp
import tasks
import uuid
import ./address { Address }
import ./notice
import ./outcome { Fault, Outcome }
import ./relay { Relay }
import ./report { Report }

pub type Retries = Int where 0 <= it <= 5

// `retries` is how many rounds may follow the first, and `wait` is the time before each of them.
pub data Patience { retries: Retries, wait: Duration }

// Tells the operator each report's outcome as soon as it's final, so that a run that's interrupted
// has still said who was mailed. Returns those outcomes, in the reports' order.
pub fn send_all(
  via: Relay,
  sender: Address,
  reports: [Report],
  patience: Patience,
) -> List<Outcome> {
  proved require report.is_one_each(reports)

  claim before Relay.deliver(_, _, to, _) { has_only_met_passing_faults(to) }
  claim before Relay.deliver(_, _, to, _) { tries(to) <= patience.retries }
  claim before Relay.deliver(_, _, to, _) {
    any own in reports { own.producer == to }
  }

  // Each report gets exactly one line, even if the run is interrupted.
  claim every own in reports { lines_about(own) == 1 }

  claim result.size == reports.size
  claim every i in 0..reports.size { (result[i] is :sent) == was_accepted(reports[i]) }

  // Everyone is tried, whoever is refused, unless the relay itself can't be used.
  claim Relay.deliver returned :unusable(_, _)
    or every own in reports { Relay.deliver(recipient: own.producer) called }

  claim if patience.retries == 0 { wait_to_retry never called }

  var outcomes = send_round(via, sender, reports, [], is_last: patience.retries == 0)
  for retry in 1..patience.retries + 1 {
    invariant outcomes.size == reports.size
    invariant every i in 0..reports.size { tries(reports[i].producer) <= retry }
    invariant every i in 0..reports.size { (outcomes[i] is :sent) == was_accepted(reports[i]) }
    invariant every i in 0..reports.size {
      if is_passing(outcomes[i]) { has_only_met_passing_faults(reports[i].producer) }
    }

    invariant every i in 0..reports.size {
      lines_about(reports[i])
        == if is_passing(outcomes[i]) and retry <= patience.retries { 0 } else { 1 }
    }

    invariant Relay.deliver returned :unusable(_, _)
      or every own in reports { Relay.deliver(recipient: own.producer) called }

    waiting = outcomes.count(deserves_another_try)
    if waiting == 0 { break }
    if wait_to_retry(waiting, retry, patience) is :interrupted {
      give_up_on_waiting(reports, outcomes)
      break
    }

    outcomes = send_round(via, sender, reports, outcomes, is_last: retry == patience.retries)
  }

  outcomes
}

// Tries the reports that are due, and returns every report's latest outcome. `earlier` has those of
// the round before, so it's empty in the first.
fn send_round(
  via: Relay,
  sender: Address,
  reports: [Report],
  earlier: [Outcome],
  is_last: Bool,
) -> List<Outcome> {
  proved require report.is_one_each(reports)

  claim before Relay.deliver(_, _, to, _) {
    tries(to) == 0
      and has_only_met_passing_faults(to)
      and any i in 0..reports.size { reports[i].producer == to and is_due(earlier, i) }
  }

  claim result.size == reports.size and every i in 0..reports.size {
    if is_due(earlier, i) {
      had_turn(reports[i], result[i], is_last)
    } else {
      result[i] == earlier[i] and is_left_alone(reports[i])
    }
  }

  claim Relay.deliver returned :unusable(_, _) or every i in 0..reports.size {
    if is_due(earlier, i) { Relay.deliver(recipient: reports[i].producer) called }
  }

  var outcomes = List<Outcome>(), stopped_by: Fault? = none
  for index, own in reports {
    invariant outcomes.size == index and every i in 0..reports.size {
      if i < index and is_due(earlier, i) {
        had_turn(reports[i], outcomes[i], is_last)
      } else {
        (i >= index or outcomes[i] == earlier[i]) and is_left_alone(reports[i])
      }
    }

    invariant (stopped_by is none) == not Relay.deliver returned :unusable(_, _)

    if earlier.get(index) is some(previous) and not deserves_another_try(previous) {
      outcomes.push(previous)
      continue
    }

    // Trying an unusable relay again would mean waiting out its timeout for every producer.
    outcome: Outcome = match stopped_by {
      none => via.deliver(sender, own.producer, write_message(sender, own))
      some(fault) => :not_sent("the relay wasn't tried again", fault)
    }

    if outcome is :unusable(_, fault) { stopped_by = fault }
    if is_last or not deserves_another_try(outcome) { notice.tell_outcome(own, outcome) }
    outcomes.push(outcome)
  }

  outcomes
}

type WaitEnd = time_to_retry | interrupted

fn wait_to_retry(waiting: Int, retry: Int, patience: Patience) -> WaitEnd {
  if tasks.is_canceled() { return :interrupted }
  notice.announce_retry(waiting, patience.wait, retry, patience.retries)
  if tasks.sleep(patience.wait) is :woke { :time_to_retry } else { :interrupted }
}

// The reports that were waiting for another try won't get one, so their outcomes are now final.
fn give_up_on_waiting(reports: [Report], outcomes: [Outcome]) {
  proved require report.is_one_each(reports) and outcomes.size == reports.size
  claim every i in 0..reports.size {
    lines_about(reports[i]) == if is_passing(outcomes[i]) { 1 } else { 0 }
  }

  for index, own in reports {
    invariant every i in 0..reports.size {
      lines_about(reports[i]) == if i < index and is_passing(outcomes[i]) { 1 } else { 0 }
    }

    if deserves_another_try(outcomes[index]) { notice.tell_outcome(own, outcomes[index]) }
  }
}

fn deserves_another_try(outcome: Outcome) -> Bool {
  match outcome {
    :not_sent(_, fault) | :unusable(_, fault) => fault is :passing
    :sent => false
    // Even if the connection broke or timed out, the relay may deliver the copy that it has.
    :unconfirmed(_) => false
  }
}

fn write_message(sender: Address, own: Report) -> Text {
  mail = smtp.Mail {
    sender: smtp.Mailbox { name: "", address: sender.to_smtp() },
    to: [smtp.Mailbox { name: "", address: own.producer.to_smtp() }],
    subject: own.subject(),
    text: own.plain_text(),
    html: own.html(),
    // This keeps out-of-office replies away from the desk (RFC 3834).
    headers: [smtp.Header { name: "Auto-Submitted", value: "auto-generated" }],
  }

  var message = ""
  mail.write(Clock.now(), "{uuid.v4(Random.bytes(16))}", edit message) catch e {
    panic("the headers hold nothing from the log but a checked address: {e}")
  }

  message
}

// The relay is known not to have taken the report, and the fault may pass.
spec fn is_passing(outcome: Outcome) -> Bool {
  outcome is :not_sent(_, :passing) | :unusable(_, :passing)
}

// The report at `index` hasn't been through a round yet, or deserves another try.
spec fn is_due(earlier: [Outcome], index: Int) -> Bool {
  not (0 <= index < earlier.size) or is_passing(earlier[index])
}

// No try for this person, however their address is cased, was accepted, was left unconfirmed or met
// a final fault.
pub spec fn has_only_met_passing_faults(producer: Address) -> Bool {
  every Relay.deliver(_, _, to, _) returned outcome {
    if to.is_same_person(producer) { to == producer and is_passing(outcome) }
  }
}

spec fn tries(producer: Address) -> Int { Relay.deliver(recipient: producer).calls.size }

spec fn lines_about(own: Report) -> Int { notice.tell_outcome(own).calls.size }

spec fn was_accepted(own: Report) -> Bool { Relay.deliver(recipient: own.producer) returned :sent }

// What a round does about a report that it takes up.
spec fn had_turn(own: Report, outcome: Outcome, is_last: Bool) -> Bool {
  tries(own.producer) <= 1
    and (outcome is :sent) == was_accepted(own)
    and (not is_passing(outcome) or has_only_met_passing_faults(own.producer))
    and lines_about(own) == if is_passing(outcome) and not is_last { 0 } else { 1 }
}

spec fn is_left_alone(own: Report) -> Bool {
  tries(own.producer) == 0
    and lines_about(own) == 0
    and not was_accepted(own)
    and has_only_met_passing_faults(own.producer)
}
