// Mails the reports, one after another. Nothing is retried, so nobody gets a second copy.
import smtp
import uuid
import ./address { Address }
import ./relay { Fault, Outcome, Relay }
import ./report { Report }

// Calls `tell` with each report's outcome as soon as it's known, so that a run that's interrupted
// has still said who was mailed.
pub fn send_all(via: Relay, sender: Address, reports: [Report], tell: fn(Report, Outcome)) {
  var stopped_by: Fault? = none
  for index, own in reports {
    invariant (stopped_by is none) == not Relay.deliver returned :unusable(_, _)
    invariant if stopped_by is none {
      every i in 0..index { Relay.deliver(recipient: reports[i].producer) called }
    }

    invariant every Relay.deliver(_, _, to, _) returned _ {
      any i in 0..index { reports[i].producer == to }
    }

    // Trying an unusable relay again would mean waiting out its timeout for every producer.
    outcome: Outcome = match stopped_by {
      none => via.deliver(sender, own.producer, write_message(sender, own))
      some(fault) => :not_sent("the relay wasn't tried again", fault)
    }

    if outcome is :unusable(_, fault) { stopped_by = fault }
    tell(own, outcome)
  }
}

fn write_message(sender: Address, own: Report) -> Text {
  mail = smtp.Mail {
    sender: smtp.Mailbox { name: "", address: sender.to_smtp() },
    to: [smtp.Mailbox { name: "", address: own.producer.to_smtp() }],
    subject: own.subject(),
    text: own.plain_text(),
    html: own.html(),
    // This keeps out-of-office replies away from the desk (RFC 3834).
    headers: [smtp.Header { name: "Auto-Submitted", value: "auto-generated" }],
  }

  var message = ""
  mail.write(Clock.now(), "{uuid.v4(Random.bytes(16))}", edit message) catch e {
    panic("the headers hold nothing from the log but a checked address: {e}")
  }

  message
}
