import fake_net
import ./samples
import ./scripted_relay { Quirk, Reaction, ScriptedRelay, Treatment, local_relay }

with fake_net

fn send_example_day() -> List<Outcome> {
  sender = Address.read("desk@tv.example") else panic("that's an address")
  var outcomes = List<Outcome>()
  send_all(
    local_relay(),
    sender,
    samples.reports(),
    Patience { retries: 0, wait: 30s },
    announce: (_, _) => panic("there's no retry to announce"),
    tell: (_, outcome) => outcomes.push(outcome),
  )
  outcomes
}

test "producers who are refused don't keep the others from their reports" {
  var server = ScriptedRelay {
    quirks: [
      Quirk { at: "RCPT TO:<ann@", reaction: :answer("550 no such user") },
      Quirk { at: "RCPT TO:<bob@", reaction: :answer("452 mailbox full") },
    ],
  }

  expect server.serve(send_example_day) == [
    :not_sent("the relay answered 550 no such user", :final),
    :not_sent("the relay answered 452 mailbox full", :passing),
    :sent,
  ]
  expect server.received.map(message => message.to) == ["cy@tv.example"]
}

test "an unusable relay is tried only once, and the reports that are left share its fault" {
  (answer, fault) = each(("554 go away", Fault.final), ("421 busy", Fault.passing))
  var server = ScriptedRelay { quirks: [Quirk { at: "greeting", reaction: :answer(answer) }] }
  expect server.serve(send_example_day) == [
    :unusable("the relay answered {answer}", fault),
    :not_sent("the relay wasn't tried again", fault),
    :not_sent("the relay wasn't tried again", fault),
  ]
  expect server.connections == 1
}

test "however the relay treats each producer, nobody is mailed twice and each outcome is true" {
  treatments = [
    ("ann@tv.example", each(Treatment.all)),
    ("bob@tv.example", each(Treatment.all)),
    ("cy@tv.example", each(Treatment.all)),
  ]
  var server = ScriptedRelay {
    quirks: treatments.filter_map(((to, treatment)) => treatment.quirk(to)),
  }

  outcomes = server.serve(send_example_day)
  for index, (to, treatment) in treatments {
    copies = server.received.count(message => message.to == to)
    match treatment {
      :accept => expect outcomes[index] is :sent and copies == 1
      :refuse_address | :drop_at_address =>
        expect outcomes[index] is :not_sent(_, _) and copies == 0
      :refuse_message => expect outcomes[index] is :not_sent(_, _) and copies == 1
      :drop_message | :ignore_message => expect outcomes[index] is :unconfirmed(_) and copies == 1
    }
  }
}

test "a message has its own producer's report, as text and as HTML, and nobody else's" {
  var server = ScriptedRelay {}
  _ = server.serve(send_example_day)
  expect server.received.size == 3
  for message in server.received {
    for own in samples.reports() {
      is_theirs = message.to == "{own.producer}"
      for part in [own.plain_text(), own.html().text()] {
        expect message.text.contains(smtp.quoted_printable(part)) == is_theirs
      }
    }
  }
}

test "a message asks for no automatic replies, and has an id of its own" {
  var server = ScriptedRelay {}
  _ = server.serve(send_example_day)
  expect server.received.all(message => message.text.contains("\nAuto-Submitted: auto-generated\r"))
  ids = server.received.filter_map(message => {
    message.text.lines().first_where(line => line.starts_with("Message-ID:")).map(line => copy line)
  })

  expect Set.of(ids).size == 3
}

test "any title, and any address that's accepted, makes a plain ASCII message" (title: Text) {
  odd = each(
    "a..b@tv.example",
    "o'neil+x@TV.example",
    "a@[192.0.2.1]",
    "a@localhost",
    "a@{"x".repeat(60)}.example",
  )
  sender = Address.read(odd) else panic("that's an address")
  var own = Report { ..samples.reports()[0], producer: sender }
  own.programs[0].title = title
  message = write_message(sender, own)
  expect message.is_ascii() and message.lines().all(line => line.size <= 998)
}
