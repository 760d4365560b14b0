import fake_net
import system { FakeStdout }
import ./helpers { address_of }
import ./samples
import ./scripted_relay {
  Quirk, ScriptedRelay, Treatment, each_treatment_of_a_producer, local_relay, relay_with,
}

// Standard output and standard error together, as the operator sees them.
shared type Screen { lines: List<Text> = [] }

Screen is Console, Log {
  fn print(edit self, line: Str) { @lines.push(line) }
  fn line(edit self, line: LogLine) { @lines.push("{line}".trim_prefix("runtimes: ")) }
  fn record(self, _record: system.LogRecord) { panic("the program only logs lines") }
  fn is_enabled(self, _level: system.LogLevel) -> Bool { true }
}

with fake_net, Console, Log = Screen {}, Stdout = FakeStdout.new()

const producers: List<Text> = ["ann@tv.example", "bob@tv.example", "cy@tv.example"]

fn send_example_day(retries: Retries = 0) -> List<Outcome> {
  sender = address_of("desk@tv.example")
  send_all(local_relay(), sender, samples.reports(), Patience { retries, wait: 30s })
}

test "producers who are refused don't keep the others from their reports" {
  var server = ScriptedRelay {
    quirks: [
      Quirk { at: "RCPT TO:<ann@", reaction: :answer("550 no such user") },
      Quirk { at: "RCPT TO:<bob@", reaction: :answer("452 mailbox full") },
    ],
  }

  expect server.serve(() => send_example_day()) == [
    :not_sent("the relay answered 550 no such user", :final),
    :not_sent("the relay answered 452 mailbox full", :passing),
    :sent,
  ]
  expect server.received.map(message => message.to) == ["cy@tv.example"]
}

test "an unusable relay is tried only once, and the reports that are left share its fault" {
  (answer, fault) = each(("554 go away", Fault.final), ("421 busy", Fault.passing))
  var server = ScriptedRelay { quirks: [Quirk { at: "greeting", reaction: :answer(answer) }] }
  expect server.serve(() => send_example_day()) == [
    :unusable("the relay answered {answer}", fault),
    :not_sent("the relay wasn't tried again", fault),
    :not_sent("the relay wasn't tried again", fault),
  ]
  expect server.connections == 1
}

test "however the relay treats each producer, nobody is mailed twice and each outcome is true" {
  treatments = producers.map(_ => each_treatment_of_a_producer())
  var server = relay_with(treatments)
  outcomes = server.serve(() => send_example_day())
  for index, treatment in treatments {
    copies = server.received.count(message => message.to == producers[index])
    expect copies == if treatment.reads_the_message() { 1 } else { 0 }
    match treatment.fate {
      :sent => expect outcomes[index] is :sent
      :not_sent => expect outcomes[index] is :not_sent(_, _)
      :unconfirmed => expect outcomes[index] is :unconfirmed(_)
    }
  }
}

test "a message has its own producer's report, as text and as HTML, and nobody else's" {
  var server = ScriptedRelay {}
  _ = server.serve(() => send_example_day())
  expect server.received.size == 3
  for message in server.received {
    for own in samples.reports() {
      is_theirs = message.to == "{own.producer}"
      for part in [own.plain_text(), own.html().text()] {
        expect message.text.contains(smtp.quoted_printable(part)) == is_theirs
      }
    }
  }
}

test "a message asks for no automatic replies, and has an id of its own" {
  var server = ScriptedRelay {}
  _ = server.serve(() => send_example_day())
  expect server.received.all(message => message.text.contains("\nAuto-Submitted: auto-generated\r"))
  ids = server.received.filter_map(message => {
    message.text.lines().first_where(line => line.starts_with("Message-ID:")).map(line => copy line)
  })

  expect Set.of(ids).size == 3
}

test "any title, and any address that's accepted, makes a plain ASCII message" (title: Text) {
  odd = each(
    "a..b@tv.example",
    "o'neil+x@TV.example",
    "a@[192.0.2.1]",
    "a@localhost",
    "a@{"x".repeat(60)}.example",
  )
  sender = address_of(odd)
  var own = Report { ..samples.reports()[0], producer: sender }
  own.programs[0].title = title
  message = write_message(sender, own)
  expect message.is_ascii() and message.lines().all(line => line.size <= 998)
}

// Returns what the operator is told, in order.
fn send_with_retries(retries: Retries) -> List<Text> {
  _ = send_example_day(retries)
  Console.lines
}

// A plain model, from README.md's "Trying again" and NOTES.md. Returns how each line starts, and
// the number of connections.
fn model_of_rounds(treatments: [Treatment], retries: Int) -> (List<Text>, Int) {
  var lines = List<Text>(), connections = 0, due = producers, retry = 0
  loop {
    var again = List<Text>(), stopper: Treatment? = none
    for to in due {
      var line = "{to}: not sent: the relay wasn't tried again"
      treatment = stopper else treatments.get(connections) else Treatment.accepts
      if stopper is none {
        connections += 1
        line = "{to}: {treatment.fate.words}"
        if treatment.fate is :not_sent and treatment.reaction is :answer(text) and text != "what?" {
          line.add(": the relay answered {text}")
        }
      }

      if treatment.stops_round { stopper = treatment }
      if treatment.deserves_retry and retry < retries { again.push(to) } else { lines.push(line) }
    }

    if again.is_empty() { return (lines, connections) }
    retry += 1
    reports = if again.size == 1 { "1 report" } else { "{again.size} reports" }
    lines.push("trying {reports} again in 30 s (retry {retry} of {retries})")
    due = again
  }
}

fn expect_rounds_as_in_model(treatments: [Treatment], retries: Retries) {
  var server = relay_with(treatments)
  lines = server.serve(() => send_with_retries(retries))
  (starts, connections) = model_of_rounds(treatments, retries)
  expect lines.size == starts.size and server.connections == connections
  for index, line in lines { expect line.starts_with(starts[index]) }
}

test "the rounds go as in the model, for every pair of treatments" {
  expect_rounds_as_in_model([each(Treatment.all), each(Treatment.all)], each(0, 1))
}

test "the rounds go as in the model, however the relay treats each connection" (
  treatments: List<Treatment>,
  retries: Retries,
) {
  expect_rounds_as_in_model(treatments, retries)
}

test "a report that never gets through is tried once in each round" {
  retries = each(0, 1, 2, 3, 4, 5)
  var server = relay_with(List.filled(30, Treatment.defers_message))
  _ = server.serve(() => send_with_retries(retries))
  for to in producers {
    expect server.received.count(message => message.to == to) == retries + 1
  }
}

test "a 421 that arrives with the answer before it loses nobody's report" {
  (at, words) = each(
    ("greeting", "220 hi\r\n421 shutting down\r\n"),
    ("EHLO", "250 ok\r\n421 shutting down\r\n"),
    ("MAIL", "250 ok\r\n421-shutting down\r\n421 try later\r\n"),
    ("RCPT", "250 ok\r\n421-shutting down\r\n421 try later\r\n"),
  )
  var server = ScriptedRelay {
    quirks: [Quirk { at, reaction: :shut_down(words, ""), connection: 1 }],
  }

  expect server.serve(() => send_example_day(retries: 2)) == [:sent, :sent, :sent]
  expect server.received.map(message => message.to).sorted() == producers
}

test "a long report that's cut off by a 421 is tried again" {
  var own = samples.reports()[0]
  own.programs = List.filled(1000, own.programs[0])
  var server = ScriptedRelay {
    quirks: [Quirk { at: "DATA", reaction: :cut_off(500, "421 bye\r\n", :close), connection: 1 }],
  }

  patience = Patience { retries: 2, wait: 0s }
  expect server.serve(() => send_all(local_relay(), own.producer, [own], patience)) == [:sent]
  expect server.received.map(message => message.connection) == [2]
}

test "a waiting report outlasts a final fault that stops its round" {
  var server = relay_with([:defers_address, :turns_away, :defers_message, :refuses_address])
  expect server.serve(() => send_with_retries(5)) == [
    "bob@tv.example: not sent: the relay answered 554 go away",
    "cy@tv.example: not sent: the relay wasn't tried again",
    "trying 1 report again in 30 s (retry 1 of 5)",
    "trying 1 report again in 30 s (retry 2 of 5)",
    "ann@tv.example: not sent: the relay answered 550 no",
  ]
}

test "an interrupted round names the waiting reports, and announces no retry" {
  var server = relay_with([:defers_address, :accepts, :stalls_at_data])
  expect server.serve(() => tasks.limit_waits(10s, () => send_with_retries(5))) == [
    "bob@tv.example: sent, 1 of 1 program flagged",
    "cy@tv.example: not sent: the run was interrupted",
    "ann@tv.example: not sent: the relay answered 450 later",
  ]
}

test "an interrupted report keeps its reason during the wait, but not once the next round has begun" {
  (interrupted_after, anns_reason, bobs_reason) = each(
    (20s, "the relay answered 450 later", "the relay answered 451 later"),
    (40s, "the run was interrupted", "the relay wasn't tried again"),
  )
  var server = relay_with([:defers_address, :defers_message, :accepts, :is_silent])
  expect server.serve(() => tasks.limit_waits(interrupted_after, () => send_with_retries(5))) == [
    "cy@tv.example: sent, 0 of 1 program flagged",
    "trying 2 reports again in 30 s (retry 1 of 5)",
    "ann@tv.example: not sent: {anns_reason}",
    "bob@tv.example: not sent: {bobs_reason}",
  ]
}

test "whenever the rounds are interrupted, each producer gets one line and at most one copy" (
  treatments: List<Treatment>,
  retries: Retries,
  seconds: u8,
) {
  var server = relay_with(treatments)
  lines = server.serve(
    () => tasks.limit_waits(Duration.from_seconds(seconds), () => send_with_retries(retries))
  )
  for to in producers {
    [line] = lines.filter(line => line.starts_with(to)) else panic("there isn't just one")
    copies = server.received.count(message => {
      message.to == to
        and treatments.get(message.connection - 1) is not some(:defers_message | :refuses_message)
    })

    expect copies <= 1
    if line.contains(": not sent") { expect copies == 0 }
    if line.contains(": sent") { expect copies == 1 }
  }
}
