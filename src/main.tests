// Helpers that run the real main on a simulated machine, and the tests of sending. The tests of
// other topics are in end_to_end/.
import fake_net
import system { FakeLog, FakeStdout }
import server/scenarios { CommandResult, checkpoint, mail_relay_address, run_command, set_peer }
import ./helpers { address_of }
import ./samples
import ./scripted_relay {
  Quirk, ScriptedRelay, each_treatment_of_a_producer, local_relay, relay_with,
}

// The machine has these two files, named "log" and "slots", and a mail relay named "smtp".
pub fn with_files(log: [u8], slots: [u8], scene: fn()) {
  _ = mail_relay_address("smtp")
  scenarios.run(main, autostart: false, files: [("log", log), ("slots", slots)], scene)
}

// The schedule is the example's.
pub fn with_log(log: [u8], scene: fn()) { with_files(log, samples.schedule_csv, scene) }

pub fn with_example_day(scene: fn()) { with_log(samples.log_csv, scene) }

pub const one_hour_slot = "slot,length,tolerance\nh,1:00:00,1\n"

pub fn send_arguments() -> Text {
  "send log slots --relay {mail_relay_address("smtp")} --from desk@tv.example"
}

pub fn send(more: Str = "") -> CommandResult { run_command("{send_arguments()} {more}") }

pub fn send_to_closed_port(more: Str = "") -> CommandResult {
  run_command("send log slots --relay 127.0.0.1:1 --security plain --from desk@tv.example {more}")
}

pub fn slot_warning(line: Int, slot: Str) -> Text {
  "runtimes: slots:{line}: warning: no program is logged for slot \"{slot}\"\n"
}

pub fn quote_warning(file: Str, first: Int, last: Int) -> Text {
  "runtimes: {file}:{first}: warning: a quote runs on to line {last}, and may hide a row\n"
}

test "send mails each producer their own report" with scenarios {
  with_example_day(() => {
    since = checkpoint()
    expect send() == CommandResult {
      stdout: """
        ann@tv.example: sent, 1 of 2 programs flagged
        bob@tv.example: sent, 1 of 1 program flagged
        cy@tv.example: sent, 0 of 1 program flagged

        """,
    }

    expect since.outgoing_calls("MAIL").size == 3
    for own in samples.reports() {
      [mail] = since.outgoing_calls("MAIL {own.producer}") else panic("there isn't just one")
      expect mail.header("from") == "desk@tv.example" and mail.header("to") == "{own.producer}"
      expect mail.header("subject") == own.subject()
      expect mail.body.replace("\r\n", "\n").contains(own.plain_text().trim())
    }
  })
}

test "reports that weren't sent are named, and exit with 3" with scenarios {
  with_example_day(() => {
    set_peer("smtp", :down)
    expect send() == CommandResult {
      exit_code: 3,
      stderr: """
        runtimes: ann@tv.example: not sent: connection refused
        runtimes: bob@tv.example: not sent: the relay wasn't tried again
        runtimes: cy@tv.example: not sent: the relay wasn't tried again

        """,
    }
  })
}

test "a report that the relay never confirms isn't called sent or tried again, and exits with 3"
    with scenarios {
  with_example_day(() => {
    set_peer("smtp", :drop)
    expect send("--only bob@tv.example {each("", "--retries 5")}") == CommandResult {
      exit_code: 3,
      stderr: "runtimes: bob@tv.example: may or may not have been sent: the relay closed the connection\n",
    }
  })
}

test "however the relay treats each producer, the operator is told just that"
    with fake_net, Log = FakeLog.new(), Stdout, Console = FakeStdout.new() {
  treatments = List.filled_by(3, _ => each_treatment_of_a_producer())
  var server = relay_with(treatments)
  from = address_of("desk@tv.example")
  patience = Patience { retries: 0, wait: 30s }
  exit_code = server.serve(() => send_reports(local_relay(), from, samples.reports(), patience))

  producers = [
    ("ann@tv.example", "1 of 2 programs flagged"),
    ("bob@tv.example", "1 of 1 program flagged"),
    ("cy@tv.example", "0 of 1 program flagged"),
  ]
  var printed = "", complaints = List<Text>()
  for index, (to, summary) in producers {
    match treatments[index].fate {
      :sent => printed.add("{to}: sent, {summary}\n")
      fate => complaints.push("runtimes: {to}: {fate.words}: ")
    }
  }

  expect Stdout.out == printed.bytes
  expect Log.lines.size == complaints.size
  for index, line in Log.lines { expect line.starts_with(complaints[index]) }
  expect exit_code == if complaints.is_empty() { 0 } else { 3 }
}

// Standard output on a disk with room for so many bytes. As in the runtime, only a flush tells
// of a print that was lost.
shared type FillingDisk { room: Int, written: List<u8> = [], offered: Int = 0 }

FillingDisk is Console, Stdout {
  fn print(edit self, line: Str) { @write("{line}\n") }
  fn line(edit self, line: LogLine) { @write("{line}\n") }

  fn write(edit self, data: [u8]) {
    @written.extend(data.first_items(@room - @written.size))
    @offered += data.size
  }

  fn flush(self) -> Stdout.flush {
    if @offered > @room { :failed(:full) } else { :done }
  }

  fn write_unbuffered(edit self, data: [u8], _more_ms: Int) -> Stdout.write_unbuffered {
    @write(data)
    if @offered > @room { :failed(:full) } else { :done }
  }
}

test "wherever the disk fills up, each producer gets one whole line, and the mail is the same"
    with fake_net, Log = FakeLog.new(), Stdout, Console = FillingDisk { room: each(0..140) } {
  bobs_answer = each("250 ok", "550 no", "450 later")
  var server = ScriptedRelay {
    quirks: [Quirk { at: "RCPT TO:<bob@", reaction: :answer(bobs_answer), connection: 2 }],
  }

  from = address_of("desk@tv.example")
  patience = Patience { retries: 1, wait: 0s }
  _ = server.serve(() => send_reports(local_relay(), from, samples.reports(), patience))
  is_refused = bobs_answer == "550 no"
  expect server.received.size == if is_refused { 2 } else { 3 }

  // What follows the last line break was cut off.
  var lines = Stdout.written.utf8_lossy().split('\n').map(line => copy line)
  _ = lines.pop()
  for line in Log.lines {
    if not line.contains("trying") { lines.push(line.strip_prefix("runtimes: ") else "") }
  }

  expect lines.sorted() == [
    "ann@tv.example: sent, 1 of 2 programs flagged",
    "bob@tv.example: {if is_refused { "not sent: the relay answered 550 no" } else { "sent, 1 of 1 program flagged" }}",
    "cy@tv.example: sent, 0 of 1 program flagged",
  ]
}
