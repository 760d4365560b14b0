// Helpers that run the real main on a simulated machine, and the tests of sending. The tests of
// other topics are in end_to_end/.
import fake_net
import system { FakeLog, FakeStdout }
import unix
import server/scenarios {
  CommandResult, checkpoint, mail_relay_address, run_command, set_certificate_problem, set_peer,
  start_command, wait, write_file,
}
import ./helpers { address_of }
import ./samples
import ./scripted_relay {
  Quirk, ScriptedRelay, each_treatment_of_a_producer, local_relay, relay_with,
}

// The machine has these two files, named "log" and "slots", and a mail relay named "smtp".
pub fn with_files(log: [u8], slots: [u8], scene: fn()) {
  _ = mail_relay_address("smtp")
  scenarios.run(main, autostart: false, files: [("log", log), ("slots", slots)], scene)
}

// The schedule is the example's.
pub fn with_log(log: [u8], scene: fn()) { with_files(log, samples.schedule_csv, scene) }

fn with_example_day(scene: fn()) { with_log(samples.log_csv, scene) }

pub const one_hour_slot = "slot,length,tolerance\nh,1:00:00,1\n"

fn send_arguments() -> Text {
  "send log slots --relay {mail_relay_address("smtp")} --from desk@tv.example"
}

pub fn send(more: Str = "") -> CommandResult { run_command("{send_arguments()} {more}") }

fn send_to_closed_port(more: Str = "") -> CommandResult {
  run_command("send log slots --relay 127.0.0.1:1 --security plain --from desk@tv.example {more}")
}

pub fn slot_warning(line: Int, slot: Str) -> Text {
  "runtimes: slots:{line}: warning: no program is logged for slot \"{slot}\"\n"
}

pub fn quote_warning(file: Str, first: Int, last: Int) -> Text {
  "runtimes: {file}:{first}: warning: a quote runs on to line {last}, and may hide a row\n"
}

test "check prints each producer's report" with scenarios {
  [ann, bob, cy] = samples.reports().map(own => own.plain_text()) else panic("there are three")
  with_example_day(() => {
    expect run_command("check log slots") == CommandResult {
      stdout: "To ann@tv.example: {ann}\nTo bob@tv.example: {bob}\nTo cy@tv.example: {cy}\n",
    }
  })
}

test "mistakes are listed by file and line" with scenarios {
  log = samples.log_csv.replace("18:29:30;00", "18:29:00;01").replace("cy@", "cy\u{1b}")
  with_log(log, () => {
    expect run_command("check log slots") == CommandResult {
      exit_code: 1,
      stderr: """
        runtimes: log:2: out "18:29:00;01" names a frame that drop-frame timecode skips
        runtimes: log:4: producer "cy\\x1btv.example" isn't a mail address

        """,
    }

    write_file("slots", samples.schedule_csv.replace("0:28:00", ""))
    expect run_command("check log slots")
      == CommandResult { exit_code: 1, stderr: "runtimes: slots:3: length is empty\n" }
  })
}

test "a log with no programs is a mistake" with scenarios {
  with_log("program,producer,slot,in,out\n", () => {
    expect run_command("check log slots")
      == CommandResult { exit_code: 1, stderr: "runtimes: log: there are no programs\n" }
  })
}

test "a file that can't be read exits with 2" with scenarios {
  with_example_day(() => {
    expect run_command("check log x")
      == CommandResult { exit_code: 2, stderr: "runtimes: \"x\": no such file or folder\n" }
  })
}

// Changes one byte of either file, or cuts it off there.
test "a damaged file gives reports or mistakes, and never both" (
  is_log: Bool,
  position: u16,
  new_byte: u8?,
) with scenarios {
  var bytes = copy (if is_log { samples.log_csv } else { samples.schedule_csv }).bytes
  index = Int(position) % bytes.size
  if new_byte is some(byte) { bytes[index] = byte } else { bytes.truncate(index) }
  log: [u8] = if is_log { bytes } else { samples.log_csv.bytes }
  slots: [u8] = if is_log { samples.schedule_csv.bytes } else { bytes }
  with_files(log, slots, () => {
    outcome = run_command("check log slots")
    if outcome.exit_code == 0 {
      var warnings = ""
      for (line, slot) in [(2, "18:00"), (3, "18:30"), (4, "19:00"), (5, "23:30")] {
        if not log.contains(",{slot},") { warnings.add(slot_warning(line, slot)) }
      }

      expect outcome.stdout.starts_with("To ") and outcome.stderr == warnings
    } else {
      expect outcome.exit_code == if bytes.utf8() is none { 2 } else { 1 }
      expect outcome.stdout == ""
        and outcome.stderr != ""
        and not outcome.stderr.contains("warning")
    }
  })
}

test "send mails each producer their own report" with scenarios {
  with_example_day(() => {
    since = checkpoint()
    expect send() == CommandResult {
      stdout: """
        ann@tv.example: sent, 1 of 2 programs flagged
        bob@tv.example: sent, 1 of 1 program flagged
        cy@tv.example: sent, 0 of 1 program flagged

        """,
    }

    expect since.outgoing_calls("MAIL").size == 3
    for own in samples.reports() {
      [mail] = since.outgoing_calls("MAIL {own.producer}") else panic("there isn't just one")
      expect mail.header("from") == "desk@tv.example" and mail.header("to") == "{own.producer}"
      expect mail.header("subject") == own.subject()
      expect mail.body.replace("\r\n", "\n").contains(own.plain_text().trim())
    }
  })
}

test "one skipped label stops all of the mail" with scenarios {
  with_log(samples.log_csv.replace("00:14:31;10", "00:14:00;00"), () => {
    since = checkpoint()
    expect send(each("", "--retries 3")) == CommandResult {
      exit_code: 1,
      stderr: "runtimes: log:5: out \"00:14:00;00\" names a frame that drop-frame timecode skips\n",
    }

    expect since.outgoing_calls("MAIL").is_empty()
  })
}

test "swapped points are a mistake, and stop all of the mail" with scenarios {
  (line, in_point, out_point) =
    each((2, "18:00:00;00", "18:29:30;00"), (5, "23:30:00;00", "00:14:31;10"))
  log = samples.log_csv.replace("{in_point},{out_point}", "{out_point},{in_point}")
  with_log(log, () => {
    since = checkpoint()
    refusal = CommandResult {
      exit_code: 1,
      stderr: "runtimes: log:{line}: this runs more than 12 hours over its slot, so in and out may be swapped\n",
    }

    expect run_command("check log slots") == refusal
    expect send() == refusal
    expect send("--only bob@tv.example") == refusal
    expect since.outgoing_calls("MAIL").is_empty()
  })
}

test "a program may run exactly 12 hours over its slot, whatever the tolerance" with scenarios {
  log = """
    program,producer,slot,in,out
    Election Night,cy@tv.example,election,18:00:00;00,08:00:00;00
    Open Feed,cy@tv.example,feed,00:00:00;00,12:30:00;00
    """
  slots = "slot,length,tolerance\nelection,14:00:00,1\nfeed,0:29:59.955,2"
  with_files(log, slots, () => {
    outcome = run_command("check log slots")
    expect outcome.exit_code == 0 and outcome.stderr == ""
    expect outcome.stdout.lines()[4..6] == [
      "Election Night  ok      election  18:00:00;00  08:00:00;00  14:00:00;00  1510488  13:59:59.950  14:00:00.000      -0.050      1.000",
      "Open Feed       OVER    feed      00:00:00;00  12:30:00;00  12:30:00;00  1348650  12:29:59.955   0:29:59.955  +43200.000      2.000",
    ]

    write_file("slots", "slot,length,tolerance\nelection,14:00:00,1\nfeed,0:29:59.954,86400")
    expect run_command("check log slots") == CommandResult {
      exit_code: 1,
      stderr: "runtimes: log:3: this runs more than 12 hours over its slot, so in and out may be swapped\n",
    }
  })
}

test "reports that weren't sent are named, and exit with 3" with scenarios {
  with_example_day(() => {
    set_peer("smtp", :down)
    expect send() == CommandResult {
      exit_code: 3,
      stderr: """
        runtimes: ann@tv.example: not sent: connection refused
        runtimes: bob@tv.example: not sent: the relay wasn't tried again
        runtimes: cy@tv.example: not sent: the relay wasn't tried again

        """,
    }
  })
}

test "a report that the relay never confirms isn't called sent or tried again, and exits with 3"
    with scenarios {
  with_example_day(() => {
    set_peer("smtp", :drop)
    expect send("--only bob@tv.example {each("", "--retries 5")}") == CommandResult {
      exit_code: 3,
      stderr: "runtimes: bob@tv.example: may or may not have been sent: the relay closed the connection\n",
    }
  })
}

test "however the relay treats each producer, the operator is told just that"
    with fake_net, Log = FakeLog.new(), Stdout, Console = FakeStdout.new() {
  treatments = List.filled_by(3, _ => each_treatment_of_a_producer())
  var server = relay_with(treatments)
  from = address_of("desk@tv.example")
  patience = Patience { retries: 0, wait: 30s }
  exit_code = server.serve(() => send_reports(local_relay(), from, samples.reports(), patience))

  producers = [
    ("ann@tv.example", "1 of 2 programs flagged"),
    ("bob@tv.example", "1 of 1 program flagged"),
    ("cy@tv.example", "0 of 1 program flagged"),
  ]
  var printed = "", complaints = List<Text>()
  for index, (to, summary) in producers {
    match treatments[index].fate {
      :sent => printed.add("{to}: sent, {summary}\n")
      fate => complaints.push("runtimes: {to}: {fate.words}: ")
    }
  }

  expect Stdout.out == printed.bytes
  expect Log.lines.size == complaints.size
  for index, line in Log.lines { expect line.starts_with(complaints[index]) }
  expect exit_code == if complaints.is_empty() { 0 } else { 3 }
}

// Standard output on a disk with room for so many bytes. As in the runtime, only a flush tells
// of a print that was lost.
shared type FillingDisk { room: Int, written: List<u8> = [], offered: Int = 0 }

FillingDisk is Console, Stdout {
  fn print(edit self, line: Str) { @write("{line}\n") }
  fn line(edit self, line: LogLine) { @write("{line}\n") }

  fn write(edit self, data: [u8]) {
    @written.extend(data.first_items(@room - @written.size))
    @offered += data.size
  }

  fn flush(self) -> Stdout.flush {
    if @offered > @room { :failed(:full) } else { :done }
  }

  fn write_unbuffered(edit self, data: [u8], _more_ms: Int) -> Stdout.write_unbuffered {
    @write(data)
    if @offered > @room { :failed(:full) } else { :done }
  }
}

test "wherever the disk fills up, each producer gets one whole line, and the mail is the same"
    with fake_net, Log = FakeLog.new(), Stdout, Console = FillingDisk { room: each(0..140) } {
  bobs_answer = each("250 ok", "550 no", "450 later")
  var server = ScriptedRelay {
    quirks: [Quirk { at: "RCPT TO:<bob@", reaction: :answer(bobs_answer), connection: 2 }],
  }

  from = address_of("desk@tv.example")
  patience = Patience { retries: 1, wait: 0s }
  _ = server.serve(() => send_reports(local_relay(), from, samples.reports(), patience))
  is_refused = bobs_answer == "550 no"
  expect server.received.size == if is_refused { 2 } else { 3 }

  // What follows the last line break was cut off.
  var lines = Stdout.written.utf8_lossy().split('\n').map(line => copy line)
  _ = lines.pop()
  for line in Log.lines {
    if not line.contains("trying") { lines.push(line.strip_prefix("runtimes: ") else "") }
  }

  expect lines.sorted() == [
    "ann@tv.example: sent, 1 of 2 programs flagged",
    "bob@tv.example: {if is_refused { "not sent: the relay answered 550 no" } else { "sent, 1 of 1 program flagged" }}",
    "cy@tv.example: sent, 0 of 1 program flagged",
  ]
}

test "a run that's still going has already said who was mailed" with scenarios {
  with_example_day(() => {
    set_peer("smtp", :slow(30s))
    process = start_command(send_arguments())
    wait(45s)
    expect process.stdout() == "ann@tv.example: sent, 1 of 2 programs flagged\n"
    expect process.wait_for_exit(2m) == 0
  })
}

test "Ctrl-C while the relay has a report says that it may have been sent" with scenarios {
  with_example_day(() => {
    set_peer("smtp", :slow(30s))
    process = start_command(send_arguments())
    wait(45s)
    process.signal(:int)
    expect process.wait_for_exit(1s) == 130
    expect process.stdout() == "ann@tv.example: sent, 1 of 2 programs flagged\n"
    expect process.stderr() == """
      runtimes: bob@tv.example: may or may not have been sent: the run was interrupted
      runtimes: cy@tv.example: not sent: the run was interrupted

      """
  })
}

test "whenever a run is told to stop, each producer gets one line, and it's true" with scenarios {
  signal = each(unix.SignalKind.int, unix.SignalKind.term, unix.SignalKind.hup)

  // The relay takes a second to confirm each report, and the rest of a session a few milliseconds.
  moment = each(0s, 1s, 2s) + Duration.from_ms(each(1..20))
  with_example_day(() => {
    since = checkpoint()
    set_peer("smtp", :slow(1s), optional: true)
    process = start_command(send_arguments())
    wait(moment)
    process.signal(signal)
    expect process.wait_for_exit(1s) == 128 + signal.number
    wait(2s)

    told = process.stdout() + process.stderr().replace("runtimes: ", "")
    if told.is_empty() {
      // It was still reading the files.
      expect moment < 1s and since.outgoing_calls("MAIL").is_empty()
      return
    }

    expect told.lines().size == 3
    for own in samples.reports() {
      copies = since.outgoing_calls("MAIL {own.producer}").size
      [line] = told.lines().filter(line => line.starts_with("{own.producer}: "))
        else panic("there isn't just one")
      if line.contains(": not sent: ") {
        expect copies == 0
      } else if line.contains(": sent, ") {
        expect copies == 1
      } else {
        expect line.contains(": may or may not have been sent: ") and copies <= 1
      }
    }
  })
}

test "without --security, a relay whose certificate isn't trusted gets no mail" with scenarios {
  with_example_day(() => {
    since = checkpoint()
    set_certificate_problem("smtp", :wrong_host)
    outcome = send()
    expect outcome.exit_code == 3 and send("--retries 5") == outcome
    expect since.outgoing_calls("MAIL").is_empty()
  })
}

test "--only mails just those producers, once each" with scenarios {
  with_example_day(() => {
    since = checkpoint()
    expect send("--only cy@tv.example --only bob@TV.example --only cy@tv.example")
      == CommandResult {
        stdout: """
          bob@tv.example: sent, 1 of 1 program flagged
          cy@tv.example: sent, 0 of 1 program flagged

          """,
      }

    expect since.outgoing_calls("MAIL").map(mail => mail.header("to"))
      == ["bob@tv.example", "cy@tv.example"]
  })
}

test "a producer whose address is cased in two ways gets one whole report" with scenarios {
  only = each(
    "",
    "--only Ann@tv.example",
    "--only ANN@tv.example",
    "--only ann@tv.example --only Ann@TV.example",
  )
  log = samples.log_csv
    .replace("News,ann@tv", "News,Ann@TV")
    .replace("bob@", "ann+garden@")
    .replace("cy@", "a.nn@")
  with_log(log, () => {
    since = checkpoint()
    others = """
      ann+garden@tv.example: sent, 1 of 1 program flagged
      a.nn@tv.example: sent, 0 of 1 program flagged

      """
    expect send(only) == CommandResult {
      stdout: "Ann@tv.example: sent, 1 of 2 programs flagged\n{if only == "" { others } else { "" }}",
    }

    mails = since.outgoing_calls("MAIL")
    expect mails.size == if only == "" { 3 } else { 1 }
    expect mails[0].header("to") == "Ann@tv.example"
    expect mails[0].body.replace("\r\n", "\n").contains(samples.reports()[0].plain_text().trim())
  })
}

test "--from keeps its case, except in the domain" with scenarios {
  with_example_day(() => {
    since = checkpoint()
    expect run_command(send_arguments().replace("desk@tv", "Desk@TV")).exit_code == 0
    expect since.outgoing_calls("MAIL").map(mail => mail.header("from"))
      == List.filled(3, "Desk@tv.example")
  })
}

test "a mistyped --only stops all of the mail" with scenarios {
  with_example_day(() => {
    since = checkpoint()
    only = each(
      "--only ann@tv.example --only rob@tv.example",
      "--only rob@tv.example --only ann@tv.example",
    )
    expect send(only) == CommandResult {
      exit_code: 2,
      stderr: "runtimes: --only rob@tv.example isn't a producer in the log\n",
    }

    expect since.outgoing_calls("MAIL").is_empty()
  })
}

test "--user needs a password and encryption" with scenarios {
  with_example_day(() => {
    expect send("--user desk")
      == CommandResult { exit_code: 2, stderr: "runtimes: --user needs SMTP_PASSWORD to be set\n" }
    outcome = send("--user desk --security plain")
    expect outcome.exit_code == 2 and outcome.stderr.contains("would send the password unencrypted")
  })
}

// The example's log without cy's row, which leaves the slot 19:00 to be warned of.
fn log_of_ann_and_bob() -> Text {
  samples.log_csv.lines().filter(line => not line.contains("cy@")).join("\n")
}

test "a relay that stays down is tried in each round, and each producer is named once"
    with scenarios {
  (options, announcements) = each(
    ("--retries 0 --wait 600", ""),
    ("--wait 0", ""),
    ("--retries 1", "runtimes: trying 2 reports again in 30 s (retry 1 of 1)\n"),
    ("--retries 1 --wait 600", "runtimes: trying 2 reports again in 600 s (retry 1 of 1)\n"),
    (
      "--retries 2 --wait 0",
      """
        runtimes: trying 2 reports again in 0 s (retry 1 of 2)
        runtimes: trying 2 reports again in 0 s (retry 2 of 2)

        """,
    ),
    (
      "--retries 5 --wait 0",
      """
        runtimes: trying 2 reports again in 0 s (retry 1 of 5)
        runtimes: trying 2 reports again in 0 s (retry 2 of 5)
        runtimes: trying 2 reports again in 0 s (retry 3 of 5)
        runtimes: trying 2 reports again in 0 s (retry 4 of 5)
        runtimes: trying 2 reports again in 0 s (retry 5 of 5)

        """,
    ),
  )
  with_log(log_of_ann_and_bob(), () => {
    set_peer("smtp", :down)
    process = start_command("{send_arguments()} {options}")
    expect process.wait_for_exit(11m) == 3 and process.stdout() == ""
    expect process.stderr() == slot_warning(4, "19:00") + announcements + """
      runtimes: ann@tv.example: not sent: connection refused
      runtimes: bob@tv.example: not sent: the relay wasn't tried again

      """
  })
}

test "only those whom --only names are tried again" with scenarios {
  with_example_day(() => {
    set_peer("smtp", :down)
    expect send("--retries 1 --wait 1 --only BOB@tv.example") == CommandResult {
      exit_code: 3,
      stderr: """
        runtimes: trying 1 report again in 1 s (retry 1 of 1)
        runtimes: bob@tv.example: not sent: connection refused

        """,
    }
  })
}

test "a relay that comes back gets the reports after the wait, from the files as they were"
    with scenarios {
  with_example_day(() => {
    since = checkpoint()
    set_peer("smtp", :down)
    process = start_command("{send_arguments()} --retries 3")
    wait(1s)
    set_peer("smtp", :ok)
    write_file("log", "")
    wait(28s)
    expect since.outgoing_calls("MAIL").is_empty()
    expect process.wait_for_exit(2s) == 0
    expect process.stderr() == "runtimes: trying 3 reports again in 30 s (retry 1 of 3)\n"
    expect process.stdout() == """
      ann@tv.example: sent, 1 of 2 programs flagged
      bob@tv.example: sent, 1 of 1 program flagged
      cy@tv.example: sent, 0 of 1 program flagged

      """
    expect since.outgoing_calls("MAIL").size == 3
  })
}

test "a signal during a wait stops the run at once, and names the waiting reports" with scenarios {
  signal = each(unix.SignalKind.int, unix.SignalKind.term, unix.SignalKind.hup)
  with_example_day(() => {
    since = checkpoint()
    set_peer("smtp", :down)
    process = start_command("{send_arguments()} --retries 3 --wait 600")
    wait(10s)
    set_peer("smtp", :ok)
    process.signal(signal)
    expect process.wait_for_exit(1s) == 128 + signal.number
    expect process.stdout() == "" and since.outgoing_calls("MAIL").is_empty()
    expect process.stderr() == """
      runtimes: trying 3 reports again in 600 s (retry 1 of 3)
      runtimes: ann@tv.example: not sent: connection refused
      runtimes: bob@tv.example: not sent: the relay wasn't tried again
      runtimes: cy@tv.example: not sent: the relay wasn't tried again

      """
  })
}

test "a bad --retries or --wait is named, and stops all of the mail" with scenarios {
  (option, too_large) = each(("--retries", "6"), ("--wait", "601"))
  value = each(too_large, "-1", "1.5", "1.0", "1s", "x", "", "99999999999999999999")
  with_example_day(() => {
    since = checkpoint()
    outcome = send("{option} {value}")
    expect outcome.exit_code == 2 and outcome.stdout == "" and outcome.stderr.contains(option)
    expect since.outgoing_calls("MAIL").is_empty()
  })
}

test "check has neither --retries nor --wait" with scenarios {
  option = each("--retries", "--wait")
  with_example_day(() => {
    outcome = run_command("check log slots {option} 1")
    expect outcome.exit_code == 2 and outcome.stdout == "" and outcome.stderr.contains(option)
  })
}

test "files are read as a spreadsheet saves them, whatever the order and case of their headings"
    with scenarios {
  log = """
    \u{feff},,
    Out, In ,Note,SLOT,Producer,Program,note
    18;29;30;00, 18;00;00;00 ,live,"Six, late",ann@TV.example,"The ""Six"" News",
    ,,,,,,
    19:10:00;00,19:00:00;00,,seven,bob@tv.example,Café Talk,x

    """
  slots = """
    \u{feff}Tolerance,Slot,Length
    0.5,"Six, late",00:29:30

    0,seven,0:09:59.999

    """
  with_files(log.replace("\n", "\r\n"), slots.replace("\n", "\r\n"), () => {
    expect run_command("check log slots") == CommandResult {
      stdout: """
        To ann@tv.example: 0 of 1 program flagged.

                                           Label        Label        Label                True elapsed         Slot  Difference  Tolerance
        Program         Result  Slot       in           out          duration     Frames          time       length   (seconds)  (seconds)
        The "Six" News  ok      Six, late  18:00:00;00  18:29:30;00  00:29:30;00   53046   0:29:29.968  0:29:30.000      -0.032      0.500

        {samples.about_labels}

        To bob@tv.example: 1 of 1 program flagged.

                                  Label        Label        Label                True elapsed         Slot  Difference  Tolerance
        Program    Result  Slot   in           out          duration     Frames          time       length   (seconds)  (seconds)
        Café Talk  OVER    seven  19:00:00;00  19:10:00;00  00:10:00;00   17982   0:09:59.999  0:09:59.999      +0.000      0.000

        {samples.about_labels}


        """,
    }
  })
}

test "a length on the edge of its tolerance fits, and one that misses by any amount is flagged"
    with scenarios {
  log = """
    program,producer,slot,in,out
    Short,ann@tv.example,ten,10:00:00;00,10:00:08;29
    Low edge,ann@tv.example,ten,10:00:00;00,10:00:09;00
    High edge,ann@tv.example,ten,10:00:00;00,10:00:11;00
    Long,ann@tv.example,ten,10:00:00;00,10:00:11;01
    One frame,ann@tv.example,flash,10:00:00;00,10:00:00;01
    Nothing,ann@tv.example,ten,10:00:00;00,10:00:00;00

    """
  slots = """
    slot,length,tolerance
    ten,0:00:10.010,1.001
    flash,0:00:00.033,0

    """
  with_files(log, slots, () => {
    expect run_command("check log slots") == CommandResult {
      stdout: """
        To ann@tv.example: 4 of 6 programs flagged.

                                  Label        Label        Label                True elapsed         Slot  Difference  Tolerance
        Program    Result  Slot   in           out          duration     Frames          time       length   (seconds)  (seconds)
        Short      UNDER   ten    10:00:00;00  10:00:08;29  00:00:08;29     269   0:00:08.976  0:00:10.010      -1.034      1.001
        Low edge   ok      ten    10:00:00;00  10:00:09;00  00:00:09;00     270   0:00:09.009  0:00:10.010      -1.001      1.001
        High edge  ok      ten    10:00:00;00  10:00:11;00  00:00:11;00     330   0:00:11.011  0:00:10.010      +1.001      1.001
        Long       OVER    ten    10:00:00;00  10:00:11;01  00:00:11;01     331   0:00:11.044  0:00:10.010      +1.034      1.001
        One frame  OVER    flash  10:00:00;00  10:00:00;01  00:00:00;01       1   0:00:00.033  0:00:00.033      +0.000      0.000
        Nothing    UNDER   ten    10:00:00;00  10:00:00;00  00:00:00;00       0   0:00:00.000  0:00:10.010     -10.010      1.001

        {samples.about_labels}


        """,
    }
  })
}

test "each of the log's bad rows is listed with its first mistake, and nobody is mailed"
    with scenarios {
  log = """
    program,producer,slot,in,out
    A,ann@tv.example,h,10:01:00;00,11:01:00;01
    B,ann@tv.example,h,10:10:00;00,11:10:00:00
    C,ann@tv.example,h,10:00:00;00,24:00:00;00
    D,ann,H,10:00:00;00,11:00:00;00
    E,ann@tv.example,H,10:00:00;00,11:00:00;00
     ,ann@tv.example,h,10:00:00;00,11:00:00;00

    """
  with_files(log, one_hour_slot, () => {
    expect send_to_closed_port() == CommandResult {
      exit_code: 1,
      stderr: """
        runtimes: log:2: in "10:01:00;00" names a frame that drop-frame timecode skips
        runtimes: log:3: out "11:10:00:00" isn't a drop-frame label, which is written HH:MM:SS;FF
        runtimes: log:4: out "24:00:00;00" is out of range: hours go up to 23, minutes and seconds to 59, and frames to 29
        runtimes: log:5: producer "ann" isn't a mail address
        runtimes: log:6: slot "H" isn't in the schedule
        runtimes: log:7: program is empty

        """,
    }
  })
}

test "each of the schedule's bad rows is listed, down to a line of broken CSV" with scenarios {
  log = """
    program,producer,slot,in,out
    A,ann@tv.example,h,10:00:00;00,11:00:00;00

    """
  slots = """
    slot,length,tolerance
    h,1:00:00,1
    h,0:30:00,1
    x,00:30:00;00,1
    y,0:30:00,-2
    z,0:30:00

    """
  with_files(log, slots, () => {
    expect run_command("check log slots") == CommandResult {
      exit_code: 1,
      stderr: """
        runtimes: slots:3: slot "h" is already in the schedule
        runtimes: slots:4: length "00:30:00;00" isn't a clock time of up to a day, such as 0:29:30 or 0:29:30.500
        runtimes: slots:5: tolerance "-2" isn't a number of seconds of up to a day, such as 2 or 0.500
        runtimes: slots:6: a row has a different number of cells than the header

        """,
    }
  })
}

test "a mistyped --only is found before the relay is tried" with scenarios {
  log = """
    program,producer,slot,in,out
    A,ann@tv.example,h,10:00:00;00,11:00:00;00

    """
  with_files(log, one_hour_slot, () => {
    expect send_to_closed_port("--only ann@tv.example --only rob@tv.example") == CommandResult {
      exit_code: 2,
      stderr: "runtimes: --only rob@tv.example isn't a producer in the log\n",
    }
  })
}
