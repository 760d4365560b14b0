// These tests run the real main on a simulated machine.
import server/scenarios {
  CommandResult, checkpoint, mail_relay_address, run_command, set_peer, write_file,
}
import ./samples

fn with_example_day(scene: fn()) {
  _ = mail_relay_address("smtp")
  scenarios.run(
    main,
    autostart: false,
    files: [("log", samples.log_csv.bytes), ("slots", samples.schedule_csv.bytes)],
    scene,
  )
}

fn send(more: Str = "") -> CommandResult {
  run_command("send log slots --relay {mail_relay_address("smtp")} --from desk@tv.example {more}")
}

test "check prints each producer's report" with scenarios {
  [ann, bob, cy] = samples.reports().map(own => own.plain_text()) else panic("there are three")
  with_example_day(() => {
    expect run_command("check log slots") == CommandResult {
      stdout: "To ann@tv.example: {ann}\nTo bob@tv.example: {bob}\nTo cy@tv.example: {cy}\n",
    }
  })
}

test "mistakes are listed by file and line" with scenarios {
  with_example_day(() => {
    write_file(
      "log",
      samples.log_csv.replace("18:29:30;00", "18:29:00;01").replace("cy@", "cy\u{1b}"),
    )
    expect run_command("check log slots") == CommandResult {
      exit_code: 1,
      stderr: """
        runtimes: log:2: out "18:29:00;01" names a frame that drop-frame timecode skips
        runtimes: log:4: producer "cy\\x1btv.example" isn't a mail address

        """,
    }

    write_file("slots", samples.schedule_csv.replace("0:28:00", ""))
    expect run_command("check log slots")
      == CommandResult { exit_code: 1, stderr: "runtimes: slots:3: length is empty\n" }
  })
}

test "a log with no programs is a mistake" with scenarios {
  with_example_day(() => {
    write_file("log", "program,producer,slot,in,out\n")
    expect run_command("check log slots")
      == CommandResult { exit_code: 1, stderr: "runtimes: log: there are no programs\n" }
  })
}

test "a file that can't be read exits with 2" with scenarios {
  with_example_day(() => {
    expect run_command("check log x")
      == CommandResult { exit_code: 2, stderr: "runtimes: \"x\": no such file or folder\n" }
  })
}

// Changes one byte of either file, or cuts it off there.
test "a damaged file gives reports or mistakes, and never both" (
  is_log: Bool,
  position: u16,
  new_byte: u8?,
) with scenarios {
  var bytes = copy (if is_log { samples.log_csv } else { samples.schedule_csv }).bytes
  index = Int(position) % bytes.size
  if new_byte is some(byte) { bytes[index] = byte } else { bytes.truncate(index) }
  with_example_day(() => {
    write_file(if is_log { "log" } else { "slots" }, bytes)
    outcome = run_command("check log slots")
    if outcome.stderr.is_empty() {
      expect outcome.exit_code == 0 and outcome.stdout.starts_with("To ")
    } else {
      expect outcome.exit_code == if bytes.utf8() is none { 2 } else { 1 }
      expect outcome.stdout == ""
    }
  })
}

test "send mails each producer their own report" with scenarios {
  with_example_day(() => {
    since = checkpoint()
    expect send() == CommandResult {
      stdout: """
        ann@tv.example: sent, 1 of 2 programs flagged
        bob@tv.example: sent, 1 of 1 program flagged
        cy@tv.example: sent, 0 of 1 program flagged

        """,
    }

    expect since.outgoing_calls("MAIL").size == 3
    for own in samples.reports() {
      [mail] = since.outgoing_calls("MAIL {own.producer}") else panic("there isn't just one")
      expect mail.header("from") == "desk@tv.example" and mail.header("to") == "{own.producer}"
      expect mail.header("subject") == own.subject()
      expect mail.body.replace("\r\n", "\n").contains(own.plain_text().trim())
    }
  })
}

test "one skipped label stops all of the mail" with scenarios {
  with_example_day(() => {
    since = checkpoint()
    write_file("log", samples.log_csv.replace("00:14:31;10", "00:14:00;00"))
    expect send() == CommandResult {
      exit_code: 1,
      stderr: "runtimes: log:5: out \"00:14:00;00\" names a frame that drop-frame timecode skips\n",
    }

    expect since.outgoing_calls("MAIL").is_empty()
  })
}

test "reports that weren't sent are named, and exit with 3" with scenarios {
  with_example_day(() => {
    set_peer("smtp", :down)
    expect send() == CommandResult {
      exit_code: 3,
      stderr: """
        runtimes: ann@tv.example: not sent: connection refused
        runtimes: bob@tv.example: not sent: the relay wasn't tried again
        runtimes: cy@tv.example: not sent: the relay wasn't tried again

        """,
    }
  })
}

test "--only mails just those producers, once each" with scenarios {
  with_example_day(() => {
    since = checkpoint()
    expect send("--only cy@tv.example --only bob@TV.example --only cy@tv.example")
      == CommandResult {
        stdout: """
          bob@tv.example: sent, 1 of 1 program flagged
          cy@tv.example: sent, 0 of 1 program flagged

          """,
      }

    expect since.outgoing_calls("MAIL").map(mail => mail.header("to"))
      == ["bob@tv.example", "cy@tv.example"]
  })
}

test "a mistyped --only stops all of the mail" with scenarios {
  with_example_day(() => {
    since = checkpoint()
    expect send("--only ann@tv.example --only rob@tv.example") == CommandResult {
      exit_code: 2,
      stderr: "runtimes: --only rob@tv.example isn't a producer in the log\n",
    }

    expect since.outgoing_calls("MAIL").is_empty()
  })
}

test "--user needs a password and encryption" with scenarios {
  with_example_day(() => {
    expect send("--user desk")
      == CommandResult { exit_code: 2, stderr: "runtimes: --user needs SMTP_PASSWORD to be set\n" }
    outcome = send("--user desk --security plain")
    expect outcome.exit_code == 2 and outcome.stderr.contains("would send the password unencrypted")
  })
}
