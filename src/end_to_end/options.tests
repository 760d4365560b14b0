// The options of `send` that choose who is mailed, from whom and how securely.
import server/scenarios { CommandResult, checkpoint, run_command, set_certificate_problem }
import ../main {
  one_hour_slot, send, send_arguments, send_to_closed_port, with_example_day, with_files, with_log,
}
import ../samples

test "--only mails just those producers, once each" with scenarios {
  with_example_day(() => {
    since = checkpoint()
    expect send("--only cy@tv.example --only bob@TV.example --only cy@tv.example")
      == CommandResult {
        stdout: """
          bob@tv.example: sent, 1 of 1 program flagged
          cy@tv.example: sent, 0 of 1 program flagged

          """,
      }

    expect since.outgoing_calls("MAIL").map(mail => mail.header("to"))
      == ["bob@tv.example", "cy@tv.example"]
  })
}

test "a producer whose address is cased in two ways gets one whole report" with scenarios {
  only = each(
    "",
    "--only Ann@tv.example",
    "--only ANN@tv.example",
    "--only ann@tv.example --only Ann@TV.example",
  )
  log = samples.log_csv
    .replace("News,ann@tv", "News,Ann@TV")
    .replace("bob@", "ann+garden@")
    .replace("cy@", "a.nn@")
  with_log(log, () => {
    since = checkpoint()
    others = """
      ann+garden@tv.example: sent, 1 of 1 program flagged
      a.nn@tv.example: sent, 0 of 1 program flagged

      """
    expect send(only) == CommandResult {
      stdout: "Ann@tv.example: sent, 1 of 2 programs flagged\n{if only == "" { others } else { "" }}",
    }

    mails = since.outgoing_calls("MAIL")
    expect mails.size == if only == "" { 3 } else { 1 }
    expect mails[0].header("to") == "Ann@tv.example"
    expect mails[0].body.replace("\r\n", "\n").contains(samples.reports()[0].plain_text().trim())
  })
}

test "--from keeps its case, except in the domain" with scenarios {
  with_example_day(() => {
    since = checkpoint()
    expect run_command(send_arguments().replace("desk@tv", "Desk@TV")).exit_code == 0
    expect since.outgoing_calls("MAIL").map(mail => mail.header("from"))
      == List.filled(3, "Desk@tv.example")
  })
}

test "a mistyped --only stops all of the mail" with scenarios {
  with_example_day(() => {
    since = checkpoint()
    only = each(
      "--only ann@tv.example --only rob@tv.example",
      "--only rob@tv.example --only ann@tv.example",
    )
    expect send(only) == CommandResult {
      exit_code: 2,
      stderr: "runtimes: --only rob@tv.example isn't a producer in the log\n",
    }

    expect since.outgoing_calls("MAIL").is_empty()
  })
}

test "a mistyped --only is found before the relay is tried" with scenarios {
  log = """
    program,producer,slot,in,out
    A,ann@tv.example,h,10:00:00;00,11:00:00;00

    """
  with_files(log, one_hour_slot, () => {
    expect send_to_closed_port("--only ann@tv.example --only rob@tv.example") == CommandResult {
      exit_code: 2,
      stderr: "runtimes: --only rob@tv.example isn't a producer in the log\n",
    }
  })
}

test "--user needs a password and encryption" with scenarios {
  with_example_day(() => {
    expect send("--user desk")
      == CommandResult { exit_code: 2, stderr: "runtimes: --user needs SMTP_PASSWORD to be set\n" }
    outcome = send("--user desk --security plain")
    expect outcome.exit_code == 2 and outcome.stderr.contains("would send the password unencrypted")
  })
}

test "without --security, a relay whose certificate isn't trusted gets no mail" with scenarios {
  with_example_day(() => {
    since = checkpoint()
    set_certificate_problem("smtp", :wrong_host)
    outcome = send()
    expect outcome.exit_code == 3 and send("--retries 5") == outcome
    expect since.outgoing_calls("MAIL").is_empty()
  })
}
