// Trying again, with --retries and --wait.
import server/scenarios {
  CommandResult, checkpoint, run_command, set_peer, start_command, wait, write_file,
}
import ../main { send, send_arguments, slot_warning, with_example_day, with_log }
import ../samples

// The example's log without cy's row, which leaves the slot 19:00 to be warned of.
fn log_of_ann_and_bob() -> Text {
  samples.log_csv.lines().filter(line => not line.contains("cy@")).join("\n")
}

test "a relay that stays down is tried in each round, and each producer is named once"
    with scenarios {
  (options, announcements) = each(
    ("--retries 0 --wait 600", ""),
    ("--wait 0", ""),
    ("--retries 1", "runtimes: trying 2 reports again in 30 s (retry 1 of 1)\n"),
    ("--retries 1 --wait 600", "runtimes: trying 2 reports again in 600 s (retry 1 of 1)\n"),
    (
      "--retries 2 --wait 0",
      """
        runtimes: trying 2 reports again in 0 s (retry 1 of 2)
        runtimes: trying 2 reports again in 0 s (retry 2 of 2)

        """,
    ),
    (
      "--retries 5 --wait 0",
      """
        runtimes: trying 2 reports again in 0 s (retry 1 of 5)
        runtimes: trying 2 reports again in 0 s (retry 2 of 5)
        runtimes: trying 2 reports again in 0 s (retry 3 of 5)
        runtimes: trying 2 reports again in 0 s (retry 4 of 5)
        runtimes: trying 2 reports again in 0 s (retry 5 of 5)

        """,
    ),
  )
  with_log(log_of_ann_and_bob(), () => {
    set_peer("smtp", :down)
    process = start_command("{send_arguments()} {options}")
    expect process.wait_for_exit(11m) == 3 and process.stdout() == ""
    expect process.stderr() == slot_warning(4, "19:00") + announcements + """
      runtimes: ann@tv.example: not sent: connection refused
      runtimes: bob@tv.example: not sent: the relay wasn't tried again

      """
  })
}

test "only those whom --only names are tried again" with scenarios {
  with_example_day(() => {
    set_peer("smtp", :down)
    expect send("--retries 1 --wait 1 --only BOB@tv.example") == CommandResult {
      exit_code: 3,
      stderr: """
        runtimes: trying 1 report again in 1 s (retry 1 of 1)
        runtimes: bob@tv.example: not sent: connection refused

        """,
    }
  })
}

test "a relay that comes back gets the reports after the wait, from the files as they were"
    with scenarios {
  with_example_day(() => {
    since = checkpoint()
    set_peer("smtp", :down)
    process = start_command("{send_arguments()} --retries 3")
    wait(1s)
    set_peer("smtp", :ok)
    write_file("log", "")
    wait(28s)
    expect since.outgoing_calls("MAIL").is_empty()
    expect process.wait_for_exit(2s) == 0
    expect process.stderr() == "runtimes: trying 3 reports again in 30 s (retry 1 of 3)\n"
    expect process.stdout() == """
      ann@tv.example: sent, 1 of 2 programs flagged
      bob@tv.example: sent, 1 of 1 program flagged
      cy@tv.example: sent, 0 of 1 program flagged

      """
    expect since.outgoing_calls("MAIL").size == 3
  })
}

test "a bad --retries or --wait is named, and stops all of the mail" with scenarios {
  (option, too_large) = each(("--retries", "6"), ("--wait", "601"))
  value = each(too_large, "-1", "1.5", "1.0", "1s", "x", "", "99999999999999999999")
  with_example_day(() => {
    since = checkpoint()
    outcome = send("{option} {value}")
    expect outcome.exit_code == 2 and outcome.stdout == "" and outcome.stderr.contains(option)
    expect since.outgoing_calls("MAIL").is_empty()
  })
}

test "check has neither --retries nor --wait" with scenarios {
  option = each("--retries", "--wait")
  with_example_day(() => {
    outcome = run_command("check log slots {option} 1")
    expect outcome.exit_code == 2 and outcome.stdout == "" and outcome.stderr.contains(option)
  })
}
