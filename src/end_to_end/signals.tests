// Runs that are watched or stopped while they're sending.
import unix
import server/scenarios { checkpoint, set_peer, start_command, wait }
import ../main { send_arguments, with_example_day }
import ../samples

test "a run that's still going has already said who was mailed" with scenarios {
  with_example_day(() => {
    set_peer("smtp", :slow(30s))
    process = start_command(send_arguments())
    wait(45s)
    expect process.stdout() == "ann@tv.example: sent, 1 of 2 programs flagged\n"
    expect process.wait_for_exit(2m) == 0
  })
}

test "Ctrl-C while the relay has a report says that it may have been sent" with scenarios {
  with_example_day(() => {
    set_peer("smtp", :slow(30s))
    process = start_command(send_arguments())
    wait(45s)
    process.signal(:int)
    expect process.wait_for_exit(1s) == 130
    expect process.stdout() == "ann@tv.example: sent, 1 of 2 programs flagged\n"
    expect process.stderr() == """
      runtimes: bob@tv.example: may or may not have been sent: the run was interrupted
      runtimes: cy@tv.example: not sent: the run was interrupted

      """
  })
}

test "whenever a run is told to stop, each producer gets one line, and it's true" with scenarios {
  signal = each(unix.SignalKind.int, unix.SignalKind.term, unix.SignalKind.hup)

  // The relay takes a second to confirm each report, and the rest of a session a few milliseconds.
  moment = each(0s, 1s, 2s) + Duration.from_ms(each(1..20))
  with_example_day(() => {
    since = checkpoint()
    set_peer("smtp", :slow(1s), optional: true)
    process = start_command(send_arguments())
    wait(moment)
    process.signal(signal)
    expect process.wait_for_exit(1s) == 128 + signal.number
    wait(2s)

    told = process.stdout() + process.stderr().replace("runtimes: ", "")
    if told.is_empty() {
      // It was still reading the files.
      expect moment < 1s and since.outgoing_calls("MAIL").is_empty()
      return
    }

    expect told.lines().size == 3
    for own in samples.reports() {
      copies = since.outgoing_calls("MAIL {own.producer}").size
      [line] = told.lines().filter(line => line.starts_with("{own.producer}: "))
        else panic("there isn't just one")
      if line.contains(": not sent: ") {
        expect copies == 0
      } else if line.contains(": sent, ") {
        expect copies == 1
      } else {
        expect line.contains(": may or may not have been sent: ") and copies <= 1
      }
    }
  })
}

test "a signal during a wait stops the run at once, and names the waiting reports" with scenarios {
  signal = each(unix.SignalKind.int, unix.SignalKind.term, unix.SignalKind.hup)
  with_example_day(() => {
    since = checkpoint()
    set_peer("smtp", :down)
    process = start_command("{send_arguments()} --retries 3 --wait 600")
    wait(10s)
    set_peer("smtp", :ok)
    process.signal(signal)
    expect process.wait_for_exit(1s) == 128 + signal.number
    expect process.stdout() == "" and since.outgoing_calls("MAIL").is_empty()
    expect process.stderr() == """
      runtimes: trying 3 reports again in 600 s (retry 1 of 3)
      runtimes: ann@tv.example: not sent: connection refused
      runtimes: bob@tv.example: not sent: the relay wasn't tried again
      runtimes: cy@tv.example: not sent: the relay wasn't tried again

      """
  })
}
