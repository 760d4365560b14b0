// The warning about a slot that no row of the log names.
import server/scenarios { CommandResult, checkpoint, run_command, set_peer, write_file }
import ../main { quote_warning, send, slot_warning, with_files, with_log }
import ../samples

// The example's log without its last two rows, which are for the slots 19:00 and 23:30.
fn cut_log() -> Text { samples.log_csv.lines()[..3].join("\n") }

const cut_log_warnings = """
  runtimes: slots:4: warning: no program is logged for slot "19:00"
  runtimes: slots:5: warning: no program is logged for slot "23:30"

  """

test "a log that has lost its last rows is warned of, and still reported" with scenarios {
  with_log(cut_log(), () => {
    checked = run_command("check log slots")
    expect checked.exit_code == 0 and checked.stderr == cut_log_warnings

    since = checkpoint()
    expect send() == CommandResult {
      stdout: """
        ann@tv.example: sent, 0 of 1 program flagged
        bob@tv.example: sent, 1 of 1 program flagged

        """,
      stderr: cut_log_warnings,
    }

    expect since.outgoing_calls("MAIL").size == 2

    write_file("slots", samples.schedule_csv.lines()[..3].join("\n"))
    expect run_command("check log slots") == CommandResult { stdout: checked.stdout }
  })
}

test "warnings come before the mail, and go by the whole log whatever --only says" with scenarios {
  with_log(cut_log(), () => {
    set_peer("smtp", :down)
    expect send("--only bob@tv.example") == CommandResult {
      exit_code: 3,
      stderr: cut_log_warnings + "runtimes: bob@tv.example: not sent: connection refused\n",
    }
  })
}

// With so few names, a log often names a slot twice, or misses one. They differ only a little.
const slot_names: List<Text> = ["news", "News", "news 2", "18:30", "a, b"]
type SlotNumber = Int where 0 <= it < 5
data Booking { slot: SlotNumber, has_blank_row_above: Bool, has_wrapped_note: Bool }

test "every slot is either named by the log or warned of at its line, and never both" (
  bookings: List<Booking>,
  first_logged: SlotNumber,
  others_logged: List<SlotNumber>,
) with scenarios {
  logged = others_logged + [first_logged]
  var log = "program,producer,slot,in,out\n"
  for index, slot in logged {
    producer = if index == 0 { "ann" } else { "bob" }
    log.add("Show,{producer}@tv.example,\"{slot_names[slot]}\",10:00:00;00,11:00:00;00\n")
  }

  needed = logged.map(slot => Booking { slot, has_blank_row_above: false, has_wrapped_note: false })
  var slots = "slot,length,tolerance,note\n"
  var listed = Set<Int>()
  var warnings = ""
  var quote_warnings = ""
  for booking in bookings + needed {
    if listed.has(booking.slot) { continue }
    listed.add(booking.slot)
    if booking.has_blank_row_above { slots.add(",,,\n") }
    name = slot_names[booking.slot]
    line = slots.count("\n") + 1
    if not logged.has(booking.slot) { warnings.add(slot_warning(line, name)) }
    if booking.has_wrapped_note { quote_warnings.add(quote_warning("slots", line, line + 1)) }

    slots.add("\"{name}\",1:00:00,1,{if booking.has_wrapped_note { "\"a\nb\"" } else { "" }}\n")
  }

  with_files(log, slots, () => {
    for outcome in [run_command("check log slots"), send(), send("--only ann@tv.example")] {
      expect outcome.exit_code == 0 and outcome.stderr == quote_warnings + warnings
    }
  })
}

test "a run that exits with 1 or 2 gives no warnings" with scenarios {
  (log, more, exit_code, message) = each(
    (cut_log().replace("bob@tv.example", ""), "", 1, "log:3: producer is empty"),
    (copy samples.log_csv.lines()[0], "", 1, "log: there are no programs"),
    (cut_log(), "--only cy@tv.example", 2, "--only cy@tv.example isn't a producer in the log"),
    (cut_log(), "--user desk", 2, "--user needs SMTP_PASSWORD to be set"),
  )
  with_log(log, () => {
    outcome = send(more)
    expect outcome.exit_code == exit_code and outcome.stderr == "runtimes: {message}\n"
  })
}
