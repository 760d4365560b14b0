// Rows that run over several lines, and stray quotes that may hide a row.
import server/scenarios { CommandResult, checkpoint, run_command, set_peer, write_file }
import ../main { one_hour_slot, quote_warning, send, slot_warning, with_files, with_log }
import ../samples

test "ditto marks that would hide a program stop all of the mail" with scenarios {
  log = """
    program,producer,slot,in,out,note
    Evening News,ann@tv.example,18:00,18:00:00;00,18:29:30;00,live
    Late Review,ann@tv.example,23:30,23:30:00;00,00:14:31;10,"
    Garden Hour,bob@tv.example,18:30,18:30:00;00,18:58:12;15,"
    """
  with_log(log, () => {
    since = checkpoint()
    expect send() == CommandResult {
      exit_code: 1,
      stderr: "runtimes: log:3: a quote runs on to a later line, and seems to hide a row\n",
    }

    expect since.outgoing_calls("MAIL").is_empty()
  })
}

test "ditto marks that begin in the header are a mistake too" with scenarios {
  log = """
    program,producer,slot,in,out,"
    A,ann@tv.example,h,10:00:00;00,11:00:00;00,"
    B,bob@tv.example,h,11:00:00;00,12:00:00;00,x

    """
  with_files(log, one_hour_slot, () => {
    expect run_command("check log slots") == CommandResult {
      exit_code: 1,
      stderr: "runtimes: log:1: a quote runs on to a later line, and seems to hide a row\n",
    }
  })
}

test "ditto marks that hide a row that's short of a cell are warned of" with scenarios {
  log = """
    program,producer,slot,in,out,source,note
    News,ann@tv.example,h,10:00:00;00,11:00:00;00,x,"
    Film,bob@tv.example,h,11:00:00;00,12:00:05;00,"
    """
  with_files(log, one_hour_slot, () => {
    checked = run_command("check log slots")
    expect checked.exit_code == 0 and checked.stderr == quote_warning("log", 2, 3)
    expect send() == CommandResult {
      stdout: "ann@tv.example: sent, 0 of 1 program flagged\n",
      stderr: quote_warning("log", 2, 3),
    }

    write_file("log", log.replace("05;00,", "05;00,x,"))
    expect run_command("check log slots") == CommandResult {
      exit_code: 1,
      stderr: "runtimes: log:2: a quote runs on to a later line, and seems to hide a row\n",
    }
  })
}

test "a wrapped title is reported on one line, and a wrapped blank row isn't warned of"
    with scenarios {
  log = """
    program,producer,slot,in,out
    "Late
    Review",ann@tv.example,late,23:30:00;00,00:14:31;10
    ,"
    ",,,
    News,ann@tv.example,six,18:00:00;00,18:29:30;00

    """
  slots = """
    slot,length,tolerance,note
    spare,0:05:00,1,
    six,0:29:30,2,"live
    from the studio"
    late,0:45:00,10,

    """
  with_files(log, slots, () => {
    expect run_command("check log slots") == CommandResult {
      stdout: """
        To ann@tv.example: 1 of 2 programs flagged.

                                   Label        Label        Label                True elapsed         Slot  Difference  Tolerance
        Program      Result  Slot  in           out          duration     Frames          time       length   (seconds)  (seconds)
        Late\u{fffd}Review  UNDER   late  23:30:00;00  00:14:31;10  00:44:31;10   80060   0:44:31.335  0:45:00.000     -28.665     10.000
        News         ok      six   18:00:00;00  18:29:30;00  00:29:30;00   53046   0:29:29.968  0:29:30.000      -0.032      2.000

        {samples.about_labels}


        """,
      stderr: """
        runtimes: slots:3: warning: a quote runs on to line 4, and may hide a row
        runtimes: log:2: warning: a quote runs on to line 3, and may hide a row
        runtimes: slots:2: warning: no program is logged for slot "spare"

        """,
    }
  })
}

test "quotes are warned of before the mail, but not in a run that exits with 1 or 2"
    with scenarios {
  log = "program,producer,slot,in,out,\"Desk\nnote\"\nNews,ann@tv.example,h,10:00:00;00,11:00:00;00,live\n"
  slots = "slot,length,tolerance,\"Desk\nnote\"\nh,1:00:00,1,\"News\nthen sport\nthen weather\"\n"
  warnings =
    quote_warning("slots", 1, 2) + quote_warning("slots", 3, 5) + quote_warning("log", 1, 2)
  with_files(log, slots, () => {
    set_peer("smtp", :down)
    expect send() == CommandResult {
      exit_code: 3,
      stderr: warnings + "runtimes: ann@tv.example: not sent: connection refused\n",
    }

    expect send("--only cy@tv.example") == CommandResult {
      exit_code: 2,
      stderr: "runtimes: --only cy@tv.example isn't a producer in the log\n",
    }

    write_file("log", log.replace("News", ""))
    expect send() == CommandResult { exit_code: 1, stderr: "runtimes: log:3: program is empty\n" }
  })
}

// What's typed in a row's two extra columns.
table Notes       | cells: Str           | has_ditto: Bool {
  plain           | "x,x"                | false
  quoted          | "\"a\",\"b\"\"\""    | false
  wrapped         | "x,\"a\nb\""         | false
  both_wrapped    | "\"a\n\nb\",\"c\n\"" | false
  ditto           | "x,\""               | true
  ditto_first     | "\",x"               | true
  ditto_and_short | "\""                 | true
}

// A file, and what a person would make of it. `visible` has the line of each row below the header
// that starts outside any quote. Each row's first cell is named after its line.
data TypedFile { text: Text = "", warnings: Text = "", visible: List<Int> = [] }

fn type_file(name: Str, header: Str, cells: Str, rows: [Notes], blank_row: Str) -> TypedFile {
  var file = TypedFile {}, first = 1
  for index, notes in rows {
    if file.text.count("\"") % 2 == 0 {
      file.text.add(blank_row)
      first = file.text.count("\n") + 1
      if index > 0 { file.visible.push(first) }
    }

    start = if index == 0 { copy header } else { "at{file.text.count("\n") + 1}.,{cells}" }
    file.text.add("{start},{notes.cells}\n")
    last = file.text.count("\n")
    if file.text.count("\"") % 2 == 0 and last > first {
      file.warnings.add(quote_warning(name, first, last))
    }
  }

  file
}

test "however quotes are typed, a row is only hidden with a mistake or a warning" with scenarios {
  (line_end, blank_row) = each(("\n", ""), ("\r\n", ",\" \n\"\n"))
  rows = [each(Notes.all), each(Notes.all), each(Notes.all), Notes.plain]
  slots = type_file("slots", "slot,length,tolerance", "1:00:00,1", rows, blank_row)
  logged_slot = slots.visible.first() else 0
  cells = "ann@tv.example,at{logged_slot}.,10:00:00;00,11:00:00;00"
  log = type_file("log", "program,producer,slot,in,out", cells, rows, blank_row)

  var warnings = slots.warnings + log.warnings
  for line in slots.visible {
    if line != logged_slot { warnings.add(slot_warning(line, "at{line}.")) }
  }

  with_files(log.text.replace("\n", line_end), slots.text.replace("\n", line_end), () => {
    checked = run_command("check log slots")
    if checked.exit_code == 0 {
      expect checked.stderr == warnings
      expect log.visible.all(line => checked.stdout.contains("\nat{line}. "))
    } else {
      expect rows.any(notes => notes.has_ditto)
      expect checked.exit_code == 1 and not checked.stderr.contains("warning")
    }
  })
}
