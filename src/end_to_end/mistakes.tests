// Files that have mistakes, or can't be read.
import server/scenarios { CommandResult, checkpoint, run_command, write_file }
import ../main {
  one_hour_slot, send, send_to_closed_port, slot_warning, with_example_day, with_files, with_log,
}
import ../samples

test "mistakes are listed by file and line" with scenarios {
  log = samples.log_csv.replace("18:29:30;00", "18:29:00;01").replace("cy@", "cy\u{1b}")
  with_log(log, () => {
    expect run_command("check log slots") == CommandResult {
      exit_code: 1,
      stderr: """
        runtimes: log:2: out "18:29:00;01" names a frame that drop-frame timecode skips
        runtimes: log:4: producer "cy\\x1btv.example" isn't a mail address

        """,
    }

    write_file("slots", samples.schedule_csv.replace("0:28:00", ""))
    expect run_command("check log slots")
      == CommandResult { exit_code: 1, stderr: "runtimes: slots:3: length is empty\n" }
  })
}

test "each of the log's bad rows is listed with its first mistake, and nobody is mailed"
    with scenarios {
  log = """
    program,producer,slot,in,out
    A,ann@tv.example,h,10:01:00;00,11:01:00;01
    B,ann@tv.example,h,10:10:00;00,11:10:00:00
    C,ann@tv.example,h,10:00:00;00,24:00:00;00
    D,ann,H,10:00:00;00,11:00:00;00
    E,ann@tv.example,H,10:00:00;00,11:00:00;00
     ,ann@tv.example,h,10:00:00;00,11:00:00;00

    """
  with_files(log, one_hour_slot, () => {
    expect send_to_closed_port() == CommandResult {
      exit_code: 1,
      stderr: """
        runtimes: log:2: in "10:01:00;00" names a frame that drop-frame timecode skips
        runtimes: log:3: out "11:10:00:00" isn't a drop-frame label, which is written HH:MM:SS;FF
        runtimes: log:4: out "24:00:00;00" is out of range: hours go up to 23, minutes and seconds to 59, and frames to 29
        runtimes: log:5: producer "ann" isn't a mail address
        runtimes: log:6: slot "H" isn't in the schedule
        runtimes: log:7: program is empty

        """,
    }
  })
}

test "each of the schedule's bad rows is listed, down to a line of broken CSV" with scenarios {
  log = """
    program,producer,slot,in,out
    A,ann@tv.example,h,10:00:00;00,11:00:00;00

    """
  slots = """
    slot,length,tolerance
    h,1:00:00,1
    h,0:30:00,1
    x,00:30:00;00,1
    y,0:30:00,-2
    z,0:30:00

    """
  with_files(log, slots, () => {
    expect run_command("check log slots") == CommandResult {
      exit_code: 1,
      stderr: """
        runtimes: slots:3: slot "h" is already in the schedule
        runtimes: slots:4: length "00:30:00;00" isn't a clock time of up to a day, such as 0:29:30 or 0:29:30.500
        runtimes: slots:5: tolerance "-2" isn't a number of seconds of up to a day, such as 2 or 0.500
        runtimes: slots:6: a row has a different number of cells than the header

        """,
    }
  })
}

test "a log with no programs is a mistake" with scenarios {
  with_log("program,producer,slot,in,out\n", () => {
    expect run_command("check log slots")
      == CommandResult { exit_code: 1, stderr: "runtimes: log: there are no programs\n" }
  })
}

test "a file that can't be read exits with 2" with scenarios {
  with_example_day(() => {
    expect run_command("check log x")
      == CommandResult { exit_code: 2, stderr: "runtimes: \"x\": no such file or folder\n" }
  })
}

// Changes one byte of either file, or cuts it off there.
test "a damaged file gives reports or mistakes, and never both" (
  is_log: Bool,
  position: u16,
  new_byte: u8?,
) with scenarios {
  var bytes = copy (if is_log { samples.log_csv } else { samples.schedule_csv }).bytes
  index = Int(position) % bytes.size
  if new_byte is some(byte) { bytes[index] = byte } else { bytes.truncate(index) }
  log: [u8] = if is_log { bytes } else { samples.log_csv.bytes }
  slots: [u8] = if is_log { samples.schedule_csv.bytes } else { bytes }
  with_files(log, slots, () => {
    outcome = run_command("check log slots")
    if outcome.exit_code == 0 {
      var warnings = ""
      for (line, slot) in [(2, "18:00"), (3, "18:30"), (4, "19:00"), (5, "23:30")] {
        if not log.contains(",{slot},") { warnings.add(slot_warning(line, slot)) }
      }

      expect outcome.stdout.starts_with("To ") and outcome.stderr == warnings
    } else {
      expect outcome.exit_code == if bytes.utf8() is none { 2 } else { 1 }
      expect outcome.stdout == ""
        and outcome.stderr != ""
        and not outcome.stderr.contains("warning")
    }
  })
}

test "one skipped label stops all of the mail" with scenarios {
  with_log(samples.log_csv.replace("00:14:31;10", "00:14:00;00"), () => {
    since = checkpoint()
    expect send(each("", "--retries 3")) == CommandResult {
      exit_code: 1,
      stderr: "runtimes: log:5: out \"00:14:00;00\" names a frame that drop-frame timecode skips\n",
    }

    expect since.outgoing_calls("MAIL").is_empty()
  })
}

test "swapped points are a mistake, and stop all of the mail" with scenarios {
  (line, in_point, out_point) =
    each((2, "18:00:00;00", "18:29:30;00"), (5, "23:30:00;00", "00:14:31;10"))
  log = samples.log_csv.replace("{in_point},{out_point}", "{out_point},{in_point}")
  with_log(log, () => {
    since = checkpoint()
    refusal = CommandResult {
      exit_code: 1,
      stderr: "runtimes: log:{line}: this runs more than 12 hours over its slot, so in and out may be swapped\n",
    }

    expect run_command("check log slots") == refusal
    expect send() == refusal
    expect send("--only bob@tv.example") == refusal
    expect since.outgoing_calls("MAIL").is_empty()
  })
}

test "a program may run exactly 12 hours over its slot, whatever the tolerance" with scenarios {
  log = """
    program,producer,slot,in,out
    Election Night,cy@tv.example,election,18:00:00;00,08:00:00;00
    Open Feed,cy@tv.example,feed,00:00:00;00,12:30:00;00
    """
  slots = "slot,length,tolerance\nelection,14:00:00,1\nfeed,0:29:59.955,2"
  with_files(log, slots, () => {
    outcome = run_command("check log slots")
    expect outcome.exit_code == 0 and outcome.stderr == ""
    expect outcome.stdout.lines()[4..6] == [
      "Election Night  ok      election  18:00:00;00  08:00:00;00  14:00:00;00  1510488  13:59:59.950  14:00:00.000      -0.050      1.000",
      "Open Feed       OVER    feed      00:00:00;00  12:30:00;00  12:30:00;00  1348650  12:29:59.955   0:29:59.955  +43200.000      2.000",
    ]

    write_file("slots", "slot,length,tolerance\nelection,14:00:00,1\nfeed,0:29:59.954,86400")
    expect run_command("check log slots") == CommandResult {
      exit_code: 1,
      stderr: "runtimes: log:3: this runs more than 12 hours over its slot, so in and out may be swapped\n",
    }
  })
}
