// Programs that air in parts.
import server/scenarios { CommandResult, checkpoint, run_command }
import ../main { one_hour_slot, send, with_files, with_log }
import ../samples

test "a program in parts is printed, counted and mailed as one" with scenarios {
  printed = """
    To Ann@tv.example: 1 of 2 programs flagged.

                                  Label        Label        Label                True elapsed         Slot  Difference  Tolerance
    Program        Result  Slot   in           out          duration     Frames          time       length   (seconds)  (seconds)
    Quiz Night     ok      20:00  20:00:00;00  20:27:30;00  00:21:59;28   39560   0:21:59.985  0:22:00.000      -0.015      2.000
    - part 1 of 3                 20:00:00;00  20:07:30;00  00:07:30;00   13486   0:07:29.983
    - part 2 of 3                 20:10:00;00  20:17:00;02  00:07:00;02   12588   0:07:00.020
    - part 3 of 3                 20:20:00;00  20:27:30;00  00:07:30;00   13486   0:07:29.983
    Trailer        UNDER   20:18  20:18:00;02  20:18:20;02  00:00:20;00     600   0:00:20.020  0:00:30.000      -9.980      1.000

    Labels are drop-frame timecode, which skips some frame numbers and isn't clock time.
    True elapsed time is the frame count times 1001/30000 seconds.
    Times are rounded to the millisecond here, but OVER and UNDER go by the exact time.
    A program in parts is the exact sum of its parts, without the breaks.

    To bob@tv.example: 0 of 1 program flagged.

                              Label        Label        Label                True elapsed         Slot  Difference  Tolerance
    Program    Result  Slot   in           out          duration     Frames          time       length   (seconds)  (seconds)
    Headlines  ok      20:08  20:08:00;02  20:09:00;02  00:00:59;28    1798   0:00:59.993  0:01:00.000      -0.007      0.500

    Labels are drop-frame timecode, which skips some frame numbers and isn't clock time.
    True elapsed time is the frame count times 1001/30000 seconds.
    Times are rounded to the millisecond here, but OVER and UNDER go by the exact time.


    """
  with_files(samples.log_in_parts_csv, samples.schedule_in_parts_csv, () => {
    expect run_command("check log slots") == CommandResult { stdout: printed }

    since = checkpoint()
    expect send() == CommandResult {
      stdout: """
        Ann@tv.example: sent, 1 of 2 programs flagged
        bob@tv.example: sent, 0 of 1 program flagged

        """,
    }

    mail = since.outgoing_calls("MAIL")[0]
    expect mail.header("subject") == "Run-time report: 1 of 2 programs flagged"
    expect mail.body.replace("\r\n", "\n").contains(printed.lines()[2..14].join("\n"))
  })
}

test "a part may be empty, a break may be 12 hours, and a row with no part stays by itself"
    with scenarios {
  log = """
    program,producer,slot,part,in,out
    Feed,cy@tv.example,day,3 of 3,14:00:00;01,15:00:00;01
    Feed,cy@tv.example,day,,16:00:00;00,18:00:00;00
    Feed,cy@tv.example,day,1 of 3,01:00:00;00,02:00:00;00
    Feed,cy@tv.example,day,2 of 3,02:00:00;00,02:00:00;00

    """
  slots = "slot,length,tolerance\nday,2:00:00,0.007\n"
  with_files(log, slots, () => {
    expect run_command("check log slots") == CommandResult {
      stdout: """
        To cy@tv.example: 2 of 2 programs flagged.

                                     Label        Label        Label                True elapsed         Slot  Difference  Tolerance
        Program        Result  Slot  in           out          duration     Frames          time       length   (seconds)  (seconds)
        Feed           UNDER   day   01:00:00;00  15:00:00;01  02:00:00;00  215784   1:59:59.993  2:00:00.000      -0.007      0.007
        - part 1 of 3                01:00:00;00  02:00:00;00  01:00:00;00  107892   0:59:59.996
        - part 2 of 3                02:00:00;00  02:00:00;00  00:00:00;00       0   0:00:00.000
        - part 3 of 3                14:00:00;01  15:00:00;01  01:00:00;00  107892   0:59:59.996
        Feed           UNDER   day   16:00:00;00  18:00:00;00  02:00:00;00  215784   1:59:59.993  2:00:00.000      -0.007      0.007

        {samples.about_labels}
        A program in parts is the exact sum of its parts, without the breaks.


        """,
    }
  })
}

test "a mistake between parts stops all of the mail" with scenarios {
  (good, bad, mistake) = each(
    (
      "Night,ann@tv.example,18:00,3 of 3",
      "Show,ann@tv.example,18:00,",
      "2: part 3 of 3 is missing",
    ),
    ("3 of 3", "2 of 3", "4: this part repeats line 3"),
    ("20:10:00;00", "20:07:29;29", "3: this part overlaps another, or is out of order"),
    ("2 of 3", "2 of 4", "3: this part has a different total than line 2"),
    (
      "ann@tv.example,18:00,3",
      "bob@tv.example,18:00,3",
      "4: this part has a different producer than line 2",
    ),
    ("2 of 3", "2/3", `3: part "2/3" isn't a part, such as 2 of 3`),
  )
  log = """
    program,producer,slot,part,in,out
    Quiz Night,ann@tv.example,18:00,1 of 3,20:00:00;00,20:07:30;00
    Quiz Night,ann@tv.example,18:00,2 of 3,20:10:00;00,20:17:00;02
    Quiz Night,ann@tv.example,18:00,3 of 3,20:20:00;00,20:27:30;00
    The Long Read,cy@tv.example,19:00,,19:00:00;00,20:00:00;00
    """
  with_log(log.replace(good, bad), () => {
    since = checkpoint()
    refusal = CommandResult { exit_code: 1, stderr: "runtimes: log:{mistake}\n" }
    expect run_command("check log slots") == refusal
    expect send() == refusal
    expect send("--only cy@tv.example") == refusal
    expect since.outgoing_calls("MAIL").is_empty()
  })
}

test "parts under a misspelled heading stop all of the mail" with scenarios {
  log = """
    program,producer,slot,in,out,{each("parts", "Part No", "part\u{200b}", "Part\u{200b}")}
    Quiz,ann@tv.example,h,10:00:00;00,10:30:00;00,1 of 2
    Quiz,ann@tv.example,h,10:35:00;02,11:05:00;02,2 of 2
    """
  with_files(log, one_hour_slot, () => {
    since = checkpoint()
    refusal = CommandResult {
      exit_code: 1,
      stderr: """
        runtimes: log:2: "1 of 2" looks like a part, but no column is headed "part"
        runtimes: log:3: "2 of 2" looks like a part, but no column is headed "part"

        """,
    }

    expect run_command("check log slots") == refusal
    expect send() == refusal
    expect since.outgoing_calls("MAIL").is_empty()
  })
}
