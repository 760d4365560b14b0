# Program Run-Time Mailer

`runtimes` is a command for a broadcaster's presentation desk. Each evening, it tells the producers
whether their programs ran over or under their slots.

The desk logs where each program starts and ends as drop-frame timecode labels, such as
`18:29:30;00`. Those labels skip some frame numbers, so they aren't true clock time. `runtimes`
counts the frames between them, works out each program's real length, and checks that against its
slot. It then mails each producer a report, with the labels and the true elapsed time in separate
columns.

## Running it

The program reads two CSV files. The day's log has a row for each program, as in example/log.csv:

    program,producer,slot,in,out
    Evening News,ann@tv.example,18:00,18:00:00;00,18:29:30;00
    Garden Hour,bob@tv.example,18:30,18:30:00;00,18:58:12;15
    The Long Read,cy@tv.example,19:00,19:00:00;00,20:00:00;00
    Late Review,ann@tv.example,23:30,23:30:00;00,00:14:31;10

The schedule gives each slot's length, and the number of seconds by which a program may miss it, as
in example/schedule.csv:

    slot,length,tolerance
    18:00,0:29:30,2
    18:30,0:28:00,5
    19:00,1:00:00,0.5
    23:30,0:45:00,10

From the top of this project, build the program and have it check those files. `check` prints the
reports, and mails nothing.

    stet build
    tmp/main check example/log.csv example/schedule.csv

It prints a report for each of the three producers. This is the first:

    To ann@tv.example: 1 of 2 programs flagged.

                                 Label        Label        Label                True elapsed         Slot  Difference  Tolerance
    Program       Result  Slot   in           out          duration     Frames          time       length   (seconds)  (seconds)
    Evening News  ok      18:00  18:00:00;00  18:29:30;00  00:29:30;00   53046   0:29:29.968  0:29:30.000      -0.032      2.000
    Late Review   UNDER   23:30  23:30:00;00  00:14:31;10  00:44:31;10   80060   0:44:31.335  0:45:00.000     -28.665     10.000

    Labels are drop-frame timecode, which skips some frame numbers and isn't clock time.
    True elapsed time is the frame count times 1001/30000 seconds.
    Times are rounded to the millisecond here, but OVER and UNDER go by the exact time.

`send` mails the same reports. It needs the address that they come from, and a mail relay. This
command is for an unencrypted relay on port 2525 of your own machine:

    tmp/main send example/log.csv example/schedule.csv --from desk@tv.example \
      --relay localhost:2525 --security plain

It prints a line for each producer, even if you stop it with Ctrl-C. If no relay is listening there,
each line says "not sent". If the relay accepts the reports, they are:

    ann@tv.example: sent, 1 of 2 programs flagged
    bob@tv.example: sent, 1 of 1 program flagged
    cy@tv.example: sent, 0 of 1 program flagged

`send` has these options too:

- `--security` is `starttls` (the default), `tls` (usual on port 465) or `plain`.
- `--user NAME` signs in, with the password in the variable `SMTP_PASSWORD`.
- `--only ADDRESS`, which can be repeated, mails just those producers, in any letter case. The
  program doesn't remember earlier runs, so use this to send again to those who were missed.
- `--retries N`, from 0 (the default) to 5, tries again up to N times after a fault that may pass.
- `--wait SECONDS`, from 0 to 600, is the time before each retry. The default is 30.

A "sent" line goes to standard output, and the others go to standard error. So does a "sent" line
that can't be written, as on a full disk. A full disk doesn't stop the mail, but the exit code is
then 101 in place of 0.

| Exit code | Meaning |
|-|-|
| 0 | Every report was printed, or accepted by the relay, whether or not a program was flagged. |
| 1 | The log or the schedule has mistakes, which are listed by line. Nothing was mailed. |
| 2 | An option is wrong, or a file can't be read. Nothing was mailed. |
| 3 | Some reports weren't sent, or the relay didn't confirm them. |
| 101 | Standard output couldn't be written, or the program hit a bug. Reports may have been mailed. |

If you move the program, keep the TLS helper that's built beside it in the same folder.

## The files

Both files are CSV in UTF-8, with a header row. These columns may be in any order, and any others
are ignored.

| File | Column | Holds |
|-|-|-|
| log | `program` | the title |
| | `producer` | one mail address. Those that differ only in letter case are one producer |
| | `slot` | the name of a slot in the schedule |
| | `in`, `out` | labels, as `HH:MM:SS;FF`. The out point is the first frame after the program, and may be past midnight |
| | `part` | `N of M`, such as `2 of 3`, or nothing. The column may be left out |
| schedule | `slot` | a name |
| | `length` | clock time and not a label, as `0:29:30` or `0:29:30.500` |
| | `tolerance` | seconds either way, as `2` or `0.5` |

A row whose exact real length is more than 12 hours longer than its slot is a mistake, whatever the
tolerance, since its in and out are probably swapped. Exactly 12 hours longer is accepted. A swap in
a program of about six hours or more isn't caught, and nor is one in a shorter program whose slot
brings their sum to about 12 hours. It's reported as a program that crosses midnight.

`check` and `send` warn, on standard error, of each slot that no row of the log names. The program
may really have been dropped, so that changes no report, no mail and no exit code.

    runtimes: schedule.csv:3: warning: no program is logged for slot "18:30"

A quoted cell may have line breaks, but two stray quotes, such as ditto marks, look the same and
hide the rows between them. So each row that runs over more than one line is warned of in the same
way, with its first and last lines. That includes a header, but no blank row.

    runtimes: log.csv:2: warning: a quote runs on to line 3, and may hide a row

Such a row is refused instead, even if it's good, when its cells hold as many commas as it takes to
separate a row: one fewer than the file has columns. In a log of six columns, that's five commas in
all of its cells together. Take out the line breaks, or some of the commas.

## Programs in parts

A show with breaks is logged with a row for each part. Rows that have a part, and exactly the same
title and slot, are one program, wherever they are in the log. A row with no part is a program by
itself. The length that's checked is the exact sum of the parts, without the breaks. In
example/log_in_parts.csv, Quiz Night has three parts:

    program,producer,slot,part,in,out
    Quiz Night,Ann@tv.example,20:00,2 of 3,20:10:00;00,20:17:00;02
    Headlines,bob@tv.example,20:08,,20:08:00;02,20:09:00;02
    Trailer,ann@tv.example,20:18,1 of 1,20:18:00;02,20:18:20;02
    Quiz Night,ann@tv.example,20:00,3 of 3,20:20:00;00,20:27:30;00
    Quiz Night,ann@tv.example,20:00,1 of 3,20:00:00;00,20:07:30;00

This command checks that log:

    tmp/main check example/log_in_parts.csv example/schedule_in_parts.csv

The first report begins:

    To Ann@tv.example: 1 of 2 programs flagged.

                                  Label        Label        Label                True elapsed         Slot  Difference  Tolerance
    Program        Result  Slot   in           out          duration     Frames          time       length   (seconds)  (seconds)
    Quiz Night     ok      20:00  20:00:00;00  20:27:30;00  00:21:59;28   39560   0:21:59.985  0:22:00.000      -0.015      2.000
    - part 1 of 3                 20:00:00;00  20:07:30;00  00:07:30;00   13486   0:07:29.983
    - part 2 of 3                 20:10:00;00  20:17:00;02  00:07:00;02   12588   0:07:00.020
    - part 3 of 3                 20:20:00;00  20:27:30;00  00:07:30;00   13486   0:07:29.983
    Trailer        UNDER   20:18  20:18:00;02  20:18:20;02  00:00:20;00     600   0:00:20.020  0:00:30.000      -9.980      1.000

Parts have to follow these rules. A log that breaks one has a mistake, and nobody is mailed.

- A part is written exactly as `N of M`, with no leading zeros, and 1 ≤ N ≤ M ≤ 99.
- A program's parts have one producer and one M, and each N from 1 to M is there once.
- Parts air in the order of N. A break runs forward from one part's out to the next one's in, and
  lasts from nothing to 12 hours of exact real time. So a part that starts even a frame before the
  previous one has ended is refused.
- The last part ends less than a full day of labels after part 1 starts.

A part or a break may cross midnight, and another program may air in a break. The limit of 12 hours
over the slot judges each row alone, and never the sum.

In a log with no `part` column, a row is a mistake if it has a valid `N of M` under a heading that
begins with `part`, in any case, such as `parts` or `Part No`:

    runtimes: log.csv:2: "1 of 2" looks like a part, but no column is headed "part"

That's the only misspelling that's caught. Under any other heading, such as `episode` or `prat`, the
cell is ignored, and each row is checked against the whole slot as a program by itself.

## Trying again

With `--retries`, sending goes in rounds. A report deserves another try if the relay answered with a
4xx code, or the connection couldn't be made, broke or timed out. So do the reports that such a
fault left untried. After a round, `send` says this on standard error, waits, and tries just those:

    runtimes: trying 2 reports again in 30 s (retry 1 of 3)

Other failures, such as a 5xx answer or a bad certificate, are final. So is a report that "may or
may not have been sent", because the connection broke or timed out once the relay had all of it.
Trying that again could mail its producer twice. One that's cut off before its end is written is
"not sent". The relay's refusal decides whether it's tried again, if that can still be read.
Otherwise it counts as a broken connection.

A producer's one line comes as soon as their outcome is final, so the lines may be out of the log's
order. It gives their last round's reason. The exit code is 0 if every report was accepted in some
round. Ctrl-C during a wait stops the run at once, and names the waiting reports as not sent.

## Known limits

- A slot that's far too long is believed. If a spreadsheet saves 22 minutes as `22:00:00`, a program
  that fits is reported as UNDER, with no warning.
- A file that's cut off in its last cell can be accepted. A tolerance of `10` may be read as `1`, or
  a report may go to half of an address.
- A row with no part that's pasted twice counts twice.
- A heading with a zero-width space before `part` is ignored, though it looks right. Each part is
  then checked against the whole slot.
- If you pipe the output to `tee`, Ctrl-C stops `tee` too, which loses the last lines about who was
  mailed. Use `tee -i` to keep them.
- A relay that stalls at the MAIL command costs a minute for each producer.

NOTES.md has the rules that must always hold, and the smaller ones that this page leaves out.

## What's proved

`stet prove` shows that these hold for every input.

- A label is accepted exactly when it's well formed, is in range and doesn't name a skipped frame.
  Each label counts one frame more than the one before it, and a frame count converts to a label and
  back to the same count.
- In a log that's accepted, each row that isn't blank counts once, toward one program, and gets the
  slot that it names.
- A row is refused for its length exactly when it's more than 12 hours over its slot. A log whose
  rows are good is refused if a program's parts don't fit together by the rules above.
- A program's length is the sum of its rows' frames, times 1001/30000 seconds. It's flagged exactly
  when that's outside its slot's tolerance. The cells for its result, its in and out points and its
  true elapsed time are right, the last to the nearest millisecond.
- Before any report is printed or mailed, each slot is either named by the log or picked for a
  warning, and never both.
- Nothing is mailed unless both files were accepted, and `check` never uses the network.
- Each message is written from its recipient's report, which has all of their programs and nobody
  else's. Nobody whom `--only` leaves out is mailed.
- Every producer who's meant to be mailed is picked for exactly one line. They're all tried, unless
  the relay is found unusable or the run is interrupted.
- Nobody is mailed twice: a report is only tried again if the relay refused it or was never given
  its end. With `--retries N`, it's tried at most N + 1 times.
- `send` only names a producer on standard output once the relay has accepted their report, and only
  exits with 0 if it accepted them all.
- The password is only given after a TLS handshake has succeeded. So is a message, unless you chose
  `plain`.

The proofs about mail stop at the SMTP client: they cover what it's given, and what's made of its
answers.

Two rules are checked as the program runs instead. A part has to be written exactly as `N of M`, and
the program can only read the files, and connect to the relay, that its command line names.

## What's only tested

`stet test --scripts` tries the rest. It uses a scripted relay that misbehaves at every step and a
real one with TLS, and it compares the reports on over 60,000 random programs with independent
models.

- Tests cover reading the command line, headings, addresses, slot lengths and tolerances, and that a
  good file is accepted. They also cover catching stray quotes and misspelled `part` headings.
- They cover the words and the order of mistakes, warnings and the lines about mail, and that those
  are printed, even on a full disk.
- They cover the report's other cells, its count of flagged programs, and laying it out as text,
  HTML and a message.
- They cover which faults are tried again, that a 5xx answer is final, and that refusing one
  producer doesn't stop the rest.
- They cover the connection itself, the time limits and waits, refusing a bad certificate, stopping
  at a signal, and the exit codes other than 0.

It isn't proved that the program never panics.
