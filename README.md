# Program Run-Time Mailer

`runtimes` works out each program's real clock length from its drop-frame in and out points, checks
it against its slot, and mails each producer a report that keeps labels and true elapsed time in
separate columns.

## Running it

    stet build                                             # writes tmp/main
    tmp/main check example/log.csv example/schedule.csv    # prints the reports, and mails nothing

The first report begins:

    To ann@tv.example: 1 of 2 programs flagged.

                                 Label        Label        Label                True elapsed         Slot  Difference  Tolerance
    Program       Result  Slot   in           out          duration     Frames          time       length   (seconds)  (seconds)
    Evening News  ok      18:00  18:00:00;00  18:29:30;00  00:29:30;00   53046   0:29:29.968  0:29:30.000      -0.032      2.000
    Late Review   UNDER   23:30  23:30:00;00  00:14:31;10  00:44:31;10   80060   0:44:31.335  0:45:00.000     -28.665     10.000

To mail them, name your relay and the desk's address. This is for an unencrypted one on this machine:

    tmp/main send example/log.csv example/schedule.csv --from desk@tv.example \
      --relay localhost:2525 --security plain

- `--security` is `starttls` (the default), `tls` (usual on port 465) or `plain`.
- `--user NAME` signs in, with the password in the variable `SMTP_PASSWORD`.
- `--only ADDRESS`, which can be repeated, mails just those producers, in any letter case.
- `--retries N`, from 0 (the default) to 5, tries again up to N times after a passing fault.
- `--wait SECONDS`, from 0 to 600, is the time before each retry. The default is 30.

It prints a line for each producer, saying whether their report was sent, even if you stop it with
Ctrl-C. It doesn't remember earlier runs, so use `--only` to send again to those who were missed.
A "sent" line that can't be written, as on a full disk, goes to standard error instead, after
`runtimes: `. A full disk doesn't stop the mail, and the exit code is then 101 in place of 0.

If you move the program, keep the TLS helper that's built beside it in the same folder.

| Exit code | Meaning |
|-|-|
| 0 | Every report was printed, or accepted by the relay, whether or not a program was flagged. |
| 1 | The log or the schedule has mistakes, which are listed by line. Nothing was mailed. |
| 2 | An option is wrong, or a file can't be read. Nothing was mailed. |
| 3 | Some reports weren't sent, or the relay didn't confirm them. |
| 101 | Standard output couldn't be written, or the program hit a bug. Reports may have been mailed. |

## Trying again

With `--retries`, sending goes in rounds. A report deserves another try if the relay answered with a
4xx code, or the connection couldn't be made, broke or timed out. So do the reports that such a
fault left untried. After a round, `send` says this on standard error, waits, and tries just those:

    runtimes: trying 2 reports again in 30 s (retry 1 of 3)

Other failures, such as a 5xx answer or a bad certificate, are final. So is a report that "may or
may not have been sent", because the connection broke or timed out once the relay had all of it.
Trying that again could mail its producer twice. One that's cut off before its end is written is
"not sent". The relay's refusal decides whether it's tried again, if that can still be read.
Otherwise it counts as a broken connection.

A producer's one line comes as soon as their outcome is final, and gives their last round's reason.
The exit code is 0 if every report was accepted in some round. Ctrl-C during a wait stops the run at
once, and names the waiting reports as not sent.

## The files

Both are CSV in UTF-8, with a header row. Columns may be in any order, and others are ignored.

| File | Column | Holds |
|-|-|-|
| log | `program` | the title |
| | `producer` | one mail address. Those that differ only in letter case are one producer |
| | `slot` | the name of a slot in the schedule |
| | `in`, `out` | labels, as `HH:MM:SS;FF`. The out point is the first frame after the program, and may be past midnight |
| | `part` | `N of M`, such as `2 of 3`, or nothing. The column may be left out |
| schedule | `slot` | a name |
| | `length` | clock time, as `0:29:30` or `0:29:30.500` |
| | `tolerance` | seconds either way, as `2` or `0.5` |

A row whose exact real length is more than 12 hours longer than its slot is a mistake, whatever the
tolerance, since its in and out are probably swapped. Exactly 12 hours longer is accepted. A swap in
a program of about six hours or more isn't caught, and nor is one in a shorter program whose slot
brings their sum to about 12 hours. It's reported as a program that crosses midnight.

`check` and `send` warn, on standard error, of each slot that no row of the log names. The program
may really have been dropped, so that changes no report, no mail and no exit code.

    runtimes: schedule.csv:3: warning: no program is logged for slot "18:30"

A quoted cell may have line breaks, but two stray quotes, such as ditto marks, look the same and
hide the rows between them. So each row that runs over more than one line is warned of in the same
way, with its first and last lines. That includes a header, but no blank row.

    runtimes: log.csv:2: warning: a quote runs on to line 3, and may hide a row

Such a row is refused instead, even if it's good, when its cells hold as many commas as it takes to
separate a row: one fewer than the file has columns. In a log of six columns, that's five commas in
all of its cells together. Take out the line breaks, or some of the commas.

NOTES.md has the smaller rules.

## Programs in parts

A show with breaks is logged with a row for each part. Rows that have a part, and exactly the same
title and slot, are one program, wherever they are in the log. A row with no part is a program by
itself. The length that's checked is the exact sum of the parts, without the breaks.

    tmp/main check example/log_in_parts.csv example/schedule_in_parts.csv

The first report begins:

    To Ann@tv.example: 1 of 2 programs flagged.

                                  Label        Label        Label                True elapsed         Slot  Difference  Tolerance
    Program        Result  Slot   in           out          duration     Frames          time       length   (seconds)  (seconds)
    Quiz Night     ok      20:00  20:00:00;00  20:27:30;00  00:21:59;28   39560   0:21:59.985  0:22:00.000      -0.015      2.000
    - part 1 of 3                 20:00:00;00  20:07:30;00  00:07:30;00   13486   0:07:29.983
    - part 2 of 3                 20:10:00;00  20:17:00;02  00:07:00;02   12588   0:07:00.020
    - part 3 of 3                 20:20:00;00  20:27:30;00  00:07:30;00   13486   0:07:29.983
    Trailer        UNDER   20:18  20:18:00;02  20:18:20;02  00:00:20;00     600   0:00:20.020  0:00:30.000      -9.980      1.000

These are the limits. A log that breaks one has a mistake, and nobody is mailed.

- A part is written exactly as `N of M`, with no leading zeros, and 1 ≤ N ≤ M ≤ 99.
- A program's parts have one producer and one M, and each N from 1 to M is there once.
- Parts air in the order of N. A break runs forward from one part's out to the next one's in, and
  lasts from nothing to 12 hours of exact real time. So a part that starts even a frame before the
  previous one has ended is refused.
- The last part ends less than a full day of labels after part 1 starts.

A part or a break may cross midnight, and another program may air in a break. The limit of 12 hours
over the slot judges each row alone, and never the sum.

In a log with no `part` column, a row is a mistake if it has a valid `N of M` under a heading that
begins with `part`, in any case, such as `parts` or `Part No`:

    runtimes: log.csv:2: "1 of 2" looks like a part, but no column is headed "part"

That's the only misspelling that's caught. Under any other heading, such as `episode` or `prat`, the
cell is ignored, and each row is checked against the whole slot as a program by itself.

## What's proved, and what's only tested

Proved for every input, of the files:

- If a log is accepted, each row that isn't blank was read once, in the same order, with that row's
  title, producer, slot, points and part. Each row of an accepted schedule became one slot, and a
  row gets the slot that it names. So a file with a refused row is refused as a whole. That a
  good file is accepted, how a heading's case and spaces are ignored, and how mistakes are worded,
  are only tested. So is refusing or warning of quotes that join several lines into one row.
- A row whose cells are all good is refused exactly when it's more than 12 hours over its slot, and
  nobody is mailed from a log that has one. That catches every swap of in and out where the row
  and its slot are each at most 5:59:59.
- Every row counts once, toward one program, which is at its topmost row's place and has that row's
  title, producer and slot. Rows share a program exactly when they have a part, and the same title
  and slot.
- Once every row has been read, a log is refused exactly when a program has two producers, two
  totals, or a part that's repeated, missing or out of order by the limits above. Nobody is mailed
  from such a log, and no frame is in two parts of an accepted program. Which mistake is shown, and
  its words, line and order, are only tested.
- A cell is accepted as a label exactly when it's written as one, is in range and doesn't name a
  skipped frame, and it's read as the digits say. Reading addresses, slot lengths and tolerances is
  only tested, except that a time in the report's own format reads back the same.
- That a part is written exactly as `N of M` is checked each time one is read. That every such part
  is accepted is only tested, with all of them. So is catching one under a misspelled heading.
- Before any report is printed or mailed, each slot in the schedule is either named by the log or
  picked for a warning, and never both. A run that's stopped by its files or its options warns of
  none.

Of the lengths and the reports:

- A frame count converts to a label and back to the same count. 00:00:00;00 is frame 0, and each
  label counts one more than the one before it.
- A row's frame count leads from its in point to its out point, even across midnight. A program's is
  the sum of its rows', and is less than a day's.
- A program is flagged, and its result says OVER or UNDER, exactly when frames × 1001/30000 seconds
  is outside its slot's tolerance on that side.
- Its cell for true elapsed time reads back as that length, to the nearest millisecond, and those
  for its points read back as its first part's in and its last part's out. Each part's cells read
  back as its own time and points. The other cells, the headings, the count of flagged programs,
  which parts get a line and putting the cells into the text and HTML tables are only tested.

Of the mail:

- Nothing is mailed unless both files were accepted, and `check` never uses the network.
- Each message is written from its recipient's report, which has all of their programs, in the log's
  order, and nobody else's. It goes to the address in the first of them. Turning that report into a
  message is only tested.
- A run mails no producer twice, and none that `--only` leaves out, however their address is cased.
- Every producer is tried at least once, unless the relay was found unusable or the run was
  interrupted. That refusing one producer doesn't stop the rest is only tested, with every error
  code.
- A try only counts as not sent if the message was never ended, the connection was gone when its end
  was to be written, or the relay answered it with an error. That a report that's cut off counts as
  not sent is only tested. One that was all written, but never reached the relay, can still be
  called "may or may not have been sent".
- A report is only tried again if each earlier try counted as not sent, with a passing fault. Which
  faults count as passing is only tested, with every error code. So it isn't proved that a 5xx
  answer is final.
- No report is tried more than N + 1 times, and without `--retries` there's no wait. That each
  report that deserves another try gets one, and the length of the waits, are only tested.
- Each producer who was meant to be mailed is picked for exactly one line, even if the sending is
  interrupted. That a line on standard error gives their true outcome, "not sent" or "may or may not
  have been sent", is only tested. So is moving a "sent" line there when it can't be written.
- `send` only names a producer on standard output once the relay has accepted their report, and only
  exits with 0 if it accepted one for everyone who was meant to get one.
- The password is only given after a TLS handshake has succeeded, and so is a message, unless the
  operator chose `plain`. That a bad certificate is refused is only tested.

The proofs cover which slots are picked for a warning, and which producers for a line. That these
are then printed, in the right words and order, is only tested.

The proofs about mail stop at the SMTP client: they cover what it's given, and what's made of its
answers. Carrying its bytes to and from the relay, and the time limits, are only tested, against a
scripted server that refuses, dawdles, stalls, hangs up, cuts a message off and says 421 after any
answer, and a real one with TLS and a password.

The command line, opening the files, stopping at a signal and the other exit codes are only tested
too. So is the whole path from the files to the printed reports: over 50,000 random programs on the
edges of their tolerances, some of them repeats, and with their addresses in any case, are compared
with an independent model. So are the reports and the mistakes for over 10,000 programs in parts,
shuffled, some of them damaged and some on the edges of the limits. It isn't proved that the program
never panics.

Checked at run time: it reads only the files, and connects only to the relay, that its command line
names.
