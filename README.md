# Program Run-Time Mailer

`runtimes` works out each program's real clock length from its drop-frame in and out points, checks
it against its slot, and mails each producer a report that keeps labels and true elapsed time in
separate columns.

## Running it

    stet build                                             # writes tmp/main
    tmp/main check example/log.csv example/schedule.csv    # prints the reports, and mails nothing

The first report begins:

    To ann@tv.example: 1 of 2 programs flagged.

                                 Label        Label        Label                True elapsed         Slot  Difference  Tolerance
    Program       Result  Slot   in           out          duration     Frames          time       length   (seconds)  (seconds)
    Evening News  ok      18:00  18:00:00;00  18:29:30;00  00:29:30;00   53046   0:29:29.968  0:29:30.000      -0.032      2.000
    Late Review   UNDER   23:30  23:30:00;00  00:14:31;10  00:44:31;10   80060   0:44:31.335  0:45:00.000     -28.665     10.000

To mail them, name your relay and the desk's address. This is for an unencrypted one on this machine:

    tmp/main send example/log.csv example/schedule.csv --from desk@tv.example \
      --relay localhost:2525 --security plain

- `--security` is `starttls` (the default), `tls` (usual on port 465) or `plain`.
- `--user NAME` signs in, with the password in the variable `SMTP_PASSWORD`.
- `--only ADDRESS`, which can be repeated, mails just those producers, in any letter case.

It prints a line for each producer, saying whether their report was sent, even if you stop it with
Ctrl-C. It doesn't retry or remember earlier runs, so use `--only` to send again to those who were
missed.

If you move the program, keep the TLS helper that's built beside it in the same folder.

| Exit code | Meaning |
|-|-|
| 0 | Every report was printed, or accepted by the relay, whether or not a program was flagged. |
| 1 | The log or the schedule has mistakes, which are listed by line. Nothing was mailed. |
| 2 | An option is wrong, or a file can't be read. Nothing was mailed. |
| 3 | Some reports weren't sent, or the relay didn't confirm them. |
| 101 | Standard output couldn't be written, or the program hit a bug. Reports may have been mailed. |

## The files

Both are CSV in UTF-8, with a header row. Columns may be in any order, and others are ignored.

| File | Column | Holds |
|-|-|-|
| log | `program` | the title |
| | `producer` | one mail address. Those that differ only in letter case are one producer |
| | `slot` | the name of a slot in the schedule |
| | `in`, `out` | labels, as `HH:MM:SS;FF`. The out point is the first frame after the program, and may be past midnight |
| schedule | `slot` | a name |
| | `length` | clock time, as `0:29:30` or `0:29:30.500` |
| | `tolerance` | seconds either way, as `2` or `0.5` |

A row whose exact real length is more than 12 hours longer than its slot is a mistake, whatever the
tolerance, since its in and out are probably swapped. Exactly 12 hours longer is accepted. A swap in
a program of about six hours or more isn't caught, and nor is one in a shorter program whose slot
brings their sum to about 12 hours. It's reported as a program that crosses midnight.

`check` and `send` warn, on standard error, of each slot that no row of the log names. The program
may really have been dropped, so that changes no report, no mail and no exit code.

    runtimes: schedule.csv:3: warning: no program is logged for slot "18:30"

NOTES.md has the smaller rules.

## What's proved, and what's only tested

Proved for every input, of the files:

- If a log is accepted, each row that isn't blank became one program, in the same order, with that
  row's title, producer, slot and points. Each row of an accepted schedule became one slot, and a
  program gets the slot that it names. So a file with a refused row is refused as a whole. That a
  good file is accepted, how a heading's case and spaces are ignored, and how mistakes are worded,
  are only tested. So is catching stray quotes that join several lines into one row.
- A row whose cells are all good is refused exactly when it's more than 12 hours over its slot, and
  nobody is mailed from a log that has one. That catches every swap of in and out where the program
  and its slot are each at most 5:59:59.
- A cell is accepted as a label exactly when it's written as one, is in range and doesn't name a
  skipped frame, and it's read as the digits say. Reading addresses, slot lengths and tolerances is
  only tested, except that a time in the report's own format reads back the same.
- Before any report is printed or mailed, each slot in the schedule is either named by the log or
  warned of, and never both. A run that's stopped by its files or its options warns of none. The
  warnings' words, line numbers and order are only tested.

Of the lengths and the reports:

- A frame count converts to a label and back to the same count. 00:00:00;00 is frame 0, and each
  label counts one more than the one before it.
- A program's frame count leads from its in point to its out point, even across midnight.
- A program is flagged, and its result says OVER or UNDER, exactly when frames × 1001/30000 seconds
  is outside its slot's tolerance on that side.
- Its cell for true elapsed time reads back as that length, to the nearest millisecond, and those
  for its points read back as its labels. The other cells, the headings, the count of flagged
  programs and putting the cells into the text and HTML tables are only tested.

Of the mail:

- Nothing is mailed unless both files were accepted, and `check` never uses the network.
- A run mails no producer twice, and none that `--only` leaves out, however their address is cased.
- Each message is written from its recipient's report, which has all of their programs, in the log's
  order, and nobody else's. It goes to the address in the first of them. Turning that report into a
  message is only tested.
- `send` only names a producer on standard output once the relay has accepted their report, and only
  exits with 0 if it accepted one for everyone who was meant to get one.
- A delivery only counts as not sent if the message was never finished, or the relay answered it
  with an error. The words for that, and for an unconfirmed one, are only tested.
- Every producer is tried unless the relay was found unusable, as it is once the run is interrupted.
  That refusing a producer doesn't count as that is only tested, with every error code.
- The password is only given after a TLS handshake has succeeded, and so is a message, unless the
  operator chose `plain`.

The proofs about mail stop at the SMTP client: they cover what it's given, and what's made of its
answers. Carrying its bytes to and from the relay, and the time limits, are only tested, against a
scripted server that refuses, dawdles, stalls and hangs up, and a real one with TLS and a password.

The command line, opening the files, stopping at a signal and the other exit codes are only tested
too. So is the whole path from the files to the printed reports: over 50,000 random programs on the
edges of their tolerances, some of them repeats, and with their addresses in any case, are compared
with an independent model. It isn't proved that the program never panics.

Checked at run time: it reads only the files, and connects only to the relay, that its command line
names.
