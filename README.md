# Program Run-Time Mailer

`runtimes` works out each program's real clock length from its drop-frame in and out points, checks
it against its slot, and mails each producer a report that keeps labels and true elapsed time in
separate columns.

## Running it

    stet build                                             # writes tmp/main
    tmp/main check example/log.csv example/schedule.csv    # prints the reports, and mails nothing

The first report begins:

    To ann@tv.example: 1 of 2 programs flagged.

                                 Label        Label        Label                True elapsed         Slot  Difference  Tolerance
    Program       Result  Slot   in           out          duration     Frames          time       length   (seconds)  (seconds)
    Evening News  ok      18:00  18:00:00;00  18:29:30;00  00:29:30;00   53046   0:29:29.968  0:29:30.000      -0.032      2.000
    Late Review   UNDER   23:30  23:30:00;00  00:14:31;10  00:44:31;10   80060   0:44:31.335  0:45:00.000     -28.665     10.000

To mail them, name your relay and the desk's address. This is for an unencrypted one on this machine:

    tmp/main send example/log.csv example/schedule.csv --from desk@tv.example \
      --relay localhost:2525 --security plain

- `--security` is `starttls` (the default), `tls` (usual on port 465) or `plain`.
- `--user NAME` signs in, with the password in the variable `SMTP_PASSWORD`.
- `--only ADDRESS`, which can be repeated, mails just those producers.

It prints a line for each producer, saying whether their report was sent. It doesn't retry or
remember earlier runs, so use `--only` to send again to those who were missed.

If you move the program, keep the TLS helper that's built beside it in the same folder.

| Exit code | Meaning |
|-|-|
| 0 | Every report was printed, or accepted by the relay, whether or not a program was flagged. |
| 1 | The log or the schedule has mistakes, which are listed by line. Nothing was mailed. |
| 2 | An option is wrong, or a file can't be read. Nothing was mailed. |
| 3 | Some reports weren't sent, or the relay didn't confirm them. |

## The files

Both are CSV in UTF-8, with a header row. Columns may be in any order, and others are ignored.

| File | Column | Holds |
|-|-|-|
| log | `program` | the title |
| | `producer` | one mail address |
| | `slot` | the name of a slot in the schedule |
| | `in`, `out` | labels, as `HH:MM:SS;FF`. The out point is the first frame after the program, and may be past midnight |
| schedule | `slot` | a name |
| | `length` | clock time, as `0:29:30` or `0:29:30.500` |
| | `tolerance` | seconds either way, as `2` or `0.5` |

NOTES.md has the open questions and the smaller rules.

## What's proved, and what's only tested

Proved, for every input:

- An hour, minute, second and frame are accepted as a label exactly when they're in range and don't
  name a skipped frame.
- A frame count converts to a label and back to the same count. 00:00:00;00 is frame 0, and each
  label counts one more than the one before it.
- A program's frame count leads from its in point to its out point, even across midnight.
- The milliseconds worked out for display are the nearest to frames × 1001/30000 seconds.
- A program is over, or under, exactly when that exact length is outside its slot's tolerance on
  that side.
- Grouping gives each producer one report, with all of their programs and nobody else's.
- A file with a refused row is refused as a whole, and nothing is mailed unless both files were
  accepted. `check` never uses the network.

Only tested:

- Reading labels, times and addresses from the files, finding each program's slot, and writing the
  figures and flags into the report. 50,000 random programs on the edges of their tolerances are
  compared with an independent model.
- Sending: that each report goes to its own producer, at most once in a run, that it's only called
  sent if the relay accepted it, and that one refusal doesn't stop the rest. This is tried against a
  scripted server that refuses, stalls and hangs up, and against a real one with TLS and a password.

Checked at run time: it reads only the files, and connects only to the relay, that its command line
names.
