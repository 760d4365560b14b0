# Reviews

## 2027-01-07, at 2c7e23b

Two bugs, both of them a passing fault that isn't tried again. I saw no wrong length or flag, no
producer mailed twice, and no report called sent that wasn't.

### What I tried

All of it was on the built program, with a scripted relay on the loopback address.

- The 24 given cases, which all match, and odd values of `--retries` and `--wait`.
- 15 kinds of refusal, hang-up and garbled answer at each step of a session: in plain text with and
  without pipelining, with STARTTLS and with TLS. Also stalls, a relay that wants a client
  certificate, a break in the middle of a message, and a final fault in a later round.
- Signals during a session, a wait and a second round, `nohup`, a full disk for the output, and a
  log that's replaced during a wait.
- Files that are cut short, doubled, linked, piped, or not UTF-8. Stray quotes, odd titles and
  addresses, a tolerance's edge, skipped labels, and parts across midnight or in the wrong order.
- 100,000 producers and slots with `check` (0.6 s), and 20,000 reports that are each refused once
  and then sent (24 s, and each arrived once).

### Bugs

Both use this schedule and command:

    slot,length,tolerance
    h,1:00:00,1

    tmp/main send log.csv schedule.csv --from desk@tv.example --relay 127.0.0.1:PORT \
      --security plain --retries 2 --wait 0

**1. A 421 that closely follows the greeting is taken as final, and nobody is mailed.**

    program,producer,slot,in,out
    A,ann@tv.example,h,10:00:00;00,11:00:00;00
    B,bob@tv.example,h,10:00:00;00,11:00:02;00

On its first connection, the relay writes `220 hi\r\n421 4.3.2 shutting down\r\n` and hangs up. It
accepts everything on later ones.

- Right: both reports are tried again and sent, and the exit code is 0. The ticket and README.md
  give another try after a 4xx answer or a broken connection, and this is both. A relay that's
  shutting down may send 421 at any time (RFC 5321, 3.8).
- Seen: one connection, no retry, exit code 3, and

      runtimes: ann@tv.example: not sent: the relay's answer isn't SMTP
      runtimes: bob@tv.example: not sent: the relay wasn't tried again

It goes by timing. With 50 ms between the same two lines, both reports are retried and sent. With
two writes and no pause, two runs of three failed.

A 421 that comes with the answer to STARTTLS does the same. One that comes with the answer to EHLO,
or with the 235 to a sign-in, loses ann's report alone. After MAIL, RCPT or DATA it's retried.

**2. A long report that's cut off partway isn't tried again, and "may or may not have been sent".**

The log has 1,000 rows of `Show N,ann@tv.example,h,10:00:00;00,11:00:00;00`, with N from 0 to 999,
which makes a message of 500 kB. On its first connection, the relay answers DATA with 354, reads 500
bytes, answers `421 4.3.2 shutting down`, and hangs up 0.2 s later. It accepts everything on later
ones.

- Right: the report is tried again and sent, and the exit code is 0. The relay answered with a 4xx
  code, and the program never finished writing the message. README.md and NOTES.md only make an
  exception "once the relay had all of it".
- Seen: one connection, no retry, exit code 3, and

      runtimes: ann@tv.example: may or may not have been sent: the connection is closed for writing

With 700 rows it's retried and sent. With 1,000, a hang-up with no 421 gives the same line. So does
`552 too big`, where the operator should be told "not sent", with the relay's reason.

### For the owner to decide

These follow README.md or NOTES.md, or aren't settled by them, but could hurt a user.

- **A break after the relay has a whole report isn't retried,** though the ticket says to. The
  operator has to find out whether it arrived. A short report is treated the same way when the relay
  hangs up right after its 354, and has read none of it.
- **Two 5xx answers are retried,** though the ticket says that none is. One is a 554 to DATA after a
  450 to RCPT, which NOTES.md asks about. The other is `550-5.1.1 no such user`, when the relay
  hangs up before that answer's last line.
- **A misspelled `part` heading is ignored with no warning.** Under `parts`, the two halves of an
  hour that fits are reported as two programs, each 1,800 s UNDER.
- **Ditto marks can still hide a row that's short of a cell.** With two extra columns, a row that
  ends `,x,"` and a next that ends `,"` are read as one. The second program is left out, with exit
  code 0, and with no warning if another row names its slot.
- **Swapped points in a long program are reported as true.** `06:00:00;00` to `00:00:00;00`, in a
  slot of six hours, is 43,199.935 s OVER.
- **Rows that are pasted twice count twice,** with no warning, unless they have parts.
- **If standard output is on a full disk, the mail still goes out, but nobody's "sent" line does.**
  The exit code is 101, and an operator who runs it again mails everyone twice.

## 2027-01-07, at 714d59a

A second review of the same code, which looked where the first didn't. It found no new kind of bug,
but bug 1 above reaches further than it says. Both of the bugs above are still there.

### What I tried

All of it was on the built program, with a scripted relay on the loopback address.

- The messages as they arrive, decoded: 24 odd titles, such as control characters, other scripts,
  SMTP commands and 100,000 letters, and 23 odd addresses, both as a producer and as `--from`.
- Signing in by LOGIN, with a fault at each of its steps, and odd passwords, users and offers. IPv6,
  TLS 1.2, a certificate for another host, and a TLS helper that's missing or is killed.
- Answers that are bare, long, in several lines or dripped. A 354 after a refused envelope, and a
  reset right after the last answer (4,800 sessions, and every line was true).
- Signals to the whole process group, with and without TLS, a run that's suspended for 70 s, closed
  output, and empty, repeated or misspelled options.
- Byte-order marks, odd line endings, line numbers below wrapped cells, and 26 odd schedule rows.
- With `check`, 300,000 rows, mistakes, warnings or parts, and 16,384 columns (each within 1 s). With
  `send`, one report of 50 MB (0.6 s), and 5,000 reports by STARTTLS (8 s).

### Bugs

**1. A 421 in two lines is taken as final if it closely follows the answer to MAIL or RCPT.**

Use the files and the command of bug 1 above. The relay doesn't offer PIPELINING. On its first
connection, it answers MAIL or RCPT with this, in one write, and hangs up:

    250 ok\r\n421-4.3.2 shutting down\r\n421 4.3.2 try later\r\n

- Right: ann's report is tried again and sent, and the exit code is 0. The ticket and README.md give
  another try after a 4xx answer, and any answer may have several lines (RFC 5321, 4.2.1).
- Seen, in plain text and with STARTTLS: bob's is sent, there's no retry, the exit code is 3, and

      runtimes: ann@tv.example: not sent: the relay's answer isn't SMTP

It's retried if the 421 has one line, if it comes 50 ms later, or if the relay offers PIPELINING.

### For the owner to decide

These are in addition to the seven above.

- **A slot that's far too long is believed.** If a spreadsheet saves 22 minutes as `22:00:00`, a
  program that fits is reported as 77,879.948 s UNDER, with no warning. Swapped points in that slot
  aren't caught either.
- **A good file can be refused for a note with a line break.** In a log with a sixth column, the
  quoted note `Guests: Ann, Bob, Cy, Di`, with `Music: Ed, Flo, Gus` on its next line, "seems to hide
  a row", and stops all of the mail. In a schedule with a fourth column, three commas are enough.
- **A file that's cut off in its last cell can be accepted,** with no warning. A tolerance of `10`
  that's cut to `1` flags a program that fits. With `producer` as the last column, a report went to
  `ann@tv.exam`. The only sign is that the file doesn't end in a line break.
- **Ctrl-C with `send … 2>&1 | tee run.txt` loses the lines about the reports that are left,** since
  it stops `tee` too. One that the relay already had got no line, so the operator would send it again.
- **Ctrl-C in a later round drops the waiting reports' reasons.** After a 450 in the first round,
  their lines say "the relay wasn't tried again". NOTES.md can be read as keeping the 450.
- **A relay that greets and then stalls at MAIL costs a minute for every producer.** Three took 180 s.
  Only a stall before MAIL ends the round.
- **A `part` heading with a zero-width space after it is ignored,** as a misspelled one is, though it
  looks right. Each part is then reported as UNDER.
