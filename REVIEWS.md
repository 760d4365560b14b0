# Reviews

## 2027-01-07, at 2c7e23b

Two bugs, both of them a passing fault that isn't tried again. I saw no wrong length or flag, no
producer mailed twice, and no report called sent that wasn't.

### What I tried

All of it was on the built program, with a scripted relay on the loopback address.

- The 24 given cases, which all match, and odd values of `--retries` and `--wait`.
- 15 kinds of refusal, hang-up and garbled answer at each step of a session: in plain text with and
  without pipelining, with STARTTLS and with TLS. Also stalls, a relay that wants a client
  certificate, a break in the middle of a message, and a final fault in a later round.
- Signals during a session, a wait and a second round, `nohup`, a full disk for the output, and a
  log that's replaced during a wait.
- Files that are cut short, doubled, linked, piped, or not UTF-8. Stray quotes, odd titles and
  addresses, a tolerance's edge, skipped labels, and parts across midnight or in the wrong order.
- 100,000 producers and slots with `check` (0.6 s), and 20,000 reports that are each refused once
  and then sent (24 s, and each arrived once).

### Bugs

Both use this schedule and command:

    slot,length,tolerance
    h,1:00:00,1

    tmp/main send log.csv schedule.csv --from desk@tv.example --relay 127.0.0.1:PORT \
      --security plain --retries 2 --wait 0

**1. A 421 that closely follows the greeting is taken as final, and nobody is mailed.**

    program,producer,slot,in,out
    A,ann@tv.example,h,10:00:00;00,11:00:00;00
    B,bob@tv.example,h,10:00:00;00,11:00:02;00

On its first connection, the relay writes `220 hi\r\n421 4.3.2 shutting down\r\n` and hangs up. It
accepts everything on later ones.

- Right: both reports are tried again and sent, and the exit code is 0. The ticket and README.md
  give another try after a 4xx answer or a broken connection, and this is both. A relay that's
  shutting down may send 421 at any time (RFC 5321, 3.8).
- Seen: one connection, no retry, exit code 3, and

      runtimes: ann@tv.example: not sent: the relay's answer isn't SMTP
      runtimes: bob@tv.example: not sent: the relay wasn't tried again

It goes by timing. With 50 ms between the same two lines, both reports are retried and sent. With
two writes and no pause, two runs of three failed.

A 421 that comes with the answer to STARTTLS does the same. One that comes with the answer to EHLO,
or with the 235 to a sign-in, loses ann's report alone. After MAIL, RCPT or DATA it's retried.

**2. A long report that's cut off partway isn't tried again, and "may or may not have been sent".**

The log has 1,000 rows of `Show N,ann@tv.example,h,10:00:00;00,11:00:00;00`, with N from 0 to 999,
which makes a message of 500 kB. On its first connection, the relay answers DATA with 354, reads 500
bytes, answers `421 4.3.2 shutting down`, and hangs up 0.2 s later. It accepts everything on later
ones.

- Right: the report is tried again and sent, and the exit code is 0. The relay answered with a 4xx
  code, and the program never finished writing the message. README.md and NOTES.md only make an
  exception "once the relay had all of it".
- Seen: one connection, no retry, exit code 3, and

      runtimes: ann@tv.example: may or may not have been sent: the connection is closed for writing

With 700 rows it's retried and sent. With 1,000, a hang-up with no 421 gives the same line. So does
`552 too big`, where the operator should be told "not sent", with the relay's reason.

### For the owner to decide

These follow README.md or NOTES.md, or aren't settled by them, but could hurt a user.

- **A break after the relay has a whole report isn't retried,** though the ticket says to. The
  operator has to find out whether it arrived. A short report is treated the same way when the relay
  hangs up right after its 354, and has read none of it.
- **Two 5xx answers are retried,** though the ticket says that none is. One is a 554 to DATA after a
  450 to RCPT, which NOTES.md asks about. The other is `550-5.1.1 no such user`, when the relay
  hangs up before that answer's last line.
- **A misspelled `part` heading is ignored with no warning.** Under `parts`, the two halves of an
  hour that fits are reported as two programs, each 1,800 s UNDER.
- **Ditto marks can still hide a row that's short of a cell.** With two extra columns, a row that
  ends `,x,"` and a next that ends `,"` are read as one. The second program is left out, with exit
  code 0, and with no warning if another row names its slot.
- **Swapped points in a long program are reported as true.** `06:00:00;00` to `00:00:00;00`, in a
  slot of six hours, is 43,199.935 s OVER.
- **Rows that are pasted twice count twice,** with no warning, unless they have parts.
- **If standard output is on a full disk, the mail still goes out, but nobody's "sent" line does.**
  The exit code is 101, and an operator who runs it again mails everyone twice.
