# Notes

## Open questions about the spec

None.

## Rules that must always hold

1. A label that names a skipped frame, 00 or 01 at the start of a minute that isn't divisible by
   ten, is rejected. Every other label of the day is accepted.
2. Converting a frame count to a label and back gives the same count, and each label counts one
   frame more than the label before it.
3. A program's real length is its frame count times 1001/30000 seconds. It's rounded, to the nearest
   millisecond, only to be shown.
4. A program is flagged exactly when its real length falls outside its slot's tolerance. For one in
   parts, that's the exact sum of its parts, without the breaks.
5. A producer's one report has all of their programs, and nobody else's, however their address is
   cased. Every row counts once, toward one program: rows that have a part, and the same title and
   slot, are one program, and a row with no part is one by itself, even if it repeats another.
6. Nobody is mailed from a log or a schedule that has a mistake in it. These are always mistakes:
   - A row that's more than 12 hours over its slot. No other row is refused for its length, and the
     sum of a program's parts never is.
   - A program with a missing, repeated or overlapping part, or two producers.
   - With no `part` column, a valid `N of M` under a heading that begins with `part`.
7. A run mails no producer twice, so a report that the relay may have is never tried again. Nor is
   one after a 5xx answer, and with `--retries N`, none is tried more than N + 1 times.
8. Every producer who was meant to be mailed gets exactly one line about their report, which never
   says that it was sent unless the relay accepted it. While standard error can be written, a full
   disk loses none of those lines.
9. A producer whom the relay refuses doesn't keep the others from getting their reports.
10. When reports are printed or mailed, every slot in the schedule is either named by the log or
    warned of, and never both.
11. Quotes never hide a row without a mistake or a warning.

## Other rules

### Lengths and parts

- A label may also be written `HH;MM;SS;FF`. One with a colon before the frames is refused, since
  that marks non-drop timecode. Hours go up to 23.
- Equal in and out points are a length of zero, for a program or a part.
- A slot's length and its tolerance are each at most a day, with at most three decimals.
- A length that's exactly on the edge of the tolerance fits. One that misses it by less than half a
  millisecond is still flagged, though its rounded difference equals the tolerance.
- Half a millisecond is rounded up. Each part's time is rounded by itself, so the times shown may
  not add up to the program's.
- Two programs may name one slot. Each is checked against the whole of it, and they aren't added up.
  If one of them goes missing, the other still names the slot, so there's no warning.
- Two showings in parts need different titles or slots, or else their parts are repeats, even if
  they're `1 of 1`.
- Only a program's own parts are compared for overlaps.

### Mistakes and warnings

- Space around a cell, the case of a heading and blank rows are ignored, even a blank row that's
  short or above the header. Slot names match exactly.
- An empty cell other than a part, a slot that's in the schedule twice and a log with no programs
  are mistakes. So is a repeated heading, unless its column isn't used. Two columns headed `part`
  are a mistake even if both are empty.
- The log's mistakes are listed once the schedule has none. A row shows only its first mistake, and
  its part and then its length are judged last. Nothing below a line of broken CSV is checked.
- A part under a misspelled heading is judged where a row's part is. If a row has several, the
  leftmost is named.
- Mistakes between parts are listed, in line order, once no row has one of its own. A program shows
  only the first that applies: another producer, another total, a repeat, a missing part, an
  overlap.
- Warnings come before any report is printed or mailed: those about the schedule's quotes, then the
  log's quotes, then slots, each in line order. They go by the whole log, whatever `--only` says. A
  run that exits with 1 or 2 gives none.

### Producers and reports

- Addresses are ASCII. Any difference but letter case, such as a dot or a `+tag`, makes two
  producers.
- A producer is addressed and named as their first row spells it. There and in `--from`, the domain
  is put in lower case.
- Every producer gets a report, flagged or not, as plain text and HTML. Its rows are in the log's
  order, with a program in parts at its topmost row's place. In plain text, a line break or a tab in
  a title shows as U+FFFD.
- An `--only` address that isn't in the log stops the run before anything is mailed.

### Sending

- It never falls back from TLS to plain text, and never sends a password without TLS.
- The relay has a minute to answer a command, and ten to confirm a message, even if its answer comes
  in pieces. It has ten minutes to read a message's body, and five seconds to say goodbye. A message
  that it neither accepts nor refuses is reported as "may or may not have been sent".
- If the relay can't be reached, secured or signed in to, or says "try later" at connection, the
  round ends. The reports left untried deserve another try exactly when the one that failed does.
  One that was already waiting is still tried again.
- A 4xx answer to the sign-in deserves another try too. An answer that isn't SMTP is final, and so
  is a relay that wants a client certificate.
- A TLS handshake that the relay cuts off is tried again. So is one that it rejects or doesn't
  understand, which looks the same, so `--security tls` on the wrong port uses up the retries.
- Of commands that are sent together, the first that's refused decides on a retry. So a 450 for the
  producer is tried again though "554 no recipients" follows it, and a 550 is final though a 421 or
  a hang-up follows it. A 5xx to EHLO is final unless the relay goes on to answer HELO.
- At any step, a 421 that arrives with the answer before it counts as it would a moment later.
- When a report is cut off, the relay's refusal has five seconds to arrive, and its first line is
  the reason. If it's the write of the report's end that times out or is interrupted, the end may
  still arrive, so by rule 7 that report counts as one that the relay has.
- Once a "sent" line can't be written, to a full disk or a closed pipe, all later ones go to
  standard error too. The start of it may be left on standard output.
- Ctrl-C, SIGTERM, SIGHUP or a closed output pipe stops the sending at once. The reports that are
  left are named as not sent, one that the relay already has as "may or may not have been sent", and
  the run then ends by that signal. A report that's waiting for another try keeps its reason if the
  run stops before the next round begins. Once that round has begun, it gets that round's reason.
