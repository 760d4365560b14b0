// A program, and how it's put together from the log's rows.
import ./address { Address }
import ./airing { Airing, Part, Span }
import ./sheet { Mistake, Mistakes }
import ./timecode { Frames, Label }
import ./timing { Slot, Verdict }

// `parts` is in the order of airing. A program with no breaks has just one.
pub type Program {
  pub title: Text,
  pub producer: Address,
  pub slot: Slot,
  pub readonly parts: List<Span>,
}
  claim @parts.size > 0 and @parts.sum(part => part.frames()) < timecode.frames_per_day

pub fn Program.in_point(self) -> Label { @parts[0].in_point }

pub fn Program.out_point(self) -> Label { @parts[@parts.size - 1].out_point }

pub fn Program.frames(self) -> Frames { @parts.sum(part => part.frames()) }

pub fn Program.verdict(self) -> Verdict { @slot.verdict(@frames()) }

pub fn Program.is_flagged(self) -> Bool {
  // The real length, frames * 1001/30000 s, is further from the slot's than the tolerance allows.
  spec frames = @parts.sum(part => part.frames())
  claim result == ((frames * 1001 * 1000 - @slot.length * 30_000).abs() > @slot.tolerance * 30_000)

  @verdict() is not :fits
}

// None of its rows is more than 12 hours longer than the slot.
pub spec fn Program.is_believable(self) -> Bool {
  every part in @parts { part.is_believable(@slot) }
}

// Each program is at the place of its topmost row.
pub fn assemble(take rows: List<Airing>) -> List<Program> {
  var unjoined = rows.filter(row => row.part is not none).group_by(row => (row.title, row.slot))
  var programs = List<Program>(), mistakes = List<Mistake>()
  for row in take rows {
    if row.part is none {
      programs.push(by_itself(row))
    } else if unjoined.swap_remove((row.title, row.slot)) is some(own) {
      programs.push(join(own)) catch e { mistakes.push(e) }
    }
  }

  if not mistakes.is_empty() {
    fail Mistakes { all: mistakes.sorted_by(mistake => mistake.line) }
  }

  programs
}

fn by_itself(take row: Airing) -> Program {
  Airing { title, producer, slot, span, .. } = take row
  Program { title, producer, slot, parts: [span] }
}

// `rows` are all of one program's, in the log's order. It fails with the first mistake that
// applies.
fn join(rows: [Airing]) -> Program {
  first = rows[0]
  check_agreement(rows)
  check_no_repeats(rows)
  ordered = rows.sorted_by(row => row.place().number)
  if lowest_missing(ordered, first.place().total) is some(part) {
    fail Mistake { line: first.line, message: "part {part} is missing" }
  }

  parts = ordered.map(row => row.span)
  if first_out_of_order(parts) is some(index) {
    fail Mistake {
      line: ordered[index].line,
      message: "this part overlaps another, or is out of order",
    }
  }

  Program { title: first.title, producer: first.producer, slot: first.slot, parts }
}

fn check_agreement(rows: [Airing]) {
  first = rows[0]
  person = first.producer.person()
  if rows.first_where(row => row.producer.person() != person) is some(row) {
    fail Mistake {
      line: row.line,
      message: "this part has a different producer than line {first.line}",
    }
  }

  if rows.first_where(row => row.place().total != first.place().total) is some(row) {
    fail Mistake {
      line: row.line,
      message: "this part has a different total than line {first.line}",
    }
  }
}

// There are only 99 numbers, so this ends by the hundredth row, however many there are.
fn check_no_repeats(rows: [Airing]) {
  for index, row in rows {
    if rows[..index].first_where(above => above.place().number == row.place().number)
        is some(above) {
      fail Mistake { line: row.line, message: "this part repeats line {above.line}" }
    }
  }
}

// `ordered` is sorted by number, and has no repeats.
fn lowest_missing(ordered: [Airing], total: Int) -> Part? {
  for index in 0..total {
    if index == ordered.size or ordered[index].place().number != index + 1 {
      return Part { number: index + 1, total }
    }
  }

  none
}

// Goes forward through each break and part, until a break is too long or a whole day has gone by.
fn first_out_of_order(parts: [Span]) -> Int? {
  var elapsed = 0, at = parts[0].in_point
  for index, part in parts {
    gap = timecode.frames_between(at, part.in_point)
    elapsed += gap + part.frames()
    if timing.is_too_long_for_a_break(gap) or elapsed >= timecode.frames_per_day { return index }
    at = part.out_point
  }

  none
}
