// A program, and how it's put together from the log's rows.
import ./address { Address }
import ./airing { Airing, Part, Span }
import ./sheet { Mistake, Mistakes }
import ./timecode { Frames, Label }
import ./timing { Slot, Verdict }

// `parts` is in the order of airing. A program with no breaks has just one.
pub type Program {
  pub title: Text,
  pub producer: Address,
  pub slot: Slot,
  pub readonly parts: List<Span>,
}
  claim @parts.size > 0 and @parts.sum(part => part.frames()) < timecode.frames_per_day

pub fn Program.in_point(self) -> Label { @parts[0].in_point }

pub fn Program.out_point(self) -> Label { @parts[@parts.size - 1].out_point }

pub fn Program.frames(self) -> Frames { @parts.sum(part => part.frames()) }

pub fn Program.verdict(self) -> Verdict { @slot.verdict(@frames()) }

pub fn Program.is_flagged(self) -> Bool {
  // The real length, frames * 1001/30000 s, is further from the slot's than the tolerance allows.
  spec frames = @parts.sum(part => part.frames())
  claim result == ((frames * 1001 * 1000 - @slot.length * 30_000).abs() > @slot.tolerance * 30_000)

  @verdict() is not :fits
}

// None of its rows is more than 12 hours longer than the slot.
pub spec fn Program.is_believable(self) -> Bool {
  every part in @parts { part.is_believable(@slot) }
}

// Each program is at the place of its topmost row.
pub fn assemble(take rows: List<Airing>) -> List<Program> {
  claim succeeds == are_all_complete(old rows)
  claim if succeeds { are_programs_of(result, old rows) }

  var unjoined = group_parts(rows)
  var programs = List<Program>(), mistakes = List<Mistake>()
  for index, row in take rows {
    invariant has_parts_left(unjoined, old rows, index)
    invariant mistakes.is_empty() == every own in row_groups(old rows, index) { is_complete(own) }
    invariant if mistakes.is_empty() { are_made_of(programs, row_groups(old rows, index)) }

    if row.part is none {
      programs.push(by_itself(row))
    } else if unjoined.swap_remove((row.title, row.slot)) is some(own) {
      programs.push(join(own)) catch e { mistakes.push(e) }
    }
  }

  if not mistakes.is_empty() {
    fail Mistakes { all: mistakes.sorted_by(mistake => mistake.line) }
  }

  programs
}

fn group_parts(rows: [Airing]) -> Map<(Text, Slot), List<Airing>> {
  claim has_parts_left(result, rows, 0)

  var groups = Map<(Text, Slot), List<Airing>>()
  for index, row in rows {
    invariant has_parts_left(groups, rows[..index], 0)

    if row.part is not none { groups.get_or_insert((row.title, row.slot), []).push(row) }
  }

  groups
}

fn by_itself(take row: Airing) -> Program {
  proved require row.part is none
  claim is_complete([old row]) and result.is_made_of([old row])

  Airing { title, producer, slot, span, .. } = take row
  Program { title, producer, slot, parts: [span] }
}

// Takes all of one program's rows, in the log's order. Fails with the first mistake that applies.
fn join(rows: [Airing]) -> Program {
  proved require rows.size > 0
  claim succeeds == is_complete(rows)
  claim if succeeds { result.is_made_of(rows) }

  first = rows[0]
  check_agreement(rows)
  check_no_repeats(rows)
  ordered = by_number(rows)
  parts = ordered.map(row => row.span)

  // With no repeats, each row is the one that was found for its number.
  prove every row in rows { ordered[row.place().number - 1] == row }
  if first_out_of_order(parts) is some(index) {
    fail Mistake {
      line: ordered[index].line,
      message: "this part overlaps another, or is out of order",
    }
  }

  Program { title: first.title, producer: first.producer, slot: first.slot, parts }
}

fn check_agreement(rows: [Airing]) {
  proved require rows.size > 0
  claim succeeds == are_agreed(rows)

  first = rows[0]
  person = first.producer.person()
  if rows.first_where(row => row.producer.person() != person) is some(row) {
    fail Mistake {
      line: row.line,
      message: "this part has a different producer than line {first.line}",
    }
  }

  if rows.first_where(row => row.place().total != first.place().total) is some(row) {
    fail Mistake {
      line: row.line,
      message: "this part has a different total than line {first.line}",
    }
  }
}

// There are only 99 numbers, so this ends by the hundredth row, however many there are.
fn check_no_repeats(rows: [Airing]) {
  claim succeeds == has_no_repeats(rows)

  for index, row in rows {
    if rows[..index].first_where(above => above.place().number == row.place().number)
        is some(above) {
      fail Mistake { line: row.line, message: "this part repeats line {above.line}" }
    }
  }
}

fn by_number(rows: [Airing]) -> List<Airing> {
  proved require rows.size > 0
  claim succeeds == has_every_part(rows)
  claim if succeeds {
    result.size == rows[0].place().total
      and every i in 0..result.size { rows.has(result[i]) and result[i].place().number == i + 1 }
  }

  first = rows[0]
  var ordered = List<Airing>()
  for index in 0..first.place().total {
    part = Part { number: index + 1, total: first.place().total }
    row = rows.first_where(row => row.place().number == part.number)
      else fail Mistake { line: first.line, message: "part {part} is missing" }
    ordered.push(row)
  }

  ordered
}

// Goes forward through each break and part, until a break is too long or a whole day has gone by.
fn first_out_of_order(parts: [Span]) -> Int? {
  proved require parts.size > 0
  claim (result is none) == every i in 0..parts.size { is_in_order(parts, i) }
  claim if result is none { parts.sum(part => part.frames()) < timecode.frames_per_day }

  var elapsed = 0, at = parts[0].in_point
  for index, part in parts {
    invariant at == if index == 0 { parts[0].in_point } else { parts[index - 1].out_point }
    invariant elapsed == timecode.frames_between(parts[0].in_point, at)
    invariant parts[..index].sum(done => done.frames()) <= elapsed
    invariant every i in 0..index { is_in_order(parts, i) }

    gap = timecode.frames_between(at, part.in_point)
    elapsed += gap + part.frames()
    if timing.is_too_long_for_a_break(gap) or elapsed >= timecode.frames_per_day { return index }
    at = part.out_point
  }

  none
}

// No program in the rows has a missing, repeated or overlapping part, two totals or two producers.
pub spec fn are_all_complete(rows: [Airing]) -> Bool {
  every own in row_groups(rows, rows.size) { is_complete(own) }
}

pub spec fn are_programs_of(programs: [Program], rows: [Airing]) -> Bool {
  are_made_of(programs, row_groups(rows, rows.size))
}

// `groups` has just the rows of each program in parts that isn't among the first `done` rows.
spec fn has_parts_left(groups: Map<(Text, Slot), List<Airing>>, rows: [Airing], done: Int) -> Bool {
  0 <= done <= rows.size and every title: Text {
    every slot: Slot {
      own = rows.filter(row => row.is_part_of(title, slot))
      if own.size > 0 and not rows[..done].any(row => row.is_part_of(title, slot)) {
        groups.get((title, slot)) is some(kept) and kept == own
      } else {
        not groups.has((title, slot))
      }
    }
  }
}

// The rows of each program whose topmost row is among the first `count`, in the log's order.
spec fn row_groups(rows: [Airing], count: Int) -> [[Airing]] {
  claim every own in result {
    every row in own { rows.has(row) and row.slot == own[0].slot }
  }

  if count <= 0 or count > rows.size { return [] }
  row = rows[count - 1]
  earlier = row_groups(rows, count - 1)
  if row.part is none { return earlier + [[row]] }
  if rows[..count - 1].any(above => above.is_part_of(row.title, row.slot)) { return earlier }
  earlier + [rows.filter(other => other.is_part_of(row.title, row.slot))]
}

spec fn are_made_of(programs: [Program], groups: [[Airing]]) -> Bool {
  programs.size == groups.size and every i in 0..groups.size { programs[i].is_made_of(groups[i]) }
}

// It's named as the topmost row is, and its parts are the rows' spans, by number.
spec fn Program.is_made_of(self, rows: [Airing]) -> Bool {
  rows.size > 0
    and @title == rows[0].title
    and @producer == rows[0].producer
    and @slot == rows[0].slot
    and @parts.size == rows[0].place().total
    and every row in rows { @parts.get(row.place().number - 1) == row.span }
    and every part in @parts {
      any row in rows { row.span == part }
    }
}

// These rows make one program.
spec fn is_complete(rows: [Airing]) -> Bool {
  are_agreed(rows) and has_no_repeats(rows) and has_every_part(rows) and aired_in_order(rows)
}

spec fn are_agreed(rows: [Airing]) -> Bool {
  rows.size > 0 and every row in rows {
    row.producer.is_same_person(rows[0].producer) and row.place().total == rows[0].place().total
  }
}

spec fn has_no_repeats(rows: [Airing]) -> Bool {
  every i in 0..rows.size {
    every j in 0..i { rows[i].place().number != rows[j].place().number }
  }
}

spec fn has_every_part(rows: [Airing]) -> Bool {
  rows.size > 0 and every i in 0..rows[0].place().total {
    any row in rows { row.place().number == i + 1 }
  }
}

spec fn aired_in_order(rows: [Airing]) -> Bool {
  every opening in rows {
    every earlier in rows {
      every row in rows {
        if opening.place().number == 1 and row.place().number == earlier.place().number + 1 {
          follows(opening.span.in_point, earlier.span, row.span)
        }
      }
    }
  }
}

spec fn is_in_order(parts: [Span], index: Int) -> Bool {
  if 0 < index < parts.size { follows(parts[0].in_point, parts[index - 1], parts[index]) }
}

// In the day of labels that begins at `origin`, `part` starts from 0 to 12 real hours after
// `earlier` has ended, and ends no sooner than it starts.
spec fn follows(origin: Label, earlier: Span, part: Span) -> Bool {
  start = timecode.frames_between(origin, part.in_point)
  gap = start - timecode.frames_between(origin, earlier.out_point)
  0 <= gap * 1001 <= 12 * 60 * 60 * 30_000
    and start <= timecode.frames_between(origin, part.out_point)
}

// No row is lost, and none is counted twice.
pub proof fn every_row_counts_once(rows: [Airing], row: Airing) {
  claim row_groups(rows, rows.size).sum(own => own.count_of(row)) == rows.count_of(row)

  counted_so_far(rows, row, rows.size)
}

proof fn counted_so_far(rows: [Airing], row: Airing, count: Int) {
  require 0 <= count <= rows.size
  claim row_groups(rows, count).sum(own => own.count_of(row))
    == if row.part is none {
      rows[..count].count_of(row)
    } else if rows[..count].any(above => above.is_part_of(row.title, row.slot)) {
      rows.count_of(row)
    } else {
      0
    }

  if count > 0 { counted_so_far(rows, row, count - 1) }
}

// A program's length is that of all of its rows, whatever their order in the log.
pub proof fn length_is_the_sum_of_the_rows(program: Program, rows: [Airing]) {
  require is_complete(rows) and program.is_made_of(rows)
  claim program.frames() == rows.sum(row => row.span.frames())

  summed_so_far(program, rows, program.parts.size)
}

proof fn summed_so_far(program: Program, rows: [Airing], count: Int) {
  require has_no_repeats(rows),
    has_every_part(rows),
    program.is_made_of(rows),
    0 <= count <= program.parts.size
  claim program.parts[..count].sum(part => part.frames())
    == rows.sum(row => if row.place().number <= count { row.span.frames() } else { 0 })

  if count > 0 {
    summed_so_far(program, rows, count - 1)
    spec at = rows.find_where(row => row.place().number == count) else 0
    sum_differs_at(
      rows,
      at,
      row => if row.place().number <= count { row.span.frames() } else { 0 },
      row => if row.place().number <= count - 1 { row.span.frames() } else { 0 },
    )
  }
}

// No frame of the day is in two of a program's rows, so no air time is counted twice.
pub proof fn parts_never_overlap(rows: [Airing], one: Int, other: Int, frame: Label) {
  require is_complete(rows), 0 <= one < other < rows.size
  claim not (rows[one].span.has_frame(frame) and rows[other].span.has_frame(frame))

  spec opening = rows[rows.find_where(row => row.place().number == 1) else 0]
  if rows[one].place().number < rows[other].place().number {
    ends_before(rows, opening, rows[one], rows[other])
  } else {
    ends_before(rows, opening, rows[other], rows[one])
  }
}

proof fn ends_before(rows: [Airing], opening: Airing, earlier: Airing, later: Airing) {
  require is_complete(rows), rows.has(opening), rows.has(earlier), rows.has(later)
  require opening.place().number == 1, earlier.place().number < later.place().number
  decreases later.place().number

  spec origin = opening.span.in_point
  claim timecode.frames_between(origin, earlier.span.in_point)
    <= timecode.frames_between(origin, earlier.span.out_point)
    <= timecode.frames_between(origin, later.span.in_point)
    <= timecode.frames_between(origin, later.span.out_point)

  if earlier.place().number + 1 < later.place().number {
    spec previous =
      rows[rows.find_where(row => row.place().number == later.place().number - 1) else 0]
    ends_before(rows, opening, earlier, previous)
  } else if earlier.place().number > 1 {
    spec previous =
      rows[rows.find_where(row => row.place().number == earlier.place().number - 1) else 0]
    prove follows(origin, previous.span, earlier.span)
  }
}
