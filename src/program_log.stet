// The day's log: a CSV file with the columns program, producer, slot, in and out.
import ./address { Address }
import ./schedule { Schedule }
import ./sheet { Row, Sheet }
import ./timecode { Frames, Label }
import ./timing { Slot, Verdict }

pub data Program { title: Text, producer: Address, slot: Slot, in_point: Label, out_point: Label }

pub fn Program.frames(self) -> Frames {
  claim (@in_point.to_frames() + result) % timecode.frames_per_day == @out_point.to_frames()

  timecode.frames_between(@in_point, @out_point)
}

pub fn Program.verdict(self) -> Verdict { @slot.verdict(@frames()) }

pub fn Program.is_flagged(self) -> Bool {
  // The real length, frames * 1001/30000 s, is further from the slot's than the tolerance allows.
  claim result
    == ((@frames() * 1001 * 1000 - @slot.length * 30_000).abs() > @slot.tolerance * 30_000)

  @verdict() is not :fits
}

// The real length, frames * 1001/30000 s, is at most 12 hours longer than the slot.
pub spec fn Program.is_believable(self) -> Bool {
  @frames() * 1001 * 1000 <= (@slot.length + 12 * 60 * 60 * 1000) * 30_000
}

// That limit catches every swap of points where the program and its slot are under six hours.
pub proof fn a_swap_is_caught(program: Program, swapped: Program) {
  require swapped == Program { ..program, in_point: program.out_point, out_point: program.in_point }
  require program.in_point != program.out_point

  spec longest = 6 * 60 * 60 * 1000 - 1000
  claim if timing.rounded_length(program.frames()) <= longest and program.slot.length <= longest {
    not swapped.is_believable()
  }
}

pub fn parse(text: Str, slots: Schedule) -> List<Program> {
  // Each row becomes one program, in the same order.
  claim if succeeds {
    result.size == sheet.row_count(text) and are_first_rows(result, text, slots)
  }

  claim if succeeds {
    every program in result { program.is_believable() }
  }

  var log = Sheet.open(text, ["program", "producer", "slot", "in", "out"])
  var programs = List<Program>()
  while log.next() {
    // The reader stays in step with the rows of `text`, as `next` requires.
    invariant log.text == text and log.is_in_place()
    invariant if log.mistakes.is_empty() {
      programs.size == log.rows_read and are_first_rows(programs, text, slots)
    }

    programs.push(parse_program(log.row(), slots)) catch e { log.reject(e) }
  }

  programs
}

// The slots that none of the programs is in, in the schedule's order.
pub fn unlogged_slots(programs: [Program], slots: Schedule) -> List<schedule.Entry> {
  claim every entry in result { slots.entries.values().has(entry) }
  claim every entry in slots.entries.values() { result.has(entry) != names_slot(programs, entry) }

  logged = Set.of(programs.map(program => program.slot.name))
  slots.entries.values().filter(entry => not logged.has(entry.slot.name))
}

pub spec fn names_slot(programs: [Program], entry: schedule.Entry) -> Bool {
  any program in programs { program.slot.name == entry.slot.name }
}

// Each program was read from the row at its own position.
spec fn are_first_rows(programs: [Program], text: Str, slots: Schedule) -> Bool {
  every i in 0..programs.size {
    any row: Row {
      row.is_at(text, i) and parse_program(row, slots) returns program and program == programs[i]
    }
  }
}

spec fn Program.is_written_in(self, row: Row, slots: Schedule) -> Bool {
  row.cell("program") returns title
    and title == @title
    and row.cell("producer") returns producer
    and Address.read(producer) == @producer
    and row.cell("slot") returns slot
    and slots.find(slot) == @slot
    and parse_label(row, "in") returns in_point
    and in_point == @in_point
    and parse_label(row, "out") returns out_point
    and out_point == @out_point
}

fn parse_program(row: Row, slots: Schedule) -> Program {
  claim if succeeds { result.is_written_in(row, slots) and result.is_believable() }

  // No other row is refused for its length.
  claim every program: Program {
    if program.is_written_in(row, slots) and program.is_believable() { succeeds }
  }

  title = row.cell("program")
  producer =
    Address.read(row.cell("producer")) else fail row.refuse("producer", "isn't a mail address")
  slot = slots.find(row.cell("slot")) else fail row.refuse("slot", "isn't in the schedule")
  program = Program {
    title,
    producer,
    slot,
    in_point: parse_label(row, "in"),
    out_point: parse_label(row, "out"),
  }

  if slot.is_overrun_too_far(program.frames()) {
    fail sheet.BadRow {
      message: "this runs more than {timing.max_overrun_hours} hours over its slot, so in and out may be swapped",
    }
  }

  program
}

fn parse_label(row: Row, column: Str) -> Label {
  claim succeeds == (row.cell(column) returns cell and Label.parse(cell) returns _)
  claim if succeeds { result == Label.parse(row.cell(column)) }

  text = row.cell(column)
  Label.parse(text) catch e { fail row.refuse(column, e.message) }
}
