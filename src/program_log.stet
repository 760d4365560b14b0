// The day's log: a CSV file with the columns program, producer, slot, in and out, and perhaps part.
import ./address { Address }
import ./airing { Airing, Part, Span }
import ./program { Program, are_all_complete, are_programs_of, assemble }
import ./schedule { Schedule }
import ./sheet { Parsed, Row, Sheet }
import ./timecode { Label }
import ./timing

pub fn parse(text: Str, slots: Schedule) -> Parsed<List<Program>> {
  claim succeeds == has_only_complete_programs(text, slots)
  claim if succeeds {
    parse_airings(text, slots) returns rows and are_programs_of(result.contents, rows.contents)
  }

  claim if succeeds {
    every program in result.contents { program.is_believable() }
  }

  Parsed { contents: airings, wrapped_rows } = parse_airings(text, slots)
  Parsed { contents: assemble(airings), wrapped_rows }
}

pub spec fn has_only_complete_programs(text: Str, slots: Schedule) -> Bool {
  parse_airings(text, slots) returns rows and are_all_complete(rows.contents)
}

fn parse_airings(text: Str, slots: Schedule) -> Parsed<List<Airing>> {
  // Each row becomes one airing, in the same order.
  claim if succeeds {
    result.contents.size == sheet.row_count(text) and are_first_rows(result.contents, text, slots)
  }

  claim if succeeds {
    every aired in result.contents { aired.span.is_believable(aired.slot) }
  }

  var log =
    Sheet.open(text, ["program", "producer", "slot", "in", "out"], optional_columns: ["part"])
  var airings = List<Airing>()
  while log.next() {
    // The reader stays in step with the rows of `text`, as `next` requires.
    invariant log.text == text and log.is_in_place()
    invariant if log.mistakes.is_empty() {
      airings.size == log.rows_read and are_first_rows(airings, text, slots)
    }

    airings.push(parse_airing(log.row(), log.line(), slots)) catch e { log.reject(e) }
  }

  log.finish(airings)
}

// The slots that none of the programs is in, in the schedule's order.
pub fn unlogged_slots(programs: [Program], slots: Schedule) -> List<schedule.Entry> {
  claim every entry in result { slots.entries.values().has(entry) }
  claim every entry in slots.entries.values() { result.has(entry) != names_slot(programs, entry) }

  logged = Set.of(programs.map(program => program.slot.name))
  slots.entries.values().filter(entry => not logged.has(entry.slot.name))
}

pub spec fn names_slot(programs: [Program], entry: schedule.Entry) -> Bool {
  any program in programs { program.slot.name == entry.slot.name }
}

// Each airing was read from the row at its own position.
spec fn are_first_rows(airings: [Airing], text: Str, slots: Schedule) -> Bool {
  every i in 0..airings.size {
    any row: Row {
      row.is_at(text, i)
        and parse_airing(row, airings[i].line, slots) returns aired
        and aired == airings[i]
    }
  }
}

spec fn is_written_in(aired: Airing, row: Row, slots: Schedule) -> Bool {
  row.cell("program") returns title
    and title == aired.title
    and row.cell("producer") returns producer
    and Address.read(producer) == aired.producer
    and row.cell("slot") returns slot
    and slots.find(slot) == aired.slot
    and parse_label(row, "in") returns in_point
    and in_point == aired.span.in_point
    and parse_label(row, "out") returns out_point
    and out_point == aired.span.out_point
    and parse_part(row) returns part
    and part == aired.part
}

fn parse_airing(row: Row, line: Int, slots: Schedule) -> Airing {
  claim if succeeds {
    is_written_in(result, row, slots) and result.span.is_believable(result.slot)
  }

  // No other row is refused for its length.
  claim every aired: Airing {
    if is_written_in(aired, row, slots) and aired.span.is_believable(aired.slot) { succeeds }
  }

  title = row.cell("program")
  producer =
    Address.read(row.cell("producer")) else fail row.refuse("producer", "isn't a mail address")
  slot = slots.find(row.cell("slot")) else fail row.refuse("slot", "isn't in the schedule")
  span = Span { in_point: parse_label(row, "in"), out_point: parse_label(row, "out") }
  part = parse_part(row)
  if slot.is_overrun_too_far(span.frames()) {
    fail sheet.BadRow {
      message: "this runs more than {timing.max_overrun_hours} hours over its slot, so in and out may be swapped",
    }
  }

  Airing { line, title, producer, slot, span, part }
}

fn parse_label(row: Row, column: Str) -> Label {
  claim succeeds == (row.cell(column) returns cell and Label.parse(cell) returns _)
  claim if succeeds { result == Label.parse(row.cell(column)) }

  text = row.cell(column)
  Label.parse(text) catch e { fail row.refuse(column, e.message) }
}

fn parse_part(row: Row) -> Part? {
  claim if succeeds { result?.text() == row.optional_cell("part") }

  // If a misspelled heading were ignored, each part would be checked against the whole slot.
  if not row.has_column("part")
      and row.cells_under("part").filter_map(Part.parse).first() is some(stray) {
    fail sheet.BadRow { message: "\"{stray}\" looks like a part, but no column is headed \"part\"" }
  }

  text = try row.optional_cell("part")
  Part.parse(text) else fail row.refuse("part", "isn't a part, such as 2 of 3")
}
