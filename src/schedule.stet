// The slot schedule: a CSV file with the columns slot, length and tolerance.
import ./sheet { Parsed, Row, Sheet }
import ./timing { Slot }

// A slot, and the line of the file that it's on.
pub data Entry { slot: Slot, line: Int }

// The entries are in the file's order.
pub type Schedule { pub readonly entries: Map<Text, Entry> }
  claim every name, entry in @entries { entry.slot.name == name }

pub fn Schedule.parse(text: Str) -> Parsed<Schedule> {
  // Each row becomes one slot.
  claim if succeeds {
    result.contents.entries.size == sheet.row_count(text)
      and are_first_rows(result.contents.entries, text)
  }

  var file = Sheet.open(text, ["slot", "length", "tolerance"])
  var entries = Map<Text, Entry>()
  while file.next() {
    invariant file.text == text and file.is_in_place()
    invariant if file.mistakes.is_empty() {
      entries.size == file.rows_read and are_first_rows(entries, text)
    }

    {
      slot = parse_slot(file.row())
      if entries.has(slot.name) { fail file.row().refuse("slot", "is already in the schedule") }
      entries[slot.name] = Entry { slot, line: file.line() }
    } catch e {
      file.reject(e)
    }
  }

  file.finish(Schedule { entries })
}

// The slots are those of the file's first rows, each under its own name.
spec fn are_first_rows(entries: Map<Text, Entry>, text: Str) -> Bool {
  every i in 0..entries.size {
    any row: Row {
      row.is_at(text, i) and parse_slot(row) returns slot and entries.get(slot.name)?.slot == slot
    }
  }
}

pub fn Schedule.find(self, name: Str) -> Slot? {
  claim (result is not none) == @entries.has(name)
  claim if result is some(slot) { slot.name == name and slot == @entries[name].slot }

  @entries.get(name)?.slot
}

fn parse_slot(row: Row) -> Slot {
  claim if succeeds {
    result.name == row.cell("slot")
      and timing.parse_clock_time(row.cell("length")) == result.length
      and timing.parse_seconds(row.cell("tolerance")) == result.tolerance
  }

  name = row.cell("slot")
  length = timing.parse_clock_time(row.cell("length")) else fail row.refuse(
    "length",
    "isn't a clock time of up to a day, such as 0:29:30 or 0:29:30.500",
  )
  tolerance = timing.parse_seconds(row.cell("tolerance")) else fail row.refuse(
    "tolerance",
    "isn't a number of seconds of up to a day, such as 2 or 0.500",
  )
  Slot { name, length, tolerance }
}
