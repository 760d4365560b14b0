// The slot schedule: a CSV file with the columns slot, length and tolerance.
import ./sheet { Row }
import ./timing { Slot }

pub type Schedule { slots: Map<Text, Slot> }

pub fn Schedule.parse(text: Str) -> Schedule {
  var slots = Map<Text, Slot>()
  sheet.each_row(text, ["slot", "length", "tolerance"], row => {
    slot = parse_slot(row)
    if slots.has(slot.name) { fail row.refuse("slot", "is already in the schedule") }
    slots[slot.name] = slot
  })

  Schedule { slots }
}

pub fn Schedule.find(self, name: Str) -> Slot? { @slots.get(name) }

fn parse_slot(row: Row) -> Slot {
  name = row.cell("slot")
  length = timing.parse_clock_time(row.cell("length")) else fail row.refuse(
    "length",
    "isn't a clock time of up to a day, such as 0:29:30 or 0:29:30.500",
  )
  tolerance = timing.parse_seconds(row.cell("tolerance")) else fail row.refuse(
    "tolerance",
    "isn't a number of seconds of up to a day, such as 2 or 0.500",
  )
  Slot { name, length, tolerance }
}
