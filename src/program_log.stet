// The day's log: a CSV file with the columns program, producer, slot, in and out.
import ./address { Address }
import ./schedule { Schedule }
import ./sheet { Row }
import ./timecode { Frames, Label }
import ./timing { Slot, Verdict }

pub data Program { title: Text, producer: Address, slot: Slot, in_point: Label, out_point: Label }

pub fn Program.frames(self) -> Frames { timecode.frames_between(@in_point, @out_point) }

pub fn Program.verdict(self) -> Verdict { @slot.verdict(@frames()) }

pub fn Program.is_flagged(self) -> Bool {
  // The real length, frames * 1001/30000 s, is further from the slot's than the tolerance allows.
  claim result
    == ((@frames() * 1001 * 1000 - @slot.length * 30_000).abs() > @slot.tolerance * 30_000)

  @verdict() is not :fits
}

pub fn parse(text: Str, slots: Schedule) -> List<Program> {
  var programs = List<Program>()
  sheet.each_row(text, ["program", "producer", "slot", "in", "out"], row => {
    programs.push(parse_program(row, slots))
  })

  programs
}

fn parse_program(row: Row, slots: Schedule) -> Program {
  title = row.cell("program")
  producer =
    Address.read(row.cell("producer")) else fail row.refuse("producer", "isn't a mail address")
  slot = slots.find(row.cell("slot")) else fail row.refuse("slot", "isn't in the schedule")
  Program {
    title,
    producer,
    slot,
    in_point: parse_label(row, "in"),
    out_point: parse_label(row, "out"),
  }
}

fn parse_label(row: Row, column: Str) -> Label {
  text = row.cell(column)
  Label.parse(text) catch e { fail row.refuse(column, e.message) }
}
