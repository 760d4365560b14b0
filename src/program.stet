// A program, and how it's put together from the log's rows.
import ./address { Address }
import ./airing { Airing, Span }
import ./timecode { Frames, Label }
import ./timing { Slot, Verdict }

// `parts` is in the order of airing. A program with no breaks has just one.
pub type Program {
  pub title: Text,
  pub producer: Address,
  pub slot: Slot,
  pub readonly parts: List<Span>,
}
  claim @parts.size > 0 and @parts.sum(part => part.frames()) < timecode.frames_per_day

pub fn Program.in_point(self) -> Label { @parts[0].in_point }

pub fn Program.out_point(self) -> Label { @parts[@parts.size - 1].out_point }

pub fn Program.frames(self) -> Frames { @parts.sum(part => part.frames()) }

pub fn Program.verdict(self) -> Verdict { @slot.verdict(@frames()) }

pub fn Program.is_flagged(self) -> Bool {
  // The real length, frames * 1001/30000 s, is further from the slot's than the tolerance allows.
  spec frames = @parts.sum(part => part.frames())
  claim result == ((frames * 1001 * 1000 - @slot.length * 30_000).abs() > @slot.tolerance * 30_000)

  @verdict() is not :fits
}

// None of its rows is more than 12 hours longer than the slot.
pub spec fn Program.is_believable(self) -> Bool {
  every part in @parts { part.is_believable(@slot) }
}

pub fn assemble(take rows: List<Airing>) -> List<Program> {
  var programs = List<Program>()
  for row in take rows { programs.push(by_itself(row)) }
  programs
}

fn by_itself(take row: Airing) -> Program {
  Airing { title, producer, slot, span, .. } = take row
  Program { title, producer, slot, parts: [span] }
}
