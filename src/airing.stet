// What one row of the log says: a program, or one part of it, went out between two points.
import ./address { Address }
import ./timecode { Frames, Label }
import ./timing { Slot }

// A stretch of air time with no break in it.
pub data Span { in_point: Label, out_point: Label }

pub fn Span.frames(self) -> Frames {
  claim (@in_point.to_frames() + result) % timecode.frames_per_day == @out_point.to_frames()

  timecode.frames_between(@in_point, @out_point)
}

pub spec fn Span.has_frame(self, frame: Label) -> Bool {
  timecode.frames_between(@in_point, frame) < @frames()
}

// The real length, frames * 1001/30000 s, is at most 12 hours longer than the slot.
pub spec fn Span.is_believable(self, slot: Slot) -> Bool {
  @frames() * 1001 * 1000 <= (slot.length + 12 * 60 * 60 * 1000) * 30_000
}

// That limit catches every swap of points where the row and its slot are under six hours.
pub proof fn a_swap_is_caught(span: Span, swapped: Span, slot: Slot) {
  require swapped == Span { in_point: span.out_point, out_point: span.in_point }
  require span.in_point != span.out_point

  spec longest = 6 * 60 * 60 * 1000 - 1000
  claim if timing.rounded_length(span.frames()) <= longest and slot.length <= longest {
    not swapped.is_believable(slot)
  }
}

const max_parts = 99

pub data Part { number: Int, total: Int } where 1 <= number <= total <= max_parts

pub Part is Shown {
  fn text(self) -> Text { "{@number} of {@total}" }
}

// Reads a part only as `text` writes it, so with no leading zeros and no other spacing.
pub fn Part.parse(text: Str) -> Part? {
  claim if result is some(part) { part.text() == text }

  (before, after) = text.cut_text(" of ")
  number = try before.parse_digits(10)
  total = try (try after).parse_digits(10)
  if not (1 <= number <= total <= max_parts) { return none }
  part = Part { number, total }
  if part.text() == text { part } else { none }
}

pub data Airing { line: Int, title: Text, producer: Address, slot: Slot, span: Span, part: Part? }

// A row with no part is the whole of its program.
pub fn Airing.place(self) -> Part { @part else Part { number: 1, total: 1 } }

pub spec fn Airing.is_part_of(self, title: Str, slot: Slot) -> Bool {
  @part is not none and @title == title and @slot == slot
}
