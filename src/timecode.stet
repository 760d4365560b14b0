// Drop-frame timecode at 30000/1001 frames a second. Labels count 30 frames to the second, and make
// up for that by skipping frames 00 and 01 at the start of nine minutes in every ten.

const frames_per_full_minute = 60 * 30
const frames_per_short_minute = frames_per_full_minute - 2
const frames_per_ten_minutes = frames_per_full_minute + 9 * frames_per_short_minute
pub const frames_per_day = 24 * 6 * frames_per_ten_minutes

// A number of frames since 00:00:00;00, or between two labels.
pub type Frames = Int where 0 <= it < frames_per_day

// The label of a frame that exists.
pub type Label {
  pub readonly hour: Int,
  pub readonly minute: Int,
  pub readonly second: Int,
  pub readonly frame: Int,
}
  where 0 <= hour < 24,
    0 <= minute < 60,
    0 <= second < 60,
    0 <= frame < 30,
    second > 0 or frame >= 2 or minute % 10 == 0

pub table LabelError | message: Str {
  malformed          | "isn't a drop-frame label, which is written HH:MM:SS;FF"
  out_of_range       | "is out of range: hours go up to 23, minutes and seconds to 59, and frames to 29"
  skipped_frame      | "names a frame that drop-frame timecode skips"
}

spec fn is_label(hour: Int, minute: Int, second: Int, frame: Int) -> Bool {
  is_in_range = 0 <= hour <= 23 and 0 <= minute <= 59 and 0 <= second <= 59 and 0 <= frame <= 29
  is_skipped = second == 0 and (frame == 0 or frame == 1) and minute % 10 != 0
  is_in_range and not is_skipped
}

pub fn Label.new(hour: Int, minute: Int, second: Int, frame: Int) -> Label {
  claim succeeds == is_label(hour, minute, second, frame)
  claim if succeeds {
    (result.hour, result.minute, result.second, result.frame) == (hour, minute, second, frame)
  }

  if not (0 <= hour < 24 and 0 <= minute < 60 and 0 <= second < 60 and 0 <= frame < 30) {
    fail LabelError.out_of_range
  }

  if second == 0 and frame < 2 and minute % 10 != 0 { fail LabelError.skipped_frame }
  Label { hour, minute, second, frame }
}

// Reads HH:MM:SS;FF or HH;MM;SS;FF. A colon before the frames marks non-drop timecode, which counts
// frames differently, so it's refused.
pub fn Label.parse(text: Str) -> Label {
  spec fields = (two_digits(text, 0), two_digits(text, 3), two_digits(text, 6), two_digits(text, 9))
  claim succeeds == (has_label_form(text) and is_label(fields.0, fields.1, fields.2, fields.3))
  claim if succeeds {
    (result.hour, result.minute, result.second, result.frame) == fields
  }

  bytes = text.bytes
  if bytes.size != 11 or bytes[2] is not ':' | ';' or bytes[5] != bytes[2] or bytes[8] != ';' {
    fail LabelError.malformed
  }

  Label.new(field(bytes[0..2]), field(bytes[3..5]), field(bytes[6..8]), field(bytes[9..11]))
}

fn field(digits: [u8]) -> Int {
  proved require digits.size == 2
  claim succeeds == (digits[0].is_digit() and digits[1].is_digit())
  claim if succeeds { result == two_digits(digits, 0) }

  digits.parse_digits(10) else fail LabelError.malformed
}

spec fn has_label_form(text: [u8]) -> Bool {
  text.size == 11
    and (text[2], text[5], text[8]) is (':', ':', ';') | (';', ';', ';')
    and every at in 0..11 { at % 3 == 2 or text[at].is_digit() }
}

spec fn two_digits(text: [u8], at: Int) -> Int {
  if 0 <= at < text.size - 1 { (Int(text[at]) - '0') * 10 + (Int(text[at + 1]) - '0') } else { 0 }
}

Label is Shown {
  fn text(self) -> Text {
    "{@hour.zero_pad(2)}:{@minute.zero_pad(2)}:{@second.zero_pad(2)};{@frame.zero_pad(2)}"
  }
}

pub fn Label.to_frames(self) -> Frames {
  claim (result == 0) == ((@hour, @minute, @second, @frame) == (0, 0, 0, 0))

  minutes = @hour * 60 + @minute
  skipped = 2 * (minutes - minutes / 10)
  minutes * frames_per_full_minute + @second * 30 + @frame - skipped
}

pub fn Label.from_frames(frames: Frames) -> Label {
  rest = frames % frames_per_ten_minutes
  short_minutes = if rest < frames_per_full_minute {
    0
  } else {
    (rest - 2) / frames_per_short_minute
  }

  minutes = frames / frames_per_ten_minutes * 10 + short_minutes
  in_minute = rest - short_minutes * frames_per_short_minute
  Label { hour: minutes / 60, minute: minutes % 60, second: in_minute / 30, frame: in_minute % 30 }
}

// Counts the frames from the in point up to, but not including, the out point. An out point that's
// earlier than the in point is on the next day.
pub fn frames_between(in_point: Label, out_point: Label) -> Frames {
  // Playing that many frames from the in point arrives at the out point.
  claim (in_point.to_frames() + result) % frames_per_day == out_point.to_frames()

  (out_point.to_frames() - in_point.to_frames()).floor_mod(frames_per_day)
}

pub proof fn conversions_undo_each_other(frames: Frames, label: Label) {
  claim Label.from_frames(frames).to_frames() == frames
  claim Label.from_frames(label.to_frames()) == label
}

pub proof fn a_label_reads_back(label: Label) { claim Label.parse(label.text()) == label }

// The label that a timecode generator shows next, as (hour, minute, second, frame).
spec fn next_label(label: Label) -> (Int, Int, Int, Int) {
  if label.frame < 29 {
    return (label.hour, label.minute, label.second, label.frame + 1)
  }

  if label.second < 59 { return (label.hour, label.minute, label.second + 1, 0) }
  if label.minute == 59 { return ((label.hour + 1) % 24, 0, 0, 0) }
  (label.hour, label.minute + 1, 0, if (label.minute + 1) % 10 == 0 { 0 } else { 2 })
}

// A round trip would hold for any numbering of the labels. This says that it's the right one.
pub proof fn labels_are_counted_in_order(label: Label, next: Label) {
  require (next.hour, next.minute, next.second, next.frame) == next_label(label)

  claim next.to_frames() == (label.to_frames() + 1) % frames_per_day
}
