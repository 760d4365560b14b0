// Real clock time, and how a program's length compares with its slot.
import ./timecode { Frames }

const ms_per_hour = 60 * 60 * 1000
const ms_per_day = 24 * ms_per_hour

// A frame lasts 1001/30000 s, so a real length is a whole number of ticks of 1/30000 s.
const ticks_per_frame = 1001
const ticks_per_ms = 30

// Clock time in milliseconds. Labels can't measure more than a day.
pub type Millis = Int where 0 <= it <= ms_per_day

pub data Slot { name: Text, length: Millis, tolerance: Millis }

pub type Verdict = under | fits | over

// The real length to the nearest millisecond, with a half rounded up. It's only for display.
pub fn rounded_length(frames: Frames) -> Millis {
  // In seconds: result/1000 - 1/2000 <= frames * 1001/30000 < result/1000 + 1/2000.
  claim (2 * result - 1) * 30_000 <= frames * 1001 * 2000 < (2 * result + 1) * 30_000

  (frames * ticks_per_frame + ticks_per_ms / 2) / ticks_per_ms
}

pub fn Slot.verdict(self, frames: Frames) -> Verdict {
  // These compare frames * 1001/30000 s with ms/1000 s, cross-multiplied.
  claim (result is :over) == (frames * 1001 * 1000 > (@length + @tolerance) * 30_000)
  claim (result is :under) == (frames * 1001 * 1000 < (@length - @tolerance) * 30_000)

  excess = @excess_ticks(frames)
  allowed = @tolerance * ticks_per_ms
  if excess > allowed { :over } else if excess < -allowed { :under } else { :fits }
}

// Labels can't tell swapped points from a program that crosses midnight, so a length that's further
// over its slot than this is taken for a swap.
pub const max_overrun_hours = 12

pub fn Slot.is_overrun_too_far(self, frames: Frames) -> Bool {
  @excess_ticks(frames) > max_overrun_hours * ms_per_hour * ticks_per_ms
}

fn Slot.excess_ticks(self, frames: Frames) -> Int {
  frames * ticks_per_frame - @length * ticks_per_ms
}

// Labels can't tell a part that starts too early from one on the next day, so a break that's longer
// than this is taken for an overlap.
const max_break_hours = 12

pub fn is_too_long_for_a_break(frames: Frames) -> Bool {
  frames * ticks_per_frame > max_break_hours * ms_per_hour * ticks_per_ms
}

// Nobody is told that a program fits beside figures that say it doesn't, or is flagged beside
// figures that are inside the tolerance. Only on the very edge can the figures go either way.
pub proof fn verdict_agrees_with_what_is_shown(slot: Slot, frames: Frames) {
  spec difference = rounded_length(frames) - slot.length
  claim match slot.verdict(frames) {
    :over => difference >= slot.tolerance
    :fits => -slot.tolerance <= difference <= slot.tolerance
    :under => difference <= -slot.tolerance
  }
}

// Reads H:MM:SS or HH:MM:SS, with up to three decimals.
pub fn parse_clock_time(text: Str) -> Millis? {
  [hours, minutes, seconds] = text.split(':').list() else return none
  if hours.size > 2 or minutes.size != 2 or seconds.cut('.').0.size != 2 { return none }
  hour = try parse_up_to(hours, 24)
  minute = try parse_up_to(minutes, 59)
  ms = try parse_seconds(seconds)
  if ms >= 60_000 { return none }
  Millis.of((hour * 60 + minute) * 60_000 + ms)
}

// Reads a number of seconds, with up to three decimals.
pub fn parse_seconds(text: Str) -> Millis? {
  (whole, fraction) = text.cut('.')
  decimals = fraction else "0"
  if decimals.size is not 1..=3 { return none }
  seconds = try parse_up_to(whole, ms_per_day / 1000)
  Millis.of(seconds * 1000 + try parse_up_to(decimals.pad_end(3, '0'), 999))
}

fn parse_up_to(digits: Str, most: Int) -> Int? {
  number = try digits.parse_digits(10)
  if number <= most { number } else { none }
}

// Writes H:MM:SS.mmm.
pub fn format_clock_time(ms: Millis) -> Text {
  claim parse_clock_time(result) == ms

  minutes = ms / 60_000
  proof clock_time_reads_back(minutes / 60, minutes % 60, ms % 60_000)
  "{minutes / 60}:{(minutes % 60).zero_pad(2)}:{format_seconds(ms % 60_000).pad_start(6, '0')}"
}

pub fn format_seconds(ms: Millis) -> Text {
  claim parse_seconds(result) == ms

  "{ms / 1000}.{(ms % 1000).zero_pad(3)}"
}

proof fn clock_time_reads_back(hour: Int, minute: Int, ms: Millis) {
  require 0 <= hour <= 24, 0 <= minute < 60, ms < 60_000
  require (hour * 60 + minute) * 60_000 + ms <= ms_per_day
  claim parse_clock_time("{hour}:{minute.zero_pad(2)}:{format_seconds(ms).pad_start(6, '0')}")
    == (hour * 60 + minute) * 60_000 + ms

  number_reads_back(hour, 0)
  number_reads_back(minute, 2)
  padded_seconds_read_back(ms)
  spec hours = "{hour}"
  spec minutes = minute.zero_pad(2)
  spec seconds = format_seconds(ms).pad_start(6, '0')
  prove hours.size <= 2 and decimal(minute).size <= 2 and minutes.size == 2
  prove not hours.has(':') and not minutes.has(':')
  parts_join(hours.bytes + [':'] + minutes.bytes, ':', seconds)
}

proof fn padded_seconds_read_back(ms: Millis) {
  require ms < 60_000

  spec text = format_seconds(ms).pad_start(6, '0')
  claim not text.has(':') and text.cut('.').0.size == 2
  claim parse_seconds(text) == ms

  number_reads_back(ms / 1000, 2)
  number_reads_back(ms % 1000, 3)
  prove decimal(ms / 1000).size <= 2 and decimal(ms % 1000).size <= 3
  prove format_seconds(ms).size == decimal(ms / 1000).size + 4
  prove every c in format_seconds(ms).bytes { c < 128 }
  prove format_seconds(ms).char_count() == format_seconds(ms).size
  prove text.bytes == zero_padded(ms / 1000, 2) + ['.'] + zero_padded(ms % 1000, 3)
}
