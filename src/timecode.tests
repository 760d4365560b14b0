test "well-known labels have their well-known counts" {
  (text, frames) = each(
    ("00:00:00;00", 0),
    ("00:00:59;29", 1799),
    ("00:01:00;02", 1800),
    ("00:10:00;00", 17_982),
    ("01:00:00;00", 107_892),
    ("23:59:59;29", 2_589_407),
  )
  expect Label.parse(text).to_frames() == frames
  expect "{Label.from_frames(frames)}" == text
}

test "a label may have semicolons throughout" {
  expect Label.parse("10;20;30;15") == Label.parse("10:20:30;15")
}

test "a label that's badly written is refused" {
  text =
    each("", "10:00:00:00", "10:00;00;00", "1:00:00;00", "+1:00:00;00", "10:00:00;0x", "é:00:00;00")
  expect Label.parse(text) fails :malformed
}

test "a label that's out of range is refused" {
  text = each("24:00:00;00", "10:60:00;00", "10:00:60;00", "10:00:00;30")
  expect Label.parse(text) fails :out_of_range
}

test "every label of an hour is either skipped or the next frame" {
  hour = each(0, 23)
  var frames = hour * 107_892, skipped = 0
  for minute in 0..60 {
    for second in 0..60 {
      for frame in 0..30 {
        text = "{hour.zero_pad(2)}:{minute.zero_pad(2)}:{second.zero_pad(2)};{frame.zero_pad(2)}"
        if text.ends_with("00;00") or text.ends_with("00;01") {
          if text[4] != '0' {
            expect Label.parse(text) fails :skipped_frame
            skipped += 1
            continue
          }
        }

        expect Label.parse(text).to_frames() == frames
        expect "{Label.from_frames(frames)}" == text
        frames += 1
      }
    }
  }

  expect skipped == 108
}

test "the out point isn't counted, and may be past midnight" {
  (in_point, out_point, frames) = each(
    ("10:00:00;00", "10:00:00;00", 0),
    ("10:00:59;29", "10:01:00;02", 1),
    ("23:59:59;29", "00:00:00;00", 1),
    ("23:30:00;00", "00:30:00;00", 107_892),
  )
  expect frames_between(Label.parse(in_point), Label.parse(out_point)) == frames
}
