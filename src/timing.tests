test "a real length is shown to the nearest millisecond" {
  (frames, shown) = each(
    (0, "0:00:00.000"),
    (1, "0:00:00.033"),
    (2, "0:00:00.067"),
    (15, "0:00:00.501"),  // Exactly 500.5 ms.
    (1800, "0:01:00.060"),
    (107_892, "0:59:59.996"),  // An hour of labels is 3.6 ms short of an hour.
    (2_589_407, "23:59:59.880"),
  )
  expect format_clock_time(rounded_length(frames)) == shown
}

test "a length on the edge of the tolerance fits, and one frame more doesn't" {
  // 270 frames are exactly 9.009 s, and 330 are exactly 11.011 s.
  slot = Slot { name: "A", length: 10_010, tolerance: 1001 }
  expect [269, 270, 330, 331].map(frames => slot.verdict(frames)) == [:under, :fits, :fits, :over]
}

test "the verdict goes by the exact length, and not the rounded one" {
  // One frame is 33.37 ms, and two are 66.73 ms.
  expect Slot { name: "A", length: 33, tolerance: 0 }.verdict(1) == :over
  expect Slot { name: "A", length: 67, tolerance: 0 }.verdict(2) == :under
}

test "with a tolerance that's longer than the slot, nothing is under" {
  expect Slot { name: "A", length: 1000, tolerance: 5000 }.verdict(0) == :fits
}

expect parse_clock_time("0:30:00") == 1_800_000
expect parse_clock_time("01:02:03.5") == 3_723_500
expect parse_clock_time("24:00:00") == 86_400_000
expect parse_seconds("2") == 2000
expect parse_seconds("0.05") == 50

test "a clock time that's badly written is refused" {
  text = each(
    "",
    "30:00",
    "0:60:00",
    "0:00:60",
    "000:30:00",
    "0:5:00",
    "0:00:5",
    ":30:00",
    "00:30:00;00",
    "24:00:00.001",
    "-0:30:00",
  )
  expect parse_clock_time(text) is none
}

test "a number of seconds that's badly written is refused" {
  text = each("", "-1", "1.", ".5", "1.0005", "1.-5", "2s", "86400.001", "99999999999999999999")
  expect parse_seconds(text) is none
}

test "a time reads back as it was written" (ms: Millis) {
  expect parse_clock_time(format_clock_time(ms)) == ms
  expect parse_seconds(format_seconds(ms)) == ms
}
