import ./helpers { mistakes_in }

test "columns are found by name, as a spreadsheet saves them" {
  schedule = Schedule.parse(
    "\u{feff}Tolerance,Note, Slot ,Length\r\n0.5,live,\"Six, late\", 0:29:30 \r\n,,,\r\n"
  ).contents
  expect schedule.find("Six, late") == Slot { name: "Six, late", length: 1_770_000, tolerance: 500 }
  expect schedule.find("Six") is none
}

test "every bad row is reported, with its line" {
  text = """
    slot,length,tolerance
    A,0:30:00,2
    A,0:15:00,2

    B,00:30:00;00,2
    C,0:30:00,-2
    ,0:30:00,2
    """
  expect mistakes_in(() => Schedule.parse(text)) == [
    `3: slot "A" is already in the schedule`,
    `5: length "00:30:00;00" isn't a clock time of up to a day, such as 0:29:30 or 0:29:30.500`,
    `6: tolerance "-2" isn't a number of seconds of up to a day, such as 2 or 0.500`,
    "7: slot is empty",
  ]
}

expect mistakes_in(() => Schedule.parse("slot,length\nA,0:30:00"))
  == ["1: there's no column named tolerance"]

expect mistakes_in(() => Schedule.parse("")).size == 3

test "broken CSV is reported after the mistakes above it" {
  expect mistakes_in(() => Schedule.parse("slot,length,tolerance\nA,0:30:00,\nB,0:30:00\n"))
    == ["2: tolerance is empty", "3: a row has a different number of cells than the header"]
}

test "a blank row is ignored wherever it is, and however many cells it has" {
  blank = each("", " ", "\u{a0}", ",", ",,", " , ,\t, ,")
  text = "{blank}\nslot,length,tolerance\n{blank}\nA,0:30:00,2\n{blank}\n"
  expect Schedule.parse(text).contents.entries.keys() == ["A"]
  expect mistakes_in(() => Schedule.parse("{text}B,0:30:00,")) == ["6: tolerance is empty"]
}

test "a heading may be repeated only if its column isn't used" {
  expect mistakes_in(() => Schedule.parse("Note,slot,length,tolerance,note,Note\n,A,0:30:00,2,,"))
    == []
  expect mistakes_in(() => Schedule.parse("slot,length,tolerance,Length\nA,0:30:00,2,0:15:00"))
    == ["1: two columns have the same name"]
}

test "any space around a heading or a cell is ignored" {
  schedule = Schedule.parse("slot\u{a0},length,tolerance\n\u{a0}A\u{a0},0:30:00,2").contents
  expect schedule.find("A") is not none
}

test "nothing below a row with too many cells, or a stray quote, is checked" {
  (row, message) = each(
    ("A,0:30:00,0,5", "a row has a different number of cells than the header"),
    ("\"A,0:30:00,2", "a quote isn't closed"),
  )
  expect mistakes_in(() => Schedule.parse("slot,length,tolerance\n{row}\nB,,\n"))
    == ["2: {message}"]
}

test "a cell is empty if it has only what a blank row may have" {
  blank = each("\u{a0}", "\u{200b}", " \u{feff} ", "\u{2060}")
  expect mistakes_in(() => Schedule.parse("slot,length,tolerance\n{blank},,\n{blank},0:30:00,2"))
    == ["3: slot is empty"]
}
