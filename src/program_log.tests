fn parse_rows(rows: Str) -> List<Program> {
  slots = Schedule.parse("slot,length,tolerance\nhour,1:00:00,1\nminute,0:01:00,0\n")
  parse("program,producer,slot,in,out\n{rows}", slots)
}

test "each program is checked against its own slot" {
  programs = parse_rows("""
    Film,ann@tv.example,hour,23:30:00;00,00:30:00;00
    Trail,bob@tv.example,minute,10:09:00;02,10:10:00;02
    Short,ann@tv.example,hour,10:00:00;00,10:00:00;00
    """)
  expect programs.map(program => (program.title[..], program.frames(), program.verdict()))
    == [("Film", 107_892, :fits), ("Trail", 1800, :over), ("Short", 0, :under)]
}

test "every bad row is reported, with its line" {
  rows = """
    A,ann@tv.example,hour,10:01:00;00,11:00:00;00
    B,ann@tv.example,hour,10:00:00;00,10:59:00;01
    Good,ann@tv.example,hour,10:00:00;00,10:50:00;01
    C,ann@tv.example,hour,10:00:00:00,11:00:00;00
    D,ann,hour,10:00:00;00,11:00:00;00
    E,ann@tv.example,Hour,10:00:00;00,11:00:00;00
     ,ann@tv.example,hour,10:00:00;00,11:00:00;00
    """
  var found = List<Text>()
  _ = parse_rows(rows) catch e {
    found = e.all.map(mistake => "{mistake.line}: {mistake.message}")
  }

  expect found == [
    `2: in "10:01:00;00" names a frame that drop-frame timecode skips`,
    `3: out "10:59:00;01" names a frame that drop-frame timecode skips`,
    `5: in "10:00:00:00" isn't a drop-frame label, which is written HH:MM:SS;FF`,
    `6: producer "ann" isn't a mail address`,
    `7: slot "Hour" isn't in the schedule`,
    "8: program is empty",
  ]
}
