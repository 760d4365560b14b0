import random
import ./helpers { mistakes_in }

fn two_slots() -> Schedule {
  Schedule.parse("slot,length,tolerance\nhour,1:00:00,1\nminute,0:01:00,0\n").contents
}

fn parse_rows(rows: Str) -> List<Program> {
  parse("program,producer,slot,in,out\n{rows}", two_slots()).contents
}

test "each program is checked against its own slot" {
  programs = parse_rows("""
    Film,ann@tv.example,hour,23:30:00;00,00:30:00;00
    Trail,bob@tv.example,minute,10:09:00;02,10:10:00;02
    Short,ann@tv.example,hour,10:00:00;00,10:00:00;00
    """)
  expect programs.map(program => (program.title[..], program.frames(), program.verdict()))
    == [("Film", 107_892, :fits), ("Trail", 1800, :over), ("Short", 0, :under)]
}

test "every bad row is reported, with its line" {
  rows = """
    A,ann@tv.example,hour,10:01:00;00,11:00:00;00
    B,ann@tv.example,hour,10:00:00;00,10:59:00;01
    Good,ann@tv.example,hour,10:00:00;00,10:50:00;01
    C,ann@tv.example,hour,10:00:00:00,11:00:00;00
    D,ann,hour,10:00:00;00,11:00:00;00
    E,ann@tv.example,Hour,10:00:00;00,11:00:00;00
     ,ann@tv.example,hour,10:00:00;00,11:00:00;00
    F,ann@tv.example,hour,11:00:00;00,10:00:00;00
    G,ann,hour,11:00:00;00,10:00:00;00
    """
  expect mistakes_in(() => parse_rows(rows)) == [
    `2: in "10:01:00;00" names a frame that drop-frame timecode skips`,
    `3: out "10:59:00;01" names a frame that drop-frame timecode skips`,
    `5: in "10:00:00:00" isn't a drop-frame label, which is written HH:MM:SS;FF`,
    `6: producer "ann" isn't a mail address`,
    `7: slot "Hour" isn't in the schedule`,
    "8: program is empty",
    "9: this runs more than 12 hours over its slot, so in and out may be swapped",
    `10: producer "ann" isn't a mail address`,
  ]
}

// With so few values, rows often share a title, a producer, a slot or everything.
type Choice = Int where 0 <= it <= 1
data Entry { title: Choice, producer: Choice, slot: Choice, in_point: Choice, out_point: Choice }

// The cells for program, producer, slot, in and out.
fn Entry.cells(self) -> List<Text> {
  [
    ["News", "Film, part 2"][@title],
    ["ann@tv.example", "Ann@tv.example"][@producer],
    ["hour", "minute"][@slot],
    ["10:00:00;00", "23:59:00;02"][@in_point],
    ["10:00:00;00", "11:00:00;00"][@out_point],
  ]
}

fn cells_of(shown: Program) -> List<Text> {
  [shown.title, "{shown.producer}", shown.slot.name, "{shown.in_point()}", "{shown.out_point()}"]
}

test "each row becomes one program, whatever the order of the columns" (
  entries: List<Entry?>,
  seed: Int,
) {
  var order: List<Int> = [0, 1, 2, 3, 4], rng = random.new(seed)
  rng.shuffle(edit order)
  var text = order.map(index => ["program", "producer", "slot", "in", "out"][index]).join(",")
  for entry in entries {
    cells: List<Text> = entry?.cells() else List.filled(5, "")
    text.add("\n" + order.map(index => "\"{cells[index]}\"").join(","))
  }

  expect parse(text, two_slots()).contents.map(cells_of)
    == entries.filter_map(entry => entry?.cells())
}

test "a repeat showing is a program of its own, even if its whole row is the same" {
  programs = parse_rows("News,ann@tv.example,hour,10:00:00;00,11:00:00;00\n".repeat(300))
  expect programs.size == 300 and programs.all(program => program == programs[0])
}

test "a part is checked after the out point, and before the row's length" {
  log = """
    part,program,producer,slot,in,out
    2/3,A,ann@tv.example,hour,10:00:00;00,11:00:00;00
    2/3,B,ann@tv.example,hour,10:00:00;00,11:01:00;00
    0 of 1,C,ann@tv.example,hour,11:00:00;00,10:00:00;00
    1 of 1,D,ann@tv.example,hour,11:00:00;00,10:00:00;00
    """
  expect mistakes_in(() => parse(log, two_slots())) == [
    `2: part "2/3" isn't a part, such as 2 of 3`,
    `3: out "11:01:00;00" names a frame that drop-frame timecode skips`,
    `4: part "0 of 1" isn't a part, such as 2 of 3`,
    "5: this runs more than 12 hours over its slot, so in and out may be swapped",
  ]
}

test "the part column's heading and cells may have space around them, and a cell may be empty" {
  (cell, part) = each(("", ""), (" ", ""), ("\u{200b}", ""), (" 2 of 3\u{a0}", "2 of 3"))
  log = "program,producer,slot,in,out, Part\nA,ann@tv.example,hour,10:00:00;00,11:00:00;00,{cell}"
  expect parse_airings(log, two_slots()).contents.map(aired => aired.part?.text() else "") == [part]
}

test "two part columns are a mistake, as two of any other column that's used are" {
  repeated = mistakes_in(() => parse("program,producer,slot,in,out,part,PART", two_slots()))
  expect repeated.size == 1
    and repeated == mistakes_in(() => parse("program,producer,slot,in,out,out", two_slots()))
}

// Headings other than `part` itself.
table Heading   | text: Str      | begins_with_part: Bool {
  plural        | "parts"        | true
  numbered      | "Part No"      | true
  shouted       | " PART# "      | true
  has_invisible | "part\u{200b}" | true
  partner       | "Partner"      | true
  episode       | "episode"      | false
  has_it_inside | "Department"   | false
  cut_short     | "par"          | false
  unnamed       | ""             | false
}

table Cell     | text: Str        | part: Str? {
  first        | "1 of 2"         | "1 of 2"
  only         | "1 of 1"         | "1 of 1"
  padded       | " 9 of 99\u{a0}" | "9 of 99"
  empty        | ""               | none
  studio       | "Studio 1"       | none
  past_the_end | "3 of 2"         | none
  zero_padded  | "01 of 2"        | none
}

data Column { heading: Heading, cell: Cell }

test "a row is refused exactly when it gives a part that would otherwise be ignored" (
  left: List<Column>,
  right: List<Column>,
) {
  has_part_column = each(false, true)
  var headings: List<Text> = ["program,producer,slot,in,out"]
  var cells: List<Text> = ["Quiz,ann@tv.example,hour,10:00:00;00,10:30:00;00"]
  if has_part_column {
    headings.push("part")
    cells.push("")
  }

  headings =
    left.map(own => copy own.heading.text) + headings + right.map(own => copy own.heading.text)
  cells = left.map(own => copy own.cell.text) + cells + right.map(own => copy own.cell.text)

  var expected = List<Text>()
  for own in left + right {
    if not has_part_column and own.heading.begins_with_part and own.cell.part is some(part) {
      expected.push("2: \"{part}\" looks like a part, but no column is headed \"part\"")
      break
    }
  }

  expect mistakes_in(() => parse("{headings.join(",")}\n{cells.join(",")}", two_slots()))
    == expected
}

test "a part with no column of its own is judged where a row's part is" {
  log = """
    parts,program,producer,slot,in,out
    1 of 2,A,ann@tv.example,hour,10:00:00;00,11:01:00;00
    2 of 2,A,ann@tv.example,hour,11:00:00;00,10:00:00;00
    """
  expect mistakes_in(() => parse(log, two_slots())) == [
    `2: out "11:01:00;00" names a frame that drop-frame timecode skips`,
    `3: "2 of 2" looks like a part, but no column is headed "part"`,
  ]
}

test "other columns are still ignored, and so is any column beside a part column" {
  drama = """
    program,producer,slot,in,out,episode,Partner
    Drama,ann@tv.example,hour,10:00:00;00,11:00:00;00,2 of 6,Studio 1
    """
  quiz = """
    program,producer,slot,in,out,part,Part of series
    Quiz,ann@tv.example,hour,10:00:00;00,10:30:00;00,1 of 2,4 of 6
    Quiz,ann@tv.example,hour,10:35:00;02,11:05:00;02,2 of 2,4 of 6
    """
  expect parse(each(drama, quiz), two_slots()).contents.map(own => own.frames()) == [107_892]
}
