import ./helpers { mistakes_in, programs_of }

const slots = "slot,length,tolerance\nquiz,0:22:00,2\nday,24:00:00,0\nfilm,0:20:02.201,0"

// The first row is on line 2.
fn programs_in(rows: Str) -> List<Program> {
  programs_of("program,producer,slot,part,in,out\n{rows}", slots)
}

fn Program.outline(self) -> Text {
  "{@title} {@producer} {@in_point()} {@out_point()} {@frames()} {@verdict().name}"
}

test "parts in any order are one program, at the place of the topmost and with its producer" {
  programs = programs_in("""
    Quiz,Ann@tv.example,quiz,2 of 3,20:10:00;00,20:17:00;02
    News,bob@tv.example,quiz,,20:08:00;02,20:09:00;02
    Quiz,ANN@tv.example,quiz,3 of 3,20:20:00;00,20:27:30;00
    Quiz,ann@tv.example,quiz,1 of 3,20:00:00;00,20:07:30;00
    """)
  expect programs.map(own => own.outline()) == [
    "Quiz Ann@tv.example 20:00:00;00 20:27:30;00 39560 fits",
    "News bob@tv.example 20:08:00;02 20:09:00;02 1798 under",
  ]
}

test "only rows with a part, and exactly the same title and slot, are joined" {
  programs = programs_in("""
    Quiz,ann@tv.example,quiz,,20:00:00;00,20:00:01;00
    Quiz,ann@tv.example,quiz,1 of 1,20:00:00;00,20:00:02;00
    quiz,ann@tv.example,quiz,1 of 1,20:00:00;00,20:00:03;00
    Quiz,ann@tv.example,day,1 of 1,20:00:00;00,20:00:04;00
    Quiz,ann@tv.example,quiz,,20:00:00;00,20:00:01;00
    """)
  expect programs.map(own => own.frames()) == [30, 60, 90, 120, 30]
}

test "the sum is exact, where rounding each part would put it a millisecond over" {
  programs = programs_in("""
    Film,cy@tv.example,film,1 of 2,23:50:00;00,00:00:01;03
    Film,cy@tv.example,film,2 of 2,00:00:01;03,00:10:02;06
    """)
  expect programs.map(own => own.outline())
    == ["Film cy@tv.example 23:50:00;00 00:10:02;06 36030 fits"]
}

test "a sum that's more than 12 hours over its slot is only flagged" {
  programs = programs_in("""
    Quiz,ann@tv.example,quiz,1 of 2,00:00:00;00,10:00:00;00
    Quiz,ann@tv.example,quiz,2 of 2,11:00:00;00,21:00:00;00
    """)
  expect programs.map(own => own.verdict()) == [:over]
}

test "a program shows only the first kind of mistake that applies, at its topmost row" {
  (cells, mistake) = each(
    (
      "ann 1 of 3,ann 1 of 4,bob 3 of 3,cy 2 of 3",
      "4: this part has a different producer than line 2",
    ),
    (
      "ann 1 of 3,ANN 1 of 3,ann 2 of 4,ann 2 of 2",
      "4: this part has a different total than line 2",
    ),
    ("ann 1 of 4,ann 2 of 4,ann 2 of 4,ann 1 of 4", "4: this part repeats line 3"),
    ("ann 1 of 1,ann 1 of 1,ann 1 of 1", "3: this part repeats line 2"),
    ("ann 5 of 5,ann 3 of 5,ann 1 of 5", "2: part 2 of 5 is missing"),
    ("ann 2 of 2", "2: part 1 of 2 is missing"),
    ("ann 1 of 3,ann 2 of 3", "2: part 3 of 3 is missing"),
    ("ann 3 of 3,ann 1 of 3,ann 2 of 3", "4: this part overlaps another, or is out of order"),
  )

  // Every row has the same points, so they all overlap too.
  rows = cells.split(',').map(cell => {
    (name, part) = cell.cut(' ')
    "Quiz,{name}@tv.example,quiz,{part else ""},20:00:00;00,20:07:30;00"
  })

  expect mistakes_in(() => programs_in(rows.join("\n"))) == [mistake]
}

test "parts whose numbers are swapped are out of order" {
  rows = """
    Quiz,ann@tv.example,quiz,2 of 2,20:00:00;00,20:07:30;00
    Quiz,ann@tv.example,quiz,1 of 2,20:10:00;00,20:17:00;02
    """
  expect mistakes_in(() => programs_in(rows))
    == ["2: this part overlaps another, or is out of order"]
}

test "a break may last from nothing to 12 hours, and the whole up to a frame short of a day" {
  (in_point, out_point, is_accepted) = each(
    ("02:00:00;00", "03:00:00;00", true),
    ("01:59:59;29", "03:00:00;00", false),
    ("14:00:00;01", "15:00:00;00", true),  // This break is 11:59:59.990 of real time.
    ("14:00:00;02", "15:00:00;00", false),
    ("13:00:00;00", "00:59:59;29", true),
    ("13:00:00;00", "01:00:00;00", false),
    ("13:00:00;00", "01:30:00;00", false),
    ("02:00:00;00", "02:00:00;00", true),
  )
  rows = """
    Feed,cy@tv.example,day,1 of 2,01:00:00;00,02:00:00;00
    Feed,cy@tv.example,day,2 of 2,{in_point},{out_point}
    """
  expect mistakes_in(() => programs_in(rows))
    == if is_accepted { [] } else { ["3: this part overlaps another, or is out of order"] }
}

test "mistakes between parts are in line order, and wait until no row has one of its own" {
  rows = """
    A,ann@tv.example,quiz,1 of 2,20:00:00;00,20:07:30;00
    B,ann@tv.example,quiz,1 of 2,20:00:00;00,20:07:30;00
    A,ann@tv.example,quiz,1 of 2,20:00:00;00,20:07:30;00
    """
  expect mistakes_in(() => programs_in(rows))
    == ["3: part 2 of 2 is missing", "4: this part repeats line 2"]
  expect mistakes_in(() => programs_in("{rows}\nC,ann,quiz,,20:00:00;00,20:07:30;00"))
    == [`5: producer "ann" isn't a mail address`]
}
