import ./helpers { programs_of }
import ./samples

test "each producer has one report, with their own programs in the log's order" {
  expect samples.reports()
      .map(own => "{own.producer}: {own.programs.map(program => program.title).join(", ")}")
    == [
      "ann@tv.example: Evening News, Late Review",
      "bob@tv.example: Garden Hour",
      "cy@tv.example: The Long Read",
    ]
}

test "the subject counts the flagged programs" {
  expect samples.reports().map(own => own.subject()) == [
    "Run-time report: 1 of 2 programs flagged",
    "Run-time report: 1 of 1 program flagged",
    "Run-time report: 0 of 1 program flagged",
  ]
}

test "labels and true elapsed time are in separate columns" {
  expect samples.reports()[0].plain_text() == """
    1 of 2 programs flagged.

                                 Label        Label        Label                True elapsed         Slot  Difference  Tolerance
    Program       Result  Slot   in           out          duration     Frames          time       length   (seconds)  (seconds)
    Evening News  ok      18:00  18:00:00;00  18:29:30;00  00:29:30;00   53046   0:29:29.968  0:29:30.000      -0.032      2.000
    Late Review   UNDER   23:30  23:30:00;00  00:14:31;10  00:44:31;10   80060   0:44:31.335  0:45:00.000     -28.665     10.000

    Labels are drop-frame timecode, which skips some frame numbers and isn't clock time.
    True elapsed time is the frame count times 1001/30000 seconds.
    Times are rounded to the millisecond here, but OVER and UNDER go by the exact time.

    """
}

test "a title can't break the table or control a terminal" {
  var own = copy samples.reports()[1]
  own.programs[0].title = "Two\nlines\u{1b}[2J"
  expect own.plain_text().lines()[4].starts_with("Two\u{fffd}lines\u{fffd}[2J  OVER ")
}

fn html_rows(own: Report) -> List<Text> {
  own.html().text().lines().filter(line => line.starts_with("<tr")).map(line => copy line)
}

test "the HTML table has the same cells, and colors only the flagged rows" {
  [_, fits, under] = html_rows(samples.reports()[0]) else panic("there are two programs")
  expect fits.starts_with("<tr>") and under.starts_with("<tr style=")
  cells = under.split_text("</td>").filter_map(cell => cell.cut_last('>').1)
  expect cells.join(" ").trim()
    == "Late Review UNDER 23:30 23:30:00;00 00:14:31;10 00:44:31;10 80060 0:44:31.335 0:45:00.000 -28.665 10.000"
}

// The words in each cell of a row, whose cells end with `closing_tag`.
fn html_cells(row: Str, closing_tag: Str) -> List<Text> {
  pieces = row.replace("<br>", " ").split_text(closing_tag).map(piece => copy piece)
  pieces[..pieces.size - 1].filter_map(
    piece => piece.cut_last('>').1.map(words => copy words.trim())
  )
}

test "the HTML table's headings say which cells are labels, and which is true elapsed time" {
  [heading_row, over] = html_rows(samples.reports()[1]) else panic("there's one program")
  headings = html_cells(heading_row, "</th>")
  cells = html_cells(over, "</td>")
  expect headings.size == cells.size
  expect List.filled_by(cells.size, index => "{headings[index]}: {cells[index]}") == [
    "Program: Garden Hour",
    "Result: OVER",
    "Slot: 18:30",
    "Label in: 18:30:00;00",
    "Label out: 18:58:12;15",
    "Label duration: 00:28:12;15",
    "Frames: 50723",
    "True elapsed time: 0:28:12.457",
    "Slot length: 0:28:00.000",
    "Difference (seconds): +12.457",
    "Tolerance (seconds): 5.000",
  ]
  expect over.starts_with("<tr style=")
}

test "the HTML part has the same summary and explanation as the plain text" {
  own = samples.reports()[each(0..3)]
  lines = own.plain_text().lines().map(line => copy line)
  html = own.html().text().replace("&#39;", "'")
  expect html.contains("<p>{lines[0]}</p>")
  expect html.contains("<p>{lines.last_items(3).join("\n")}</p>")
}

test "both parts have a row for each program, however many there are and however alike" {
  example = samples.reports()[0]
  own = Report { ..example, programs: example.programs.repeat(150) }
  expect own.summary() == "150 of 300 programs flagged"
  expect html_rows(own)[1..] == html_rows(example)[1..].repeat(150)

  rows = example.plain_text().lines()[4..6].join("\n") + "\n"
  expect own.plain_text().contains("(seconds)\n{rows.repeat(150)}\nLabels are")
}

test "a title can't add markup" {
  var own = copy samples.reports()[1]
  own.programs[0].title = "<b>Q&A"
  expect html_rows(own)[1].contains(">&lt;b&gt;Q&amp;A<")
}

// One of its parts crosses midnight, and so does one of its breaks.
fn report_in_parts() -> Report {
  log = """
    program,producer,slot,part,in,out
    Late Film,cy@tv.example,23:50,1 of 2,23:50:00;00,00:00:01;03
    Late Film,cy@tv.example,23:50,2 of 2,00:00:01;03,00:10:02;06
    The Match,cy@tv.example,22:55,1 of 2,22:55:00;02,23:55:00;02
    The Match,cy@tv.example,22:55,2 of 2,00:15:00;02,01:15:00;02
    """
  slots = "slot,length,tolerance\n22:55,1:00:00,5\n23:50,0:20:02.201,0"
  by_producer(programs_of(log, slots))[0]
}

test "each part has a line below its program's, which goes by the exact sum" {
  expect report_in_parts().plain_text() == """
    1 of 2 programs flagged.

                                  Label        Label        Label                True elapsed         Slot  Difference  Tolerance
    Program        Result  Slot   in           out          duration     Frames          time       length   (seconds)  (seconds)
    Late Film      ok      23:50  23:50:00;00  00:10:02;06  00:20:02;06   36030   0:20:02.201  0:20:02.201      +0.000      0.000
    - part 1 of 2                 23:50:00;00  00:00:01;03  00:10:01;03   18015   0:10:01.101
    - part 2 of 2                 00:00:01;03  00:10:02;06  00:10:01;03   18015   0:10:01.101
    The Match      OVER    22:55  22:55:00;02  01:15:00;02  02:00:00;00  215784   1:59:59.993  1:00:00.000   +3599.993      5.000
    - part 1 of 2                 22:55:00;02  23:55:00;02  01:00:00;00  107892   0:59:59.996
    - part 2 of 2                 00:15:00;02  01:15:00;02  01:00:00;00  107892   0:59:59.996

    Labels are drop-frame timecode, which skips some frame numbers and isn't clock time.
    True elapsed time is the frame count times 1001/30000 seconds.
    Times are rounded to the millisecond here, but OVER and UNDER go by the exact time.
    A program in parts is the exact sum of its parts, without the breaks.

    """
}

test "the HTML has the same part lines, and colors only a flagged program's own" {
  own = report_in_parts()
  rows = html_rows(own)[1..]
  expect rows.map(row => row.starts_with("<tr style=")) == [false, false, false, true, false, false]
  expect rows.map(row => html_cells(row, "</td>").join(" ").words().list().join(" "))
    == own.plain_text().lines()[4..10].map(line => line.words().list().join(" "))
  expect html_cells(rows[5], "</td>").join("|")
    == "- part 2 of 2|||00:15:00;02|01:15:00;02|01:00:00;00|107892|0:59:59.996|||"
  expect own.html().text().contains("exact time.\n{about_parts}</p>")
}

test "1 of 1 is reported just as a row with no part is" {
  log = samples.log_csv.replace("\n", ",1 of 1\n").replace("out,1 of 1", "out,part")
  reports = by_producer(programs_of(log, samples.schedule_csv))
  expect reports.map(own => own.plain_text() + own.html().text())
    == samples.reports().map(own => own.plain_text() + own.html().text())
}
