// One producer's report, and its wording.
import markup
import unicode
import ./address { Address }
import ./airing { Part, Span }
import ./program { Program }
import ./timecode { Frames, Label }
import ./timing { Verdict, format_clock_time, format_seconds }

pub data Report { producer: Address, programs: List<Program> }

// The reports are in the order in which the log first names their producers.
pub fn by_producer(programs: [Program]) -> List<Report> {
  claim every report in result { report.is_whole(programs) }

  claim every program in programs {
    any report in result { report.producer.is_same_person(program.producer) }
  }

  claim is_one_each(result)

  groups = programs.group_by(program => program.producer.person())
  var reports = List<Report>()
  for _, own in take groups {
    reports.push(Report { producer: own[0].producer, programs: own })
  }

  reports
}

// It has all of its producer's programs in the log's order, and nobody else's, and it's addressed
// as the first of them is.
pub spec fn Report.is_whole(self, log: [Program]) -> Bool {
  @programs == log.filter(program => program.producer.is_same_person(@producer))
    and @programs.size > 0
    and @producer == @programs[0].producer
}

// No producer has two of the reports.
pub spec fn is_one_each(reports: [Report]) -> Bool {
  opaque
  every i in 0..reports.size {
    every j in 0..i { not reports[i].producer.is_same_person(reports[j].producer) }
  }
}

pub fn Report.summary(self) -> Text {
  flagged = @programs.count(program => program.is_flagged())
  "{flagged} of {@programs.size.with_noun("program", "programs")} flagged"
}

pub fn Report.subject(self) -> Text { "Run-time report: {@summary()}" }

table Column | group: Str     | heading: Str | align: unicode.Align {
  title      | ""             | "Program"    | :left
  result     | ""             | "Result"     | :left
  slot       | ""             | "Slot"       | :left
  in_point   | "Label"        | "in"         | :left
  out_point  | "Label"        | "out"        | :left
  duration   | "Label"        | "duration"   | :left
  frames     | ""             | "Frames"     | :right
  real       | "True elapsed" | "time"       | :right
  allotted   | "Slot"         | "length"     | :right
  difference | "Difference"   | "(seconds)"  | :right
  tolerance  | "Tolerance"    | "(seconds)"  | :right
}

fn Column.cell(self, program: Program) -> Text {
  // The real length and the slot's limits, in 1/30000 of a millisecond.
  spec exact = program.frames() * 1001 * 1000
  spec longest = (program.slot.length + program.slot.tolerance) * 30_000
  spec shortest = (program.slot.length - program.slot.tolerance) * 30_000

  // What a producer reads in these cells is true of the program.
  claim if self is :result {
    result == if exact > longest { "OVER" } else if exact < shortest { "UNDER" } else { "ok" }
  }

  claim if self is :real {
    timing.parse_clock_time(result) is some(ms) and (ms * 30_000 - exact).abs() <= 15_000
  }

  claim if self is :in_point { Label.parse(result) == program.parts.first()?.in_point }
  claim if self is :out_point { Label.parse(result) == program.parts.last()?.out_point }

  match self {
    :title => program.title
    :result => result_word(program.verdict())
    :slot => program.slot.name
    :in_point | :out_point | :duration | :frames | :real =>
      @measure(program.in_point(), program.out_point(), program.frames())
    :allotted => format_clock_time(program.slot.length)
    :difference => format_difference(timing.rounded_length(program.frames()), program.slot.length)
    :tolerance => format_seconds(program.slot.tolerance)
  }
}

fn Column.part_cell(self, part: Part, span: Span) -> Text {
  claim if self is :real {
    timing.parse_clock_time(result) is some(ms)
      and (ms * 30_000 - span.frames() * 1001 * 1000).abs() <= 15_000
  }

  claim if self is :in_point { Label.parse(result) == span.in_point }
  claim if self is :out_point { Label.parse(result) == span.out_point }

  if self is :title { return "- part {part}" }
  @measure(span.in_point, span.out_point, span.frames())
}

// What this column shows of some air time, which is a whole program or one of its parts. The
// columns that aren't about air time show nothing.
fn Column.measure(self, in_point: Label, out_point: Label, frames: Frames) -> Text {
  match self {
    :in_point => "{in_point}"
    :out_point => "{out_point}"
    :duration => "{Label.from_frames(frames)}"
    :frames => "{frames}"
    :real => format_clock_time(timing.rounded_length(frames))
    :title | :result | :slot | :allotted | :difference | :tolerance => ""
  }
}

fn program_line(program: Program) -> List<Text> { Column.all.map(column => column.cell(program)) }

fn has_part_lines(program: Program) -> Bool { program.parts.size > 1 }

// The cells of each line below the program's own.
fn part_lines(program: Program) -> List<List<Text>> {
  // Each line shows its own part.
  claim every i in 0..result.size {
    every column: Column {
      part = Part { number: i + 1, total: program.parts.size }
      result[i][Int(column)] == column.part_cell(part, program.parts[i])
    }
  }

  if not has_part_lines(program) { return [] }
  List.filled_by(program.parts.size, index => {
    part = Part { number: index + 1, total: program.parts.size }
    Column.all.map(column => column.part_cell(part, program.parts[index]))
  })
}

table result_word(verdict: Verdict) -> Str {
  :under => "UNDER"
  :fits  => "ok"
  :over  => "OVER"
}

fn format_difference(real: timing.Millis, allotted: timing.Millis) -> Text {
  if real < allotted {
    "-{format_seconds(allotted - real)}"
  } else {
    "+{format_seconds(real - allotted)}"
  }
}

const about_labels = """
  Labels are drop-frame timecode, which skips some frame numbers and isn't clock time.
  True elapsed time is the frame count times 1001/30000 seconds.
  Times are rounded to the millisecond here, but OVER and UNDER go by the exact time.
  """

const about_parts = "A program in parts is the exact sum of its parts, without the breaks."

fn Report.explanation(self) -> Text {
  if @programs.any(has_part_lines) { "{about_labels}\n{about_parts}" } else { about_labels }
}

pub fn Report.plain_text(self) -> Text {
  var rows: List<List<Text>> = [
    Column.all.map(column => copy column.group),
    Column.all.map(column => copy column.heading),
  ]
  for program in @programs {
    rows.push(program_line(program))
    rows.append(part_lines(program))
  }

  grid = unicode.format_table(rows, Column.all.map(column => column.align))
  "{@summary()}.\n\n{grid}\n{@explanation()}\n"
}

// Most mail programs show plain text in a proportional font, which would jumble its columns.
pub fn Report.html(self) -> Html {
  headings = Column.all.map(column => column.html_heading())
  var rows = List<Html>()
  for program in @programs {
    rows.push(html_row(program_line(program), program.is_flagged()))
    for line in part_lines(program) { rows.push(html_row(line, is_flagged: false)) }
  }

  """
    <!doctype html>
    <meta charset="utf-8">
    <body style="font-family: sans-serif">
    <p>{@summary()}.</p>
    <table border="1" cellpadding="6" style="border-collapse: collapse; border-color: #ccc">
    <tr>{headings}</tr>
    {rows}
    </table>
    <p>{@explanation()}</p>
    </body>
    """
}

fn Column.html_heading(self) -> Html {
  "<th align='{@align.name}' valign='bottom'>{@group}<br>{@heading}</th>"
}

fn Column.html_cell(self, text: Str) -> Html { "<td align='{@align.name}'>{text}</td>" }

fn html_row(line: [Text], is_flagged: Bool) -> Html {
  cells = Column.all.map(column => column.html_cell(line[Int(column)]))
  if is_flagged {
    "<tr style='background: #fde2e0; color: #7a1008'>{cells}</tr>\n"
  } else {
    "<tr>{cells}</tr>\n"
  }
}
