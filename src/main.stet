import cli
import io
import system
import ./program_log
import ./report { Report }
import ./schedule { Schedule }
import ./sheet

// Checks each program's real length against its slot, and mails each producer a report.
type Command =
  | check(log: cli.File, schedule: cli.File)  // print the reports, and mail nothing

Command is cli.Cli

const exit_mistakes: u8 = 1
const exit_unusable: u8 = 2

// Ends the run before anything is mailed.
data Stop { exit_code: u8, messages: List<Text> }

fn read_text(file: cli.File) -> Text {
  io.read_text(file.path()) catch e { fail Stop { exit_code: exit_unusable, messages: ["{e}"] } }
}

fn stop_for(file: cli.File, mistakes: sheet.Mistakes) -> Stop {
  messages = mistakes.all.map(mistake => "{file.text()}:{mistake.line}: {mistake.message}")
  Stop { exit_code: exit_mistakes, messages }
}

fn read_reports(log_file: cli.File, schedule_file: cli.File) -> List<Report> {
  log_text = read_text(log_file)
  schedule_text = read_text(schedule_file)
  slots = Schedule.parse(schedule_text) catch e { fail stop_for(schedule_file, e) }
  programs = program_log.parse(log_text, slots) catch e { fail stop_for(log_file, e) }
  if programs.is_empty() {
    fail Stop { exit_code: exit_mistakes, messages: ["{log_file.text()}: there are no programs"] }
  }

  report.by_producer(programs)
}

fn print_reports(reports: [Report]) {
  for own in reports { Console.print("To {own.producer}: {own.plain_text()}") }
}

fn run(command: Command) -> u8 {
  match command {
    :check(log_file, schedule_file) => {
      print_reports(read_reports(log_file, schedule_file))
      0
    }
  }
}

// Prints one line on standard error, with any control characters escaped.
fn complain(message: Str) { Log.line("runtimes: {system.unquoted_line(message)}") }

fn main() -> u8 {
  command = cli.read<Command>("runtimes") catch e { return cli.report(e) }
  run(command) catch stop {
    for message in stop.messages { complain(message) }
    stop.exit_code
  }
}
