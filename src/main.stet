import cli
import io
import settings
import sockets
import ./address { Address }
import ./mailing { Patience, Retries }
import ./notice { Warning, complain }
import ./program { Program }
import ./program_log
import ./relay { Login, Relay, Security }
import ./report { Report }
import ./schedule { Schedule }
import ./sheet { Parsed }

// Checks each program's real length against its slot, and mails each producer a report.
type Command =
  | check(log: cli.File, schedule: cli.File)              // print the reports, and mail nothing
  | send(log: cli.File, schedule: cli.File, SendOptions)  // mail each producer their report

data SendOptions {
  relay: settings.Peer,            // the mail relay
  security: Security = :starttls,  // how to encrypt the connection to it
  user: Text?,                     // sign in to it as this user, with the password in SMTP_PASSWORD
  from: Address,                   // the address that the reports come from
  only: List<Address>,             // mail just this producer, as when sending again
  retries: Retries = 0,            // after a passing fault, try again up to N times
  wait: WaitSeconds = 30,          // how long to wait before trying again
} where user is none or security is not :plain, "--user would send the password unencrypted"

type WaitSeconds = Int where 0 <= it <= 600

Command is cli.Cli

SendOptions is cli.Cli {
  relay as "--relay HOST:PORT",
  security as "--security",
  user as "--user NAME",
  from as "--from ADDRESS",
  only as "--only ADDRESS",
  retries as "--retries N",
  wait as "--wait SECONDS"
}

spec fn is_chosen(producer: Address, only: [Address]) -> Bool {
  only.size == 0 or any chosen in only { chosen.is_same_person(producer) }
}

const exit_mistakes: u8 = 1
const exit_cannot_start: u8 = 2
const exit_not_all_sent: u8 = 3

// Ends the run before anything is mailed.
type Stop { exit_code: u8, messages: List<Text> }
  claim @exit_code != 0

// These rules hold for the whole program, which has no other way to the network.
claim never uses network except [Relay.deliver]

// Nobody is mailed from a file that has a mistake.
claim before Relay.deliver(_, _, _, _) {
  Schedule.parse returned _ and program_log.parse returned _
}

// Nobody is mailed twice: a report is only tried again if each try so far met a passing fault.
claim before Relay.deliver(_, _, to, _) { mailing.has_only_met_passing_faults(to) }

// Nobody is mailed from a log with a row that's more than 12 hours over its slot.
claim before Relay.deliver(_, _, _, _) {
  every program_log.parse(_, _) returned log {
    every program in log.contents { program.is_believable() }
  }
}

// Nobody is mailed from a log where a program has a missing, repeated or overlapping part, or two
// producers.
claim before Relay.deliver(_, _, _, _) {
  any program_log.parse(text, slots) returned _ {
    program_log.has_only_complete_programs(text, slots)
  }
}

// Each message is written from its recipient's report, which has all of their programs in the log,
// and nobody else's.
claim before Relay.deliver(_, _, to, message) {
  last mailing.write_message(_, own) returned written and written == message and own.producer == to
}

claim before mailing.write_message(_, own) {
  any program_log.parse(_, _) returned log { own.is_whole(log.contents) }
}

// Before a report is printed or mailed, each slot is named by the log or warned of, and never both.
claim before print_reports(_) { is_every_slot_accounted_for() }
claim before Relay.deliver(_, _, _, _) { is_every_slot_accounted_for() }
claim before notice.warn(_, _, _) { not print_reports called and not Relay.deliver called }

spec fn is_every_slot_accounted_for() -> Bool {
  any Schedule.parse(_) returned slots {
    any program_log.parse(_, _) returned log {
      every listed in slots.contents.entries.values() {
        program_log.names_slot(log.contents, listed) != notice.warn(:unlogged_slot(listed)) called
      }
    }
  }
}

fn read_text(file: cli.File) -> Text {
  io.read_text(file.path()) catch e {
    fail Stop { exit_code: exit_cannot_start, messages: ["{e}"] }
  }
}

fn stop_for(file: cli.File, mistakes: sheet.Mistakes) -> Stop {
  messages = mistakes.all.map(mistake => notice.describe_mistake(file, mistake))
  Stop { exit_code: exit_mistakes, messages }
}

data Day { reports: List<Report>, warnings: List<Warning> }

fn read_day(log_file: cli.File, schedule_file: cli.File) -> Day {
  claim if succeeds { report.is_one_each(result.reports) }

  log_text = read_text(log_file)
  schedule_text = read_text(schedule_file)
  slots = Schedule.parse(schedule_text) catch e { fail stop_for(schedule_file, e) }
  log = program_log.parse(log_text, slots.contents) catch e { fail stop_for(log_file, e) }
  if log.contents.is_empty() {
    fail Stop { exit_code: exit_mistakes, messages: ["{log_file.text()}: there are no programs"] }
  }

  Day { reports: report.by_producer(log.contents), warnings: find_warnings(log, slots) }
}

// They're in the order in which they're printed.
fn find_warnings(log: Parsed<List<Program>>, slots: Parsed<Schedule>) -> List<Warning> {
  claim every listed in slots.contents.entries.values() {
    result.has(:unlogged_slot(listed)) != program_log.names_slot(log.contents, listed)
  }

  unlogged = program_log.unlogged_slots(log.contents, slots.contents)
  slots.wrapped_rows.map(row => Warning.wrapped_in_schedule(row))
    + log.wrapped_rows.map(row => Warning.wrapped_in_log(row))
    + unlogged.map(entry => Warning.unlogged_slot(entry))
}

fn print_warnings(warnings: [Warning], log_file: cli.File, schedule_file: cli.File) {
  claim every listed: Warning { warnings.has(listed) == notice.warn(listed) called }

  for warning in warnings { notice.warn(warning, log_file, schedule_file) }
}

fn print_reports(reports: [Report]) {
  for own in reports { Console.print("To {own.producer}: {own.plain_text()}") }
}

fn choose_reports(reports: [Report], only: [Address]) -> List<Report> {
  claim if succeeds {
    every own in result { reports.has(own) and is_chosen(own.producer, only) }
  }

  claim if succeeds {
    every own in reports {
      if is_chosen(own.producer, only) { result.has(own) }
    }
  }

  claim if succeeds and report.is_one_each(reports) { report.is_one_each(result) }

  logged = reports.map(own => own.producer.person())
  for producer in only {
    if not logged.has(producer.person()) {
      fail Stop {
        exit_code: exit_cannot_start,
        messages: ["--only {producer} isn't a producer in the log"],
      }
    }
  }

  chosen = only.map(producer => producer.person())
  reports.filter(own => only.is_empty() or chosen.has(own.producer.person()))
}

fn read_login(name: Text?) -> Login? {
  user = try name
  password = settings.secret("SMTP_PASSWORD") else fail Stop {
    exit_code: exit_cannot_start,
    messages: ["--user needs SMTP_PASSWORD to be set"],
  }

  Login { user, password }
}

fn send_reports(via: Relay, sender: Address, reports: [Report], patience: Patience) -> u8 {
  proved require report.is_one_each(reports)

  // Everyone is tried, whoever is refused, unless the relay itself can't be used.
  claim Relay.deliver returned :unusable(_, _)
    or every own in reports { Relay.deliver(recipient: own.producer) called }

  claim (result == 0)
    == every own in reports { Relay.deliver(recipient: own.producer) returned :sent }

  outcomes = mailing.send_all(via, sender, reports, patience)
  if outcomes.all(outcome => outcome is :sent) { 0 } else { exit_not_all_sent }
}

fn run(command: Command) -> u8 {
  claim if command is :check(_, _) { Relay.deliver never called }
  claim before Relay.deliver(_, _, to, _) {
    command is :send(_, _, options) and is_chosen(to, options.only)
  }

  // No report is tried more than N + 1 times.
  claim before Relay.deliver(_, _, to, _) {
    command is :send(_, _, options) and Relay.deliver(recipient: to).calls.size <= options.retries
  }

  // Every producer who was meant to be mailed gets exactly one line about their report.
  claim if succeeds and command is :send(_, _, _) {
    any choose_reports(_, _) returned chosen {
      every own in chosen { notice.tell_outcome(own).calls.size == 1 }
    }
  }

  // A run that stops, with 1 or 2, gives no warnings.
  claim if fails { notice.warn never called }

  // `send` prints nothing but the lines for reports that the relay accepted.
  claim before Console.print(line) {
    command is :check(_, _)
      or (last Relay.deliver(_, _, to, _) returned :sent and line.starts_with("{to}: "))
  }

  // If `send` exits with 0, the relay accepted a report for everyone who was meant to get one.
  claim if succeeds and result == 0 and command is :send(_, _, options) {
    any program_log.parse(_, _) returned log {
      every program in log.contents {
        if is_chosen(program.producer, options.only) {
          any Relay.deliver(_, _, to, _) returned :sent { to.is_same_person(program.producer) }
        }
      }
    }
  }

  match command {
    :check(log_file, schedule_file) => {
      day = read_day(log_file, schedule_file)
      print_warnings(day.warnings, log_file, schedule_file)
      print_reports(day.reports)
      0
    }
    :send(log_file, schedule_file, options) => {
      day = read_day(log_file, schedule_file)
      reports = choose_reports(day.reports, options.only)
      login = read_login(options.user)
      via = Relay { peer: options.relay, security: options.security, login }
      patience = Patience { retries: options.retries, wait: Duration.from_seconds(options.wait) }
      print_warnings(day.warnings, log_file, schedule_file)

      // A signal cancels the sending, which then says what became of each report before it ends.
      (exit_code, received) = sockets.until_signal(
        [:int, :term, :hup],
        5s,
        () => send_reports(via, options.from, reports, patience),
      )
      if received is some(signal) { Signals.exit_with_signal(signal) }
      exit_code
    }
  }
}

fn main() -> u8 {
  claim if result == 0 and run called { run returned 0 }

  proof unfold run  // The rules for the whole program depend on what it does.
  command = cli.read<Command>("runtimes") catch e { return cli.report(e) }
  run(command) catch stop {
    for message in stop.messages { complain(message) }
    stop.exit_code
  }
}
