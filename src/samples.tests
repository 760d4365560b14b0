// The example day, which several modules' tests share.
import ./program { Program }
import ./program_log
import ./report { Report }
import ./schedule { Schedule }

pub const log_csv: Str = embed "../example/log.csv"
pub const schedule_csv: Str = embed "../example/schedule.csv"

// An evening on which one of ann's programs airs in three parts.
pub const log_in_parts_csv: Str = embed "../example/log_in_parts.csv"
pub const schedule_in_parts_csv: Str = embed "../example/schedule_in_parts.csv"

pub fn programs_of(log: Str, slots: Str) -> List<Program> {
  program_log.parse(log, Schedule.parse(slots).contents).contents
}

// Returns the reports for ann, bob and cy.
pub fn reports() -> List<Report> {
  programs = programs_of(log_csv, schedule_csv) catch _ { panic("the example has no mistakes") }
  report.by_producer(programs)
}
