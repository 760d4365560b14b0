// The example day, which several modules' tests share.
import ./helpers { programs_of }
import ./report { Report }

pub const log_csv: Str = embed "../example/log.csv"
pub const schedule_csv: Str = embed "../example/schedule.csv"

// An evening on which one of ann's programs airs in three parts.
pub const log_in_parts_csv: Str = embed "../example/log_in_parts.csv"
pub const schedule_in_parts_csv: Str = embed "../example/schedule_in_parts.csv"

// The words below every report's table.
pub const about_labels = """
  Labels are drop-frame timecode, which skips some frame numbers and isn't clock time.
  True elapsed time is the frame count times 1001/30000 seconds.
  Times are rounded to the millisecond here, but OVER and UNDER go by the exact time.
  """

// Returns the reports for ann, bob and cy.
pub fn reports() -> List<Report> {
  programs = programs_of(log_csv, schedule_csv) catch _ { panic("the example has no mistakes") }
  report.by_producer(programs)
}
