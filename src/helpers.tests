// Shorthands that several modules' tests share.
import ./address { Address }
import ./program { Program }
import ./program_log
import ./schedule { Schedule }
import ./sheet { Mistakes }

pub fn address_of(text: Str) -> Address { Address.read(text) else panic("that's an address") }

pub fn programs_of(log: Str, slots: Str) -> List<Program> {
  program_log.parse(log, Schedule.parse(slots).contents).contents
}

// Returns the mistakes that `read` fails with, each with its line, or an empty list.
pub fn mistakes_in<T>(read: fn() -> T fails Mistakes) -> List<Text> {
  _ = read() catch e {
    return e.all.map(mistake => "{mistake.line}: {mistake.message}")
  }

  []
}
