// Files and helpers that the tests of intake share.
import unicode
import ../events { Event, Request }
import ../fixtures { correction, good_signals, readings_file, submitted }
import ../intake { readings_event, samples_event }
import ./styles { Dialect }

pub fn samples_problem(contents: [u8]) -> Text {
  _ = samples_event(contents) catch e { return e.reason }
  "accepted"
}

pub fn readings_problem(name: Str, contents: Str) -> Text {
  _ = readings_event(name, contents) catch e { return e.reason }
  "accepted"
}

pub const header = "tube,variant,volume_ul,temperature_c,repeats\n"

pub const sample_rows: List<List<Text>> = [
  ["tube", "variant", "volume_ul", "temperature_c"],
  ["T-A", "A", "200", "30"],
]

// Every column that a list can have, with values that differ from the defaults.
pub const full_rows: List<List<Text>> = [
  ["tube", "variant", "volume_ul", "temperature_c", "repeats", "correction"],
  ["T-A", "A", "200", "30", "6", "yes"],
]

pub fn full_list() -> Event { submitted([Request { ..correction("A", 200), repeats: 6 }]) }

pub const filler: List<Text> = ["x"]

pub fn reading_rows(dialect: Dialect) -> List<List<Text>> {
  readings_file(good_signals()).lines().map(line => {
    line.split(',')
      .map(cell => if dialect == :semicolons { cell.replace(".", ",") } else { copy cell })
  })
}

pub fn with_a2(cell: Str) -> Text {
  readings_file(good_signals()).replace("A2,0.600000", "A2,{cell}")
}

// Every kind of space, and everything that Unicode says isn't drawn.
pub fn unseen_characters() -> List<Char> {
  var found = List<Char>()
  for property in ["White_Space", "Default_Ignorable_Code_Point"] {
    ranges = unicode.property_ranges(property) else panic("Unicode has it")
    for range in ranges.chunks(2) {
      for code in range[0]..=range[1] { found.push(Char.of(u32(code)) else panic("it's assigned")) }
    }
  }

  found
}
