// Reads the signals that the reader measured on a plate.
import unicode
import ../readings { Signal, Signals }
import ../wells { Well }
import ./names
import ./reasons { Invalid }
import ./tables { Columns, Row, Table }

const columns = Columns { required: ["well", "signal"] }

pub fn parse(contents: [u8]) -> Signals { tables.read(contents, columns, signals_in) }

fn signals_in(file: Table) -> Signals {
  var signals = Map<Well, Signal?>()
  file.each_row(row => {
    well = wells.parse(row.cells["well"]) else fail row.invalid("well has to be from A1 to H12")
    if signals.has(well) { fail row.invalid("{wells.name(well)} is listed twice") }
    signals[well] = signal_in(row)
  })

  // A file that was cut short mustn't pass for a plate that failed.
  if wells.all().first_where(well => not signals.has(well)) is some(missing) {
    fail Invalid { reason: "there's no row for {wells.name(missing)}" }
  }

  if not file.text.ends_with("\n") {
    fail Invalid { reason: "the last row has no line ending, so the file may have been cut short" }
  }

  wells.all().map(well => signals[well])
}

// Returns none for a reader's mark. What only looks like a number refuses the file, which can be
// mended, while a spoiled well costs sample.
fn signal_in(row: Row) -> Signal? {
  cell = row.cells["signal"].replace(typeset_minus, "-")
  if is_mark(cell) { return none }

  // Where the comma is the decimal mark, 1.234 may mean 1234.
  if row.has_decimal_comma and cell.contains(".") {
    fail row.invalid("a file with semicolons has to use decimal commas, and no points")
  }

  digits = if row.has_decimal_comma { cell.replace(",", ".") } else { copy cell }
  parse_signal(digits) else fail row.invalid("signal has to be a number between -1e9 and 1e9")
}

const typeset_minus = "\u{2212}"

// Whether a reader wrote this in place of a number, as it does OVER, >4.0, Err 5 or an empty cell.
fn is_mark(cell: Str) -> Bool {
  (lead, number) = unicode.split_prefix_where(cell, character => not character.is_digit())
  number.is_empty() or lead.char_list().any(character => {
    character is '<' | '>' | '≤' | '≥' | '*' | '#'
      or (unicode.is_letter(character) and not names.is_unseen(character))
  })
}

fn parse_signal(digits: Str) -> Signal? {
  Signal.of(try readings.Millionths.from_float(try digits.to_float(), :half_even))
}
