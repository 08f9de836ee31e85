// Writes valid CSV in every way that a spreadsheet or an instrument might.

pub table Dialect | separator: Str {
  semicolons      | ";"
  commas          | ","
  tabs            | "\t"
  bars            | "|"
}

// What the heading of an unknown column is made of.
pub table HeadingPart    | text: Str {
  comma                  | ","
  semicolon              | ";"
  tab                    | "\t"
  bar                    | "|"
  quote                  | "\""
  line_break             | "\n"
  space                  | " "
  word                   | "note"
  danish_number          | "1,5"
  many_commas            | ",,,,,,"
  many_semicolons        | ";;;;;;"
  sample_header          | ",tube,variant,volume_ul,temperature_c,"
  danish_readings_header | ";well;signal;"
  readings_header        | ",well,signal"
}

pub type Place = Int where 0 <= it <= 4

// A column that the worker doesn't know. Its cells say what its heading does.
pub data Extra { place: Place, heading: List<HeadingPart> }

pub type BlankLines = Int where 0 <= it <= 2

// The choices that a writer of valid CSV has.
pub data Style {
  dialect: Dialect,
  is_crlf: Bool,
  has_byte_order_mark: Bool,
  blank_lines: BlankLines = 0,  // These come before the header.
  is_quoted: [Bool; 13],        // The cells take these in turn.
  moved_last: List<u8> = [],    // These columns are moved to the end, one after another.
  extras: List<Extra> = [],
}

// This has LF line endings, and quotes only where they're needed.
pub fn Style.plain(dialect: Dialect, extras: [Extra] = []) -> Style {
  Style { dialect, is_crlf: false, has_byte_order_mark: false, is_quoted: [false; 13], extras }
}

// Each separator and line ending, with and without a byte-order mark, and with each of a list's six
// columns last.
pub fn common_styles() -> List<Style> {
  var styles = List<Style>()
  for dialect in Dialect.all {
    for is_crlf in [false, true] {
      for has_byte_order_mark in [false, true] {
        for turns in 0..6 {
          moved_last = List.filled(turns, u8(0))
          styles.push(Style { ..Style.plain(dialect), is_crlf, has_byte_order_mark, moved_last })
        }
      }
    }
  }

  styles
}

pub fn Style.write(self, plain_rows: List<List<Text>>) -> Text {
  var file = "\n".repeat(@blank_lines), written = 0
  var rows = add_extras(plain_rows, @extras)
  for edit row in rows {
    for column in @moved_last { row.push(row.remove(Int(column) % row.size)) }
    for edit cell in row {
      cell = write_cell(cell, @dialect.separator, @is_quoted[written % @is_quoted.size])
      written += 1
    }

    file.add(row.join(@dialect.separator) + "\n")
  }

  if @is_crlf { file = file.replace("\n", "\r\n") }
  if @has_byte_order_mark { "\u{feff}{file}" } else { file }
}

fn add_extras(take rows: List<List<Text>>, extras: [Extra]) -> List<List<Text>> {
  for extra in extras {
    text = extra.heading.map(part => part.text).join("")
    for edit row in rows { row.insert(min(extra.place, row.size), text) }
  }

  rows
}

fn write_cell(cell: Str, separator: Str, is_quoted: Bool) -> Text {
  needs_quotes = cell.contains(separator) or cell.contains("\"") or cell.contains("\n")
  if is_quoted or needs_quotes { "\"" + cell.replace("\"", "\"\"") + "\"" } else { copy cell }
}
