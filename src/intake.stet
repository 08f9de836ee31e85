// Turns the files that researchers and the reader send into events.
import csv
import unicode
import ./assays { RepeatCount }
import ./events { Event, Loss, Readout, Recall, Request, Submission }
import ./headers
import ./intake/file_names { PlateFile }
import ./ledger
import ./plates
import ./readings { Signal }
import ./wells { Well }

const default_repeats: RepeatCount = 3
const max_columns = 16_384  // No spreadsheet is wider.

// The reason is for whoever sent the file.
pub data Invalid { reason: Text }

// One row of a file, with the cells of the columns that were asked for.
data Row { line: Int, cells: Map<Text, Text>, has_decimal_comma: Bool }

fn Row.invalid(self, problem: Str) -> Invalid { Invalid { reason: "line {@line}: {problem}" } }

fn is_unseen(character: Char) -> Bool {
  character.is_space() or unicode.is_default_ignorable(character)
}

fn column_name(heading: Str) -> Text { unicode.trim_where(heading, is_unseen).lower_ascii() }

// The columns that are read from one kind of file.
data Columns { required: List<Text>, optional: List<Text> = [] }

fn Columns.all(self) -> List<Text> { @required + @optional }

// A file's text, to be split at this separator. Its headings have lost their stray quotes. If the
// file has to be refused for one of those, `slip` has the reason.
data Sheet { text: Text, separator: csv.Separator, columns: Columns, slip: Invalid? }

fn Sheet.new(text: Str, separator: csv.Separator, columns: Columns) -> Sheet {
  // Only the rows can show whether `"repeats,5" plate` is one heading or two.
  joined = Sheet.mended(text, separator, columns, may_join: true)
  if joined.lacks_headings() {
    Sheet.mended(text, separator, columns, may_join: false)
  } else {
    joined
  }
}

fn Sheet.mended(text: Str, separator: csv.Separator, columns: Columns, may_join: Bool) -> Sheet {
  mended = headers.mend(text, separator, max_columns, may_join)
  slip = first_slip(text, mended.strays, columns.all())
  Sheet { text: take mended.text, separator, columns, slip }
}

// A stray quote is harmless in a heading that's ignored, so long as it's clear where that ends.
fn first_slip(text: Str, strays: [headers.Stray], columns: [Text]) -> Invalid? {
  for stray in strays {
    name = column_name(stray.without_quotes)
    problem = if columns.has(name) {
      "the heading {name} has a stray quote"
    } else if stray.left_open is some(kind) {
      "{kind.message()}"
    } else {
      continue
    }

    return Invalid { reason: "line {text[..stray.offset].count("\n") + 1}: {problem}" }
  }

  none
}

// Returns a reader whose row is the header.
fn Sheet.open(self) -> csv.Reader {
  var reader = csv.reader(@text, @separator)
  reader.max_cells = max_columns
  _ = reader.next()
  reader
}

// Whether the first row has more cells than the header.
fn Sheet.lacks_headings(self) -> Bool {
  {
    var reader = @open()
    headings = reader.row.size
    reader.next() and reader.row.size > headings
  } catch _ {
    false  // It's reported when the rows are read.
  }
}

fn Sheet.count_required(self) -> Int {
  columns = @columns.required
  reader = @open() catch _ {
    // The header will be refused for what's wrong with it, if this is its separator.
    header = @text.cut('\n').0.replace("\"", "")
    return columns.count(column => header.split(@separator).any(it => column_name(it) == column))
  }

  columns.count(column => reader.row.any(heading => column_name(heading) == column))
}

const separators: [csv.Separator; 4] = [',', ';', '\t', '|']

// Reads CSV as it comes from an instrument, or from an English or a Danish spreadsheet. Its
// separator is the one that finds the most of the required columns, since the other headings may
// hold anything. If there's a tie, each is tried.
fn read_sheet(contents: [u8], columns: Columns, parse: fn(Sheet) -> Event fails Invalid) -> Event {
  text = contents.utf8() else fail Invalid { reason: "the file isn't CSV in UTF-8" }
  counts = separators.map(separator => Sheet(text, separator, columns).count_required())
  var problems = List<Invalid>(), slips = List<Invalid>()
  for at, separator in separators {
    if counts[at] != counts.max() { continue }
    sheet = Sheet(text, separator, columns)
    event = parse(sheet) catch e {
      if sheet.slip is some(slip) { slips.push(slip) } else { problems.push(e) }
      continue
    }

    // A slip doesn't hand the file on to another separator, which might not find that column.
    if sheet.slip is some(slip) { fail slip }
    return event
  }

  // Valid quotes can look like slips under the wrong separator, so those are blamed last.
  fail (problems + slips)[0]
}

fn Sheet.each_row(self, handle: fn(Row) fails Invalid) {
  {
    var reader = @open()
    names = reader.row.map(heading => column_name(heading))
    if @columns.all().any(column => names.count(name => name == column) > 1) {
      fail csv.ParseError { line: reader.line, kind: :duplicate_column }
    }

    for column in @columns.required {
      if not names.has(column) { fail Invalid { reason: "there's no column {column}" } }
    }

    places = @columns.all().map(column => (column, names.find(column)))
    while reader.next() {
      if reader.row.size != names.size {
        fail csv.ParseError { line: reader.line, kind: :wrong_cell_count }
      }

      if reader.row.all(cell => cell.is_blank()) { continue }
      var cells = Map<Text, Text>()
      for (column, place) in places {
        cells[column] = if place is some(at) { unicode.trim(reader.row[at]) } else { "" }
      }

      handle(Row { line: reader.line, cells, has_decimal_comma: @separator == ';' })
    }
  } catch csv.ParseError(e) {
    fail Invalid { reason: "line {e.line}: {e.kind.message()}" }
  }
}

// Names are kept in one spelling, or "ab1" and "AB1" could share a plate or count a tube twice. The
// first character keeps a name from being run as a formula in a spreadsheet.
fn Row.name(self, column: Str) -> Text {
  name = unicode.upper(unicode.name_key(@cells[column]))
  characters = name.char_list()
  starts_well = characters.first() is some(first) and (unicode.is_letter(first) or first.is_digit())
  if not starts_well or characters.any(character => character.is_unsafe_to_print()) {
    fail @invalid("{column} has to be printable, and begin with a letter or a digit")
  }

  if name.contains("  ") or characters.any(character => character != ' ' and is_unseen(character)) {
    fail @invalid("{column} has an invisible character or an odd or double space, so type it again")
  }

  name
}

fn Row.number(self, column: Str, low: Int, high: Int) -> Int {
  claim if succeeds { low <= result <= high }

  if @cells[column].to_int() is some(number) and low <= number <= high { return number }
  fail @invalid("{column} has to be a whole number from {low} to {high}")
}

fn Row.is_yes(self, column: Str) -> Bool {
  match @cells[column].lower_ascii() {
    "yes" => true
    "no" | "" => false
    else => fail @invalid("{column} has to be yes, no or empty")
  }
}

fn Row.request(self) -> Request {
  Request {
    tube: @name("tube"),
    variant: @name("variant"),
    volume: @number("volume_ul", 0, ledger.max_volume),
    temperature: @number("temperature_c", 0, plates.max_temperature),
    repeats: if @cells["repeats"].is_empty() {
      default_repeats
    } else {
      @number("repeats", 1, wells.for_samples)
    },
    is_correction: @is_yes("correction"),
  }
}

const sample_columns = Columns {
  required: ["tube", "variant", "volume_ul", "temperature_c"],
  optional: ["repeats", "correction"],
}

pub fn samples_event(contents: [u8]) -> Event {
  read_sheet(contents, sample_columns, sheet => {
    var requests = List<Request>()
    sheet.each_row(row => requests.push(row.request()))
    if requests.is_empty() { fail Invalid { reason: "the file has no samples" } }
    :submitted(Submission { requests })
  })
}

// Whether a reader wrote this in place of a number, as it does OVER, >4.0, Err 5 or an empty cell.
fn is_mark(cell: Str) -> Bool {
  (lead, number) = unicode.split_prefix_where(cell, character => not character.is_digit())
  number.is_empty() or lead.char_list().any(character => {
    character is '<' | '>' | '≤' | '≥' | '*' | '#'
      or (unicode.is_letter(character) and not is_unseen(character))
  })
}

// Returns none for a reader's mark. What only looks like a number refuses the file, which can be
// mended, while a spoiled well costs sample.
fn Row.signal(self) -> Signal? {
  cell = @cells["signal"].replace(typeset_minus, "-")
  if is_mark(cell) { return none }

  // Where the comma is the decimal mark, 1.234 may mean 1234.
  if @has_decimal_comma and cell.contains(".") {
    fail @invalid("a file with semicolons has to use decimal commas, and no points")
  }

  digits = if @has_decimal_comma { cell.replace(",", ".") } else { copy cell }
  parse_signal(digits) else fail @invalid("signal has to be a number between -1e9 and 1e9")
}

const typeset_minus = "\u{2212}"

fn parse_signal(digits: Str) -> Signal? {
  Signal.of(try readings.Millionths.from_float(try digits.to_float(), :half_even))
}

// A loss and a recall say all in their names, so their contents don't matter.
pub fn readings_event(file_name: Str, contents: [u8]) -> Event {
  misnamed = Invalid {
    reason: "the name has to be like P00001.csv, P00001.turned.csv, P00001.lost or P00001.recall",
  }

  PlateFile { plate, kind } = file_names.parse(file_name) else fail misnamed
  match kind {
    :readings | :turned_readings => read_sheet(contents, reading_columns, sheet => {
      as_read = sheet.signals()
      :read(Readout {
        plate,
        signals: if kind == :readings { as_read } else { readings.turned(as_read) },
      })
    })
    :loss => :lost(Loss { plate })
    :recall => :recalled(Recall { plate })
    :unknown => fail misnamed
  }
}

const reading_columns = Columns { required: ["well", "signal"] }

fn Sheet.signals(self) -> readings.Signals {
  var signals = Map<Well, Signal?>()
  @each_row(row => {
    well = wells.parse(row.cells["well"]) else fail row.invalid("well has to be from A1 to H12")
    if signals.has(well) { fail row.invalid("{wells.name(well)} is listed twice") }
    signals[well] = row.signal()
  })

  // A file that was cut short mustn't pass for a plate that failed.
  if wells.all().first_where(well => not signals.has(well)) is some(missing) {
    fail Invalid { reason: "there's no row for {wells.name(missing)}" }
  }

  if not @text.ends_with("\n") {
    fail Invalid { reason: "the last row has no line ending, so the file may have been cut short" }
  }

  wells.all().map(well => signals[well])
}
