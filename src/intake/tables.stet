// Reads CSV in any of its dialects, and gives the cells of the columns that are asked for.
import csv
import unicode
import ./headers
import ./names
import ./reasons { Invalid }

const max_columns = 16_384  // No spreadsheet is wider.

const separators: [csv.Separator; 4] = [',', ';', '\t', '|']

// The columns that are read from one kind of file.
pub data Columns { required: List<Text>, optional: List<Text> = [] }

fn Columns.all(self) -> List<Text> { @required + @optional }

// One row of a file, with the cells of the columns that were asked for.
pub data Row { line: Int, cells: Map<Text, Text>, has_decimal_comma: Bool }

pub fn Row.invalid(self, problem: Str) -> Invalid { Invalid.on_line(@line, problem) }

// A file's text, to be split at this separator. Its headings have lost their stray quotes. If the
// file has to be refused for one of those, `slip` has the reason.
pub type Table {
  pub readonly text: Text,
  separator: csv.Separator,
  columns: Columns,
  slip: Invalid?,
}

// Reads CSV as it comes from an instrument, or from an English or a Danish spreadsheet. Its
// separator is the one that finds the most of the required columns, since the other headings may
// hold anything. If there's a tie, each is tried.
pub fn read<T: Owned>(contents: [u8], columns: Columns, parse: fn(Table) -> T fails Invalid) -> T {
  text = contents.utf8() else fail Invalid { reason: "the file isn't CSV in UTF-8" }
  counts = separators.map(separator => Table(text, separator, columns).count_required())
  var problems = List<Invalid>(), slips = List<Invalid>()
  for at, separator in separators {
    if counts[at] != counts.max() { continue }
    found = Table(text, separator, columns)
    parsed = parse(found) catch e {
      if found.slip is some(slip) { slips.push(slip) } else { problems.push(e) }
      continue
    }

    // A slip doesn't hand the file on to another separator, which might not find that column.
    if found.slip is some(slip) { fail slip }
    return parsed
  }

  // Valid quotes can look like slips under the wrong separator, so those are blamed last.
  fail (problems + slips)[0]
}

fn Table.new(text: Str, separator: csv.Separator, columns: Columns) -> Table {
  // Only the rows can show whether `"repeats,5" plate` is one heading or two.
  joined = Table.mended(text, separator, columns, may_join: true)
  if joined.lacks_headings() {
    Table.mended(text, separator, columns, may_join: false)
  } else {
    joined
  }
}

fn Table.mended(text: Str, separator: csv.Separator, columns: Columns, may_join: Bool) -> Table {
  mended = headers.mend(text, separator, max_columns, may_join)
  slip = first_slip(text, mended.strays, columns.all())
  Table { text: take mended.text, separator, columns, slip }
}

// A stray quote is harmless in a heading that's ignored, so long as it's clear where that ends.
fn first_slip(text: Str, strays: [headers.Stray], columns: [Text]) -> Invalid? {
  for stray in strays {
    name = names.of_column(stray.without_quotes)
    problem = if columns.has(name) {
      "the heading {name} has a stray quote"
    } else if stray.left_open is some(kind) {
      "{kind.message()}"
    } else {
      continue
    }

    return Invalid.on_line(text[..stray.offset].count("\n") + 1, problem)
  }

  none
}

// Returns a reader whose row is the header.
fn Table.open(self) -> csv.Reader {
  var reader = csv.reader(@text, @separator)
  reader.max_cells = max_columns
  _ = reader.next()
  reader
}

// Whether the first row has more cells than the header.
fn Table.lacks_headings(self) -> Bool {
  {
    var reader = @open()
    headings = reader.row.size
    reader.next() and reader.row.size > headings
  } catch _ {
    false  // It's reported when the rows are read.
  }
}

fn Table.count_required(self) -> Int {
  columns = @columns.required
  reader = @open() catch _ {
    // The header will be refused for what's wrong with it, if this is its separator.
    header = @text.cut('\n').0.replace("\"", "")
    return columns.count(
      column => header.split(@separator).any(it => names.of_column(it) == column)
    )
  }

  columns.count(column => reader.row.any(heading => names.of_column(heading) == column))
}

pub fn Table.each_row(self, handle: fn(Row) fails Invalid) {
  {
    var reader = @open()
    headings = reader.row.map(heading => names.of_column(heading))
    if @columns.all().any(column => headings.count(name => name == column) > 1) {
      fail csv.ParseError { line: reader.line, kind: :duplicate_column }
    }

    for column in @columns.required {
      if not headings.has(column) { fail Invalid { reason: "there's no column {column}" } }
    }

    places = @columns.all().map(column => (column, headings.find(column)))
    while reader.next() {
      if reader.row.size != headings.size {
        fail csv.ParseError { line: reader.line, kind: :wrong_cell_count }
      }

      if reader.row.all(cell => cell.is_blank()) { continue }
      var cells = Map<Text, Text>()
      for (column, place) in places {
        cells[column] = if place is some(at) { unicode.trim(reader.row[at]) } else { "" }
      }

      handle(Row { line: reader.line, cells, has_decimal_comma: @separator == ';' })
    }
  } catch csv.ParseError(e) {
    fail Invalid.on_line(e.line, "{e.kind.message()}")
  }
}
