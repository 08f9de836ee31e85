// Reads CSV in any of its dialects, and gives the cells of the columns that are asked for.
import csv
import unicode
import ./headers { Header }
import ./names
import ./reasons { Invalid }

const max_columns = 16_384  // No spreadsheet is wider.

const separators: [csv.Separator; 4] = [',', ';', '\t', '|']

// The columns that are read from one kind of file.
pub data Columns { required: List<Text>, optional: List<Text> = [] }

fn Columns.all(self) -> List<Text> { @required + @optional }

// One row of a file, with the cells of the columns that were asked for.
pub data Row { line: Int, cells: Map<Text, Text>, has_decimal_comma: Bool }

pub fn Row.invalid(self, problem: Str) -> Invalid { Invalid.on_line(@line, problem) }

// A file as it looks if this is its separator.
pub type Table {
  pub readonly text: Str,
  separator: csv.Separator,
  columns: Columns,
  header: Header,
}

data Refusal { reason: Invalid, blames_heading: Bool }

// Reads CSV as it comes from an instrument, or from an English or a Danish spreadsheet.
pub fn read<T: Owned>(contents: [u8], columns: Columns, parse: fn(Table) -> T fails Invalid) -> T {
  text = contents.utf8() else fail Invalid { reason: "the file isn't CSV in UTF-8" }
  var refusals = List<Refusal>()
  for file in likeliest_tables(text, columns) {
    stray_quote = file.header.stray_quote_reason(columns.all())
    parsed = parse(file) catch e {
      refusals.push(Refusal { reason: stray_quote else e, blames_heading: stray_quote is not none })
      continue
    }

    // The file isn't handed on to another separator, which might not find that heading's column.
    if stray_quote is some(reason) { fail reason }
    return parsed
  }

  // Valid quotes can look like stray ones under the wrong separator, so those are blamed last.
  fail refusals.sorted_by(refusal => refusal.blames_heading)[0].reason
}

// The separators are judged by the required columns alone, since other headings may hold anything.
fn likeliest_tables(text: Str, columns: Columns) -> List<Table> {
  all = separators.map(separator => Table(text, separator, columns))
  counts = all.map(file => file.count_required())
  var likeliest = List<Table>()
  for at, file in take all {
    if counts[at] == counts.max() { likeliest.push(file) }
  }

  likeliest
}

fn Table.new(text: Str, separator: csv.Separator, columns: Columns) -> Table {
  header = headers.split(text, separator, max_columns, may_join: true)
  var file = Table { text, separator, columns, header }

  // Only the rows can show whether `"repeats,5" plate` is one heading or two.
  if file.lacks_headings() {
    file.header = headers.split(text, separator, max_columns, may_join: false)
  }

  file
}

// The reader starts at the header's line ending, so its line 1 is the header's last.
fn Table.rows(self) -> csv.Reader {
  var reader = csv.reader(@text[@header.end..], @separator)
  reader.max_cells = max_columns
  reader
}

fn Table.line_in_file(self, line_of_rows: Int) -> Int { @header.last_line + line_of_rows - 1 }

// Whether the first row has more cells than the header. A fault is left for `each_row` to report.
fn Table.lacks_headings(self) -> Bool {
  if @header.fault is not none { return false }
  var rows = @rows()
  (rows.next() catch _ { false }) and rows.row.size > @header.headings.size
}

fn Table.count_required(self) -> Int {
  if @header.fault is none {
    return @columns.required.count(column => @header.has(column))
  }

  // The file will be refused for that fault if this is its separator, and its columns may lie
  // beyond the headings that were read. So a name counts wherever it is on the first line.
  line = @text.cut('\n').0.replace("\"", "")
  @columns.required.count(column => line.split(@separator).any(it => names.of_column(it) == column))
}

// Returns each column that's read, with its position if the file has it.
fn Table.places(self) -> List<(Text, Size?)> {
  if @header.fault is some(fault) { fail invalid_csv(fault.line, fault.kind) }

  headings = @header.headings
  if @columns.all().any(column => headings.count(heading => heading.name == column) > 1) {
    fail invalid_csv(headings[0].line, :duplicate_column)
  }

  for column in @columns.required {
    if not @header.has(column) { fail Invalid { reason: "there's no column {column}" } }
  }

  @columns.all().map(column => (column, headings.find_where(heading => heading.name == column)))
}

pub fn Table.each_row(self, handle: fn(Row) fails Invalid) {
  places = @places()
  var rows = @rows()
  while rows.next() catch e { fail invalid_csv(@line_in_file(e.line), e.kind) } {
    line = @line_in_file(rows.line)
    if rows.row.size != @header.headings.size { fail invalid_csv(line, :wrong_cell_count) }
    if rows.row.all(cell => cell.is_blank()) { continue }

    var cells = Map<Text, Text>()
    for (column, place) in places {
      cells[column] = if place is some(at) { unicode.trim(rows.row[at]) } else { "" }
    }

    handle(Row { line, cells, has_decimal_comma: @separator == ';' })
  }
}

fn invalid_csv(line: Int, kind: csv.ErrorKind) -> Invalid {
  Invalid.on_line(line, "{kind.message()}")
}
