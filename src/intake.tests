import ./fixtures { correction, good_signals, readings_file, readout, recalled, request, submitted }
import ./intake/styles { Dialect, Extra, HeadingPart, Style, common_styles }

const header = "tube,variant,volume_ul,temperature_c,repeats\n"

fn samples_problem(contents: [u8]) -> Text {
  _ = samples_event(contents) catch e { return e.reason }
  "accepted"
}

fn readings_problem(name: Str, contents: Str) -> Text {
  _ = readings_event(name, contents) catch e { return e.reason }
  "accepted"
}

test "samples are read from English and Danish spreadsheets" {
  file = each(
    "tube,variant,volume_ul,temperature_c,repeats\nT-A,A,200,30,3\n",
    "tube,variant,volume_ul,temperature_c,repeats\nT-A,A,200,30,",
    "\u{feff}Variant; Tube;Volume_ul;Temperature_C;Note\r\n a ;t-a;200;30;ny, frisk\r\n;;;;\r\n",
  )
  expect samples_event(file) == submitted([request("A")])
}

test "a Danish file is read, though an ignored column's heading has many commas" {
  list = "tube;variant;volume_ul;temperature_c;note (who, when, why, batch, buffer, pH)\n"
  expect samples_problem("{list}T1;V1;200;30;Mette, 8 Jan\n") == "accepted"

  rows = wells.all().map(well => "{wells.name(well)};0,1;0,1\n").join("")
  expect readings_problem("P1.csv", "well;signal;raw (OD, 405 nm, 30 C, 5 min)\n{rows}")
    == "accepted"
}

test "the column that's said to be missing from such a file really is" {
  list = "tube;variant;volume_ul;note (who, when, why, batch, buffer, pH)\nT5;V2;200;Mette, 8 Jan\n"
  expect samples_problem(list) == "there's no column temperature_c"
}

test "a name is the same however it's typed" {
  variant = each("BLÅ", "blå", "bla\u{30a}", "\u{a0}Blå ")
  expect samples_event("{header}T-BLÅ,{variant},200,30,3") == submitted([request("BLÅ")])
}

test "a hidden character can't make one tube or variant into two" {
  (row, column) = each(
    ("T1\u{200b},A B,20,30,2", "tube"),
    ("T2,A\u{a0}B,20,30,2", "variant"),
    ("T2,A  B,20,30,2", "variant"),
  )
  expect samples_problem("{header}T1,A B,20,30,2\n{row}\n").starts_with("line 3: {column}")
}

test "a hidden character doesn't hide the column of repeats" {
  file =
    "tube,variant,volume_ul,temperature_c,repeats{each("\u{a0}", "\u{200b}")}\nT-A,A,200,30,6\n"
  expect samples_event(file) == submitted([Request { ..request("A"), repeats: 6 }])
}

// Returns the tube's name as it's kept, or none if it's refused.
fn kept_name(typed: Str) -> Text? {
  event = samples_event("{header}\"{typed}\",A,200,30,3\n") catch _ { return none }
  :submitted(submission) = event else panic("it's a list of samples")
  submission.requests[0].tube
}

// Every kind of space, and everything that Unicode says isn't drawn.
fn unseen_characters() -> List<Char> {
  var found = List<Char>()
  for property in ["White_Space", "Default_Ignorable_Code_Point"] {
    ranges = unicode.property_ranges(property) else panic("Unicode has it")
    for range in ranges.chunks(2) {
      for code in range[0]..=range[1] { found.push(Char.of(u32(code)) else panic("it's assigned")) }
    }
  }

  found
}

test "whatever can't be seen in a name, it's the same name or is refused" {
  for unseen in unseen_characters() {
    for typed in ["{unseen}T 1", "T{unseen} 1", "T{unseen}1", "T 1{unseen}"] {
      kept = kept_name(typed)
      expect kept is none or kept == "T 1"
    }
  }

  name = each("T 1", "N76D+S103A", "BLÅ Δ183-184", "G195*/R170Y (NY)", "酵素1")
  expect kept_name(name) == name
}

test "a bad row is refused by its line" {
  (row, problem) = each(
    ("T,A,-1,30,3", "volume_ul"),
    ("T,A,1.500,30,3", "volume_ul"),
    ("T,A,200,101,3", "temperature_c"),
    ("T,A,200,,3", "temperature_c"),
    ("T,A,200,30,0", "repeats"),
    ("T,A,200,30,81", "repeats"),
    (",A,200,30,3", "tube"),
    ("T,=A1,200,30,3", "variant"),
    ("T,\"A\nB\",200,30,3", "variant"),
    ("T,A\tB,200,30,3", "variant"),
    ("T,A,200", ""),
  )
  expect samples_problem("{header}T0,B,200,30,3\n{row}\n").starts_with("line 3: {problem}")
}

fn with_correction(cell: Str) -> Text {
  "tube,variant,volume_ul,temperature_c,Correction\nT-A,A,200,30,{cell}\n"
}

test "a correction is yes, no or empty, in any case" {
  expect samples_event(with_correction(each("yes", "YES", " yEs ")))
    == submitted([correction("A", 200)])
  expect samples_event(with_correction(each("no", "No", "", " "))) == submitted([request("A")])
}

test "anything else in the column of corrections is refused" {
  cell = each("maybe", "y", "ja", "true", "1", "yes!", "yes no", "ye\u{17f}", "yes\u{200b}")
  expect samples_problem(with_correction(cell)) == "line 2: correction has to be yes, no or empty"
}

test "a file that isn't a list of samples is refused" {
  expect samples_problem(header) == "the file has no samples"
  expect samples_problem("") == "there's no column tube"
  expect samples_problem("tube,variant,volume_ul\n") == "there's no column temperature_c"
  expect samples_problem([0xff]) == "the file isn't CSV in UTF-8"
}

test "any signals read back, with points or with decimal commas" (drawn: [Signal?; 96]) {
  signals = drawn.map(signal => signal)
  file = readings_file(signals)
  expect readings_event("P00007.csv", file) == readout(7, signals)
  expect readings_event("p7.CSV", file.replace(",", ";").replace(".", ",")) == readout(7, signals)
}

test "readings that were taken turned round are turned back" (drawn: [Signal?; 96]) {
  signals = drawn.map(signal => signal)
  var file = "well,signal\n"
  for row, letter in "HGFEDCBA".char_list() {
    for column in 0..12 {
      file.add("{letter}{12 - column},{signals[row * 12 + column]?.text() else "OVER"}\n")
    }
  }

  expect readings_event(each("P00007.turned.csv", "p7.Turned.CSV"), file) == readout(7, signals)
}

fn with_a2(cell: Str) -> Text {
  readings_file(good_signals()).replace("A2,0.600000", "A2,{cell}")
}

test "a reader's mark spoils just that well" {
  var signals = good_signals()
  signals[1] = none
  mark = each("", "OVER", "NaN", "-inf", ">4.0", "< 0.1", "≥4", "*0.6*", "Err 5", "---", "#DIV/0!")
  expect readings_event("P1.csv", with_a2(mark)) == readout(1, signals)
  expect readings_event("P1.csv", with_a2(each("6E-1", ".6"))) == readout(1, good_signals())
}

test "a typeset minus sign is a minus sign" {
  var signals = good_signals()
  signals[1] = -0.002
  expect readings_event("P1.csv", with_a2("\u{2212}0.002")) == readout(1, signals)
}

test "a stray character before a number never spoils its well" {
  var negative = good_signals()
  negative[1] = -0.6
  strays = unseen_characters() + "'`´(=_~‐‑‒–—−－＋±".char_list()
  for stray in strays {
    event = readings_event("P1.csv", with_a2("\"{stray}0.6\"")) catch _ { continue }
    expect event == readout(1, good_signals()) or event == readout(1, negative)
  }
}

test "damaged readings are refused, and don't fail the plate" {
  good = readings_file(good_signals())
  expect readings_problem("P1.csv", with_a2(each("1e10", "1e999", "0.6x", "\"0,6\"")))
    == "line 3: signal has to be a number between -1e9 and 1e9"
  expect readings_problem("P1.csv", good.replace(",", ";")).contains("decimal commas")
  expect readings_problem("P1.csv", good.cut_text("H12").0) == "there's no row for H12"
  expect readings_problem("P1.csv", good + "A01,1\n") == "line 98: A1 is listed twice"
  expect readings_problem("P1.csv", good + "I1,1\n") == "line 98: well has to be from A1 to H12"
  expect readings_problem(
    each("P1", "plate.csv", "P1.xlsx", "P1.turned", "P1.turned.lost", "P1.old.csv"),
    good,
  ).starts_with("the name")
}

test "readings that are cut short in their last row are refused" {
  cut = readings_file(good_signals()).cut_text("H12").0 + each("H12,", "H12,0")
  expect readings_problem("P1.csv", cut)
    == "the last row has no line ending, so the file may have been cut short"
}

test "wherever readings are cut short, they're refused" {
  plain = readings_file(good_signals())
  file = each(copy plain, plain.replace(",", ";").replace(".", ",").replace("\n", "\r\n"))
  expect readings_problem("P1.csv", file) == "accepted"
  for size in 0..file.size {
    expect readings_problem("P1.csv", file[..size]) != "accepted"
  }
}

test "a plate is declared lost by a file's name" {
  expect readings_event("P00002.lost", "dropped on the floor") == :lost(Loss { plate: 2 })
}

test "a plate is recalled by a file's name" {
  expect readings_event(each("P00002.recall", "p2.RECALL"), "") == recalled(2)
}

test "no damage to a file makes the parser panic" (position: u16, new_byte: u8?, is_samples: Bool) {
  valid = if is_samples { "{header}T,\"Blå\",200,30,3\n" } else { with_a2("OVER") }
  var contents = copy valid.bytes
  index = Int(position) % contents.size
  if new_byte is some(byte) { contents[index] = byte } else { contents.truncate(index) }
  _ = (if is_samples {
    samples_event(contents)
  } else {
    readings_event("P1.csv", contents)
  }) catch Invalid(_) {
    return
  }
}

const sample_rows: List<List<Text>> = [
  ["tube", "variant", "volume_ul", "temperature_c"],
  ["T-A", "A", "200", "30"],
]

fn reading_rows(dialect: Dialect) -> List<List<Text>> {
  readings_file(good_signals()).lines().map(line => {
    line.split(',')
      .map(cell => if dialect == :semicolons { cell.replace(".", ",") } else { copy cell })
  })
}

test "whatever other columns a file has, it says the same" (extras: List<Extra>, dialect: Dialect) {
  style = Style.plain(dialect, extras)
  expect samples_event(style.write(sample_rows)) == submitted([request("A")])

  expect readings_event("P1.csv", style.write(reading_rows(dialect))) == readout(1, good_signals())
}

// A heading that lists all the columns makes it a matter of opinion which is the separator.
fn without_sample_headers(extras: [Extra]) -> List<Extra> {
  extras.filter(extra => not extra.heading.has(:sample_header))
}

test "a reason names the column that's missing" (extras: List<Extra>, dialect: Dialect) {
  style = Style.plain(dialect, without_sample_headers(extras))
  for gone, column in sample_rows[0] {
    rows = sample_rows.map(row => row[..gone] + row[gone + 1..])
    expect samples_problem(style.write(rows)) == "there's no column {column}"
  }
}

test "an ignored heading may have a stray quote, or be another's too" {
  headings = each(`5" plate;b`, `"OD" raw, 1, 2, 3, 4, 5, 6;b`, "note;note", "Note;note ", ";")
  expect samples_event("tube;variant;volume_ul;temperature_c;{headings}\r\nT-A;A;200;30;x;y\r\n")
    == submitted([request("A")])
}

test "a file that isn't valid CSV is refused for that, and not for a column that it has" {
  (rest, line, kind) = each(
    (";Tube\nT;A;20;30;T\n", 1, csv.ErrorKind.duplicate_column),
    (";\"note, a, b, c, d, e\nT;A;20;30;x\n", 1, csv.ErrorKind.unclosed_quote),
    (";".repeat(max_columns), 1, csv.ErrorKind.too_many_cells),
    ("\nT;A;20;30;x\n", 2, csv.ErrorKind.wrong_cell_count),
    ("\nT;A;20\n", 2, csv.ErrorKind.wrong_cell_count),
    (";note\nT;A;20;30;5\" plate\n", 2, csv.ErrorKind.bare_quote),
  )
  expect samples_problem("tube;variant;volume_ul;temperature_c{rest}")
    == "line {line}: {kind.message()}"
}

test "a list's last heading is read, though it's quoted and its line ends in CR LF" {
  columns = `"tube","variant","volume_ul","temperature_c"`
  (heading, cell, asked) = each(
    (`,"repeats"`, ",6", Request { ..request("A"), repeats: 6 }),
    (`,"correction"`, `,"yes"`, correction("A", 200)),
    ("", "", request("A")),
  )
  expect samples_event("{columns}{heading}\r\n\"T-A\",\"A\",200,30{cell}\r\n") == submitted([asked])
}

test "so is the last heading of readings" {
  file = readings_file(good_signals()).replace("well,signal", `"well","signal"`)
  expect readings_event("P1.csv", file.replace("\n", "\r\n")) == readout(1, good_signals())
}

// Every column that a list can have, with values that differ from the defaults.
const full_rows: List<List<Text>> = [
  ["tube", "variant", "volume_ul", "temperature_c", "repeats", "correction"],
  ["T-A", "A", "200", "30", "6", "yes"],
]

fn full_list() -> Event { submitted([Request { ..correction("A", 200), repeats: 6 }]) }

test "however a valid file is written, it says the same" (style: Style) {
  list = style.write(full_rows)
  expect samples_event(list) == full_list()
  expect samples_event(list.trim_suffix("\n").trim_suffix("\r")) == full_list()
  expect readings_event("P1.csv", style.write(reading_rows(style.dialect)))
    == readout(1, good_signals())
}

test "whichever of a list's headings are quoted, it says the same" {
  var styles = common_styles()
  for edit style in styles {
    for choice in 0..64 {
      for at in 0..13 { style.is_quoted[at] = (choice >> (at % 6)) % 2 == 1 }
      expect samples_event(style.write(full_rows)) == full_list()
    }
  }
}

fn quote_problem(line: Int, column: Str) -> Text {
  "line {line}: the heading {column} has a stray quote"
}

test "a stray quote doesn't hide the column of repeats" {
  heading = each(`repeats"`, `"repeats" `)
  expect samples_problem("tube,variant,volume_ul,temperature_c,{heading}\nT1,V1,200,30,6\n")
    == quote_problem(1, "repeats")
}

table Mark | text: Str {
  quote    | "\""
  space    | " "
  no_break | "\u{a0}"
}

type QuoteCount = Int where 0 <= it <= 2

// What's typed before a heading's name, after its second letter, and after it.
data Slip { before: List<Mark>, inside: QuoteCount, after: List<Mark> }

fn Slip.apply(self, name: Str) -> Text {
  @before.map(mark => mark.text).join("")
    + "{name[..2]}{"\"".repeat(@inside)}{name[2..]}"
    + @after.map(mark => mark.text).join("")
}

// What a strict reader finds wrong with this heading by itself.
fn strict_fault(heading: Str) -> csv.ErrorKind? {
  _ = csv.rows(heading, ',') catch e { return e.kind }
  none
}

// Writes the rows with one heading just as it was typed. Returns the file and that heading's line.
fn Style.write_typed(self, take rows: List<List<Text>>, column: Int, typed: Str) -> (Text, Int) {
  rows[0][column] = "@"
  file = @write(rows).replace(`"@"`, "@")
  (file.replace("@", typed), file.cut('@').0.count("\n") + 1)
}

// Begins each other heading with a word. A quote that's left open would be validly closed by the
// opening quote of ",x", and no reader could tell that from what was meant.
fn Style.with_worded_extras(self) -> Style {
  word: List<HeadingPart> = [:word]
  Style { ..self, extras: @extras.map(extra => Extra { ..extra, heading: word + extra.heading }) }
}

fn expect_each_column_refused(style: Style, mistype: fn(Str) -> Text) {
  for at, column in full_rows[0] {
    (file, line) = style.write_typed(full_rows, at, mistype(column))
    expect samples_problem(file) == quote_problem(line, column)
  }

  for at, column in ["well", "signal"] {
    (file, line) = style.write_typed(reading_rows(style.dialect), at, mistype(column))
    expect readings_problem("P1.csv", file) == quote_problem(line, column)
  }
}

test "any invalid quotes in a heading that's read refuse the file" (slip: Slip, style: Style) {
  if strict_fault(slip.apply("name")) is none { return }
  expect_each_column_refused(style.with_worded_extras(), column => slip.apply(column))
}

test "the likeliest slips are refused in every dialect, and in any case" {
  (before, after) = each(("", `"`), (`"`, ""), (`"`, `" `), (` "`, `"`), (`"`, `""`), (`""`, `""`))
  is_quoted = each(false, true)
  for style in common_styles() {
    expect_each_column_refused(
      Style { ..style, is_quoted: [is_quoted; 13] },
      column => "{before}{column.upper_ascii()}{after}",
    )
  }
}

const filler: List<Text> = ["x"]

test "the same in another heading are ignored, unless a quote is left open" (
  slip: Slip,
  style: Style,
) {
  typed = slip.apply("note")
  rows = full_rows.map(row => filler + row)
  (file, line) = style.with_worded_extras().write_typed(rows, 0, typed)
  if strict_fault(typed) == :unclosed_quote {
    problem = samples_problem(file)
    expect problem.starts_with("line {line}: ") and problem.contains("quote")
  } else {
    expect samples_event(file) == full_list()
  }
}

test "a quote that's left open isn't hidden by the next heading's stray one" {
  separator = each(Dialect.all).separator
  list = "tube,variant,volume_ul,temperature_c,\"repeats,5\" plate\nT-A,A,200,30,6,x\n"
  expect samples_problem(list.replace(",", separator)) == quote_problem(1, "repeats")

  readings = "\"well,signal,5\" plate\nA1,1,x\n"
  expect readings_problem("P1.csv", readings.replace(",", separator)) == quote_problem(1, "well")
}

test "a heading that only resembles one that's read is ignored, even beside a stray quote" {
  heading = each(
    `"repeats, planned"`,
    `"repeats, planned" first`,
    `"old,repeats"`,
    "\"repeats\n(planned)\"",
    `repeats" 2`,
    `signal"`,
    `"repeats"""`,
  )
  file = "tube,variant,volume_ul,temperature_c,{heading},5\" plate\nT-A,A,200,30,6,x\n"
  expect samples_event(file) == submitted([request("A")])
}

type Kept = Int where 0 <= it < 4

test "a valid file that lacks columns is told so, and its quotes aren't blamed" (
  style: Style,
  kept: Kept,
) {
  plain = Style { ..style, extras: without_sample_headers(style.extras) }
  rows = sample_rows.map(row => row[..kept] + filler)
  expect samples_problem(plain.write(rows)) == "there's no column {sample_rows[0][kept]}"
}

test "a file with no known column is refused for that, though a quoted heading has a comma" {
  expect samples_problem("\",\";x\n\",\";x\n") == "there's no column tube"
}

test "a slip is refused even if another separator would read the file without that column" {
  headings = `tube,variant,volume_ul,temperature_c,repeats",;tube;variant;volume_ul;temperature_c`
  expect samples_problem("{headings}\nT-A,A,200,30,6,;T-A;A;200;30\n")
    == quote_problem(1, "repeats")
}

test "a header that's too wide or ends in a lone CR is refused for that, if it's quoted too" {
  (rest, kind) = each(
    (";".repeat(max_columns), csv.ErrorKind.too_many_cells),
    (";\"note\"\rT;A;20;30;x\r", csv.ErrorKind.bare_cr),
  )
  expect samples_problem(`"tube";"variant";"volume_ul";"temperature_c"` + rest)
    == "line 1: {kind.message()}"
}
