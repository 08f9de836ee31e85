import ../events { Request }
import ../fixtures { correction, good_signals, readings_file, readout, request, submitted }
import ../intake { readings_event, samples_event }
import ../wells
import ./helpers {
  filler, full_list, full_rows, reading_rows, readings_problem, sample_rows, samples_problem,
}
import ./styles { Dialect, Extra, Style, common_styles }

// ## Valid files, in every dialect

test "however a valid file is written, it says the same" (style: Style) {
  list = style.write(full_rows)
  expect samples_event(list) == full_list()
  expect samples_event(list.trim_suffix("\n").trim_suffix("\r")) == full_list()
  expect readings_event("P1.csv", style.write(reading_rows(style.dialect)))
    == readout(1, good_signals())
}

test "whichever of a list's headings are quoted, it says the same" {
  var styles = common_styles()
  for edit style in styles {
    for choice in 0..64 {
      for at in 0..13 { style.is_quoted[at] = (choice >> (at % 6)) % 2 == 1 }
      expect samples_event(style.write(full_rows)) == full_list()
    }
  }
}

test "a list's last heading is read, though it's quoted and its line ends in CR LF" {
  columns = `"tube","variant","volume_ul","temperature_c"`
  (heading, cell, asked) = each(
    (`,"repeats"`, ",6", Request { ..request("A"), repeats: 6 }),
    (`,"correction"`, `,"yes"`, correction("A", 200)),
    ("", "", request("A")),
  )
  expect samples_event("{columns}{heading}\r\n\"T-A\",\"A\",200,30{cell}\r\n") == submitted([asked])
}

test "the last heading of readings is read, though it's quoted and its line ends in CR LF" {
  file = readings_file(good_signals()).replace("well,signal", `"well","signal"`)
  expect readings_event("P1.csv", file.replace("\n", "\r\n")) == readout(1, good_signals())
}

// ## Columns that are ignored

test "whatever other columns a file has, it says the same" (extras: List<Extra>, dialect: Dialect) {
  style = Style.plain(dialect, extras)
  expect samples_event(style.write(sample_rows)) == submitted([request("A")])

  expect readings_event("P1.csv", style.write(reading_rows(dialect))) == readout(1, good_signals())
}

test "a Danish file is read, though an ignored column's heading has many commas" {
  list = "tube;variant;volume_ul;temperature_c;note (who, when, why, batch, buffer, pH)\n"
  expect samples_problem("{list}T1;V1;200;30;Mette, 8 Jan\n") == "accepted"

  rows = wells.all().map(well => "{wells.name(well)};0,1;0,1\n").join("")
  expect readings_problem("P1.csv", "well;signal;raw (OD, 405 nm, 30 C, 5 min)\n{rows}")
    == "accepted"
}

test "an ignored heading may have a stray quote, or be another's too" {
  headings = each(`5" plate;b`, `"OD" raw, 1, 2, 3, 4, 5, 6;b`, "note;note", "Note;note ", ";")
  expect samples_event("tube;variant;volume_ul;temperature_c;{headings}\r\nT-A;A;200;30;x;y\r\n")
    == submitted([request("A")])
}

// ## Columns that are missing

// A heading that lists all the columns makes it a matter of opinion which is the separator.
fn without_sample_headers(extras: [Extra]) -> List<Extra> {
  extras.filter(extra => not extra.heading.has(:sample_header))
}

test "a reason names the column that's missing" (extras: List<Extra>, dialect: Dialect) {
  style = Style.plain(dialect, without_sample_headers(extras))
  for gone, column in sample_rows[0] {
    rows = sample_rows.map(row => row[..gone] + row[gone + 1..])
    expect samples_problem(style.write(rows)) == "there's no column {column}"
  }
}

type Kept = Int where 0 <= it < 4

test "a valid file that lacks columns is told so, and its quotes aren't blamed" (
  style: Style,
  kept: Kept,
) {
  plain = Style { ..style, extras: without_sample_headers(style.extras) }
  rows = sample_rows.map(row => row[..kept] + filler)
  expect samples_problem(plain.write(rows)) == "there's no column {sample_rows[0][kept]}"
}

test "the column that's said to be missing from a Danish file really is" {
  list = "tube;variant;volume_ul;note (who, when, why, batch, buffer, pH)\nT5;V2;200;Mette, 8 Jan\n"
  expect samples_problem(list) == "there's no column temperature_c"
}

test "a file with no known column is refused for that, though a quoted heading has a comma" {
  expect samples_problem("\",\";x\n\",\";x\n") == "there's no column tube"
}

// ## Files that aren't valid CSV

test "a file that isn't valid CSV is refused for that, and not for a column that it has" {
  (rest, line, kind) = each(
    (";Tube\nT;A;20;30;T\n", 1, csv.ErrorKind.duplicate_column),
    (";\"note, a, b, c, d, e\nT;A;20;30;x\n", 1, csv.ErrorKind.unclosed_quote),
    (";".repeat(max_columns), 1, csv.ErrorKind.too_many_cells),
    ("\nT;A;20;30;x\n", 2, csv.ErrorKind.wrong_cell_count),
    ("\nT;A;20\n", 2, csv.ErrorKind.wrong_cell_count),
    (";note\nT;A;20;30;5\" plate\n", 2, csv.ErrorKind.bare_quote),
  )
  expect samples_problem("tube;variant;volume_ul;temperature_c{rest}")
    == "line {line}: {kind.message()}"
}

test "a header that's too wide or ends in a lone CR is refused for that, if it's quoted too" {
  (rest, kind) = each(
    (";".repeat(max_columns), csv.ErrorKind.too_many_cells),
    (";\"note\"\rT;A;20;30;x\r", csv.ErrorKind.bare_cr),
  )
  expect samples_problem(`"tube";"variant";"volume_ul";"temperature_c"` + rest)
    == "line 1: {kind.message()}"
}

test "a header that's too wide is refused for that, though its columns come after the limit" {
  expect samples_problem(";".repeat(max_columns) + "tube;variant;volume_ul;temperature_c\n")
    == "line 1: {csv.ErrorKind.too_many_cells.message()}"
}
