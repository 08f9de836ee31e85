import ../fixtures { request, submitted }
import ../intake { samples_event }
import ./helpers { filler, full_list, full_rows, reading_rows, readings_problem, samples_problem }
import ./styles { Dialect, Extra, HeadingPart, Style, common_styles }

table Mark | text: Str {
  quote    | "\""
  space    | " "
  no_break | "\u{a0}"
}

type QuoteCount = Int where 0 <= it <= 2

// What's typed before a heading's name, after its second letter, and after it.
data Typing { before: List<Mark>, inside: QuoteCount, after: List<Mark> }

fn Typing.apply(self, name: Str) -> Text {
  @before.map(mark => mark.text).join("")
    + "{name[..2]}{"\"".repeat(@inside)}{name[2..]}"
    + @after.map(mark => mark.text).join("")
}

// What a strict reader finds wrong with this heading by itself.
fn strict_fault(heading: Str) -> csv.ErrorKind? {
  _ = csv.rows(heading, ',') catch e { return e.kind }
  none
}

// Writes the rows with one heading just as it was typed. Returns the file and that heading's line.
fn Style.write_typed(self, take rows: List<List<Text>>, column: Int, typed: Str) -> (Text, Int) {
  rows[0][column] = "@"
  file = @write(rows).replace(`"@"`, "@")
  (file.replace("@", typed), file.cut('@').0.count("\n") + 1)
}

// Begins each other heading with a word. A quote that's left open would be validly closed by the
// opening quote of ",x", and no reader could tell that from what was meant.
fn Style.with_worded_extras(self) -> Style {
  word: List<HeadingPart> = [:word]
  Style { ..self, extras: @extras.map(extra => Extra { ..extra, heading: word + extra.heading }) }
}

fn quote_problem(line: Int, column: Str) -> Text {
  "line {line}: the heading {column} has a stray quote"
}

fn expect_each_column_refused(style: Style, mistype: fn(Str) -> Text) {
  for at, column in full_rows[0] {
    (file, line) = style.write_typed(full_rows, at, mistype(column))
    expect samples_problem(file) == quote_problem(line, column)
  }

  for at, column in ["well", "signal"] {
    (file, line) = style.write_typed(reading_rows(style.dialect), at, mistype(column))
    expect readings_problem("P1.csv", file) == quote_problem(line, column)
  }
}

// ## Stray quotes in a heading that's read

test "any invalid quotes in a heading that's read refuse the file" (typing: Typing, style: Style) {
  if strict_fault(typing.apply("name")) is none { return }
  expect_each_column_refused(style.with_worded_extras(), column => typing.apply(column))
}

test "the likeliest stray quotes are refused in every dialect, and in any case" {
  (before, after) = each(("", `"`), (`"`, ""), (`"`, `" `), (` "`, `"`), (`"`, `""`), (`""`, `""`))
  is_quoted = each(false, true)
  for style in common_styles() {
    expect_each_column_refused(
      Style { ..style, is_quoted: [is_quoted; 13] },
      column => "{before}{column.upper_ascii()}{after}",
    )
  }
}

test "a stray quote doesn't hide the column of repeats" {
  heading = each(`repeats"`, `"repeats" `)
  expect samples_problem("tube,variant,volume_ul,temperature_c,{heading}\nT1,V1,200,30,6\n")
    == quote_problem(1, "repeats")
}

test "a quote that's left open isn't hidden by the next heading's stray one" {
  separator = each(Dialect.all).separator
  list = "tube,variant,volume_ul,temperature_c,\"repeats,5\" plate\nT-A,A,200,30,6,x\n"
  expect samples_problem(list.replace(",", separator)) == quote_problem(1, "repeats")

  readings = "\"well,signal,5\" plate\nA1,1,x\n"
  expect readings_problem("P1.csv", readings.replace(",", separator)) == quote_problem(1, "well")
}

test "a stray quote is refused even if another separator would read the file without that column" {
  headings = `tube,variant,volume_ul,temperature_c,repeats",;tube;variant;volume_ul;temperature_c`
  expect samples_problem("{headings}\nT-A,A,200,30,6,;T-A;A;200;30\n")
    == quote_problem(1, "repeats")
}

// ## Stray quotes in other headings

test "invalid quotes in another heading are ignored, unless a quote is left open" (
  typing: Typing,
  style: Style,
) {
  typed = typing.apply("note")
  rows = full_rows.map(row => filler + row)
  (file, line) = style.with_worded_extras().write_typed(rows, 0, typed)
  if strict_fault(typed) == :unclosed_quote {
    problem = samples_problem(file)
    expect problem.starts_with("line {line}: ") and problem.contains("quote")
  } else {
    expect samples_event(file) == full_list()
  }
}

test "a heading that only resembles one that's read is ignored, even beside a stray quote" {
  heading = each(
    `"repeats, planned"`,
    `"repeats, planned" first`,
    `"old,repeats"`,
    "\"repeats\n(planned)\"",
    `repeats" 2`,
    `signal"`,
    `"repeats"""`,
  )
  file = "tube,variant,volume_ul,temperature_c,{heading},5\" plate\nT-A,A,200,30,6,x\n"
  expect samples_event(file) == submitted([request("A")])
}

// ## Line numbers

test "a header's blank lines and line breaks count towards the line that a reason gives" {
  (before, after, line, kind) = each(
    ("\n\r\n\r", "\n", 3, csv.ErrorKind.bare_cr),
    ("\n", "\rT,A,20,30,x\r", 3, csv.ErrorKind.bare_cr),
    ("\n", ",".repeat(16_384), 2, csv.ErrorKind.too_many_cells),
    ("\n", ",tube\n", 2, csv.ErrorKind.duplicate_column),
    ("\n", "\n\nT,A\n", 5, csv.ErrorKind.wrong_cell_count),
    ("\n", "\nT,A,20,30,5\"\n", 4, csv.ErrorKind.bare_quote),
  )
  expect samples_problem("{before}tube,variant,volume_ul,temperature_c,\"a\nb\"{after}")
    == "line {line}: {kind.message()}"
}
