// Splits a file's header into its headings. A quote that isn't valid CSV is a stray one, which a
// heading may have and a row may not, since there it may be all that shows that a cell was split.
// So csv.Reader only gets the rows. csv.repair won't do, as it can't say which headings it changed.
import csv
import ./names
import ./reasons { Invalid }

pub type Quotes =
  | valid
  | stray
  // A stray quote opens the heading and isn't closed, so where it was meant to end is only a guess.
  | left_open(csv.ErrorKind)

// `name` is the column that it names, once any stray quotes are dropped.
pub data Heading { name: Text, line: Int, quotes: Quotes }

pub data Header {
  headings: List<Heading>,
  // Where its last heading ends, and on which line.
  end: Size,
  last_line: Int,
  // What's wrong with it, other than its quotes. If it has a fault, it may lack some headings.
  fault: csv.ParseError?,
}

const line_ends = ascii_set("\r\n")

// `may_join` says whether `"a,b" c` is one heading, or two of which the first is left open.
pub fn split(text: Str, separator: csv.Separator, max_headings: Int, may_join: Bool) -> Header {
  var at = text.size - text.trim_prefix("\u{feff}").size, line = 1
  var fault: csv.ParseError? = none

  // Blank lines may come first.
  while text.get(at) is some(byte) and line_ends.has(byte) {
    if fault is none and is_lone_cr(text, at) { fault = csv.ParseError { line, kind: :bare_cr } }
    if byte == '\n' { line += 1 }
    at += 1
  }

  var headings = List<Heading>()
  loop {
    (size, quotes) = first_heading(text[at..], separator, may_join)
    typed = text[at..at + size]
    headings.push(Heading { name: names.of_column(unquoted(typed, quotes)), line, quotes })
    line += typed.count("\n")
    at += size
    if text.get(at) != separator or headings.size == max_headings { break }
    at += 1
  }

  if text.get(at) == separator {
    fault = fault else csv.ParseError { line: headings[0].line, kind: :too_many_cells }
  } else if is_lone_cr(text, at) {
    fault = fault else csv.ParseError { line, kind: :bare_cr }
  }

  Header { headings, end: at, last_line: line, fault }
}

fn is_lone_cr(text: Str, at: Int) -> Bool { text.get(at) == '\r' and text.get(at + 1) != '\n' }

// Returns the size of the heading that the text begins with, and how it's quoted.
fn first_heading(text: Str, separator: csv.Separator, may_join: Bool) -> (Size, Quotes) {
  size = unquoted_size(text, separator)
  if not text.starts_with("\"") {
    return (size, if text[..size].has('"') { :stray } else { :valid })
  }

  close = closing_quote(text) else return (size, :left_open(:unclosed_quote))
  trailing = unquoted_size(text[close + 1..], separator)
  if trailing == 0 { return (close + 1, :valid) }

  // The quote that seems to close this heading may belong to a later one, or to a row.
  is_own = close < size
    or (may_join and text[close - 1] != separator and text[..close].find_in(line_ends) is none)
  if is_own { (close + 1 + trailing, :stray) } else { (size, :left_open(:text_after_quote)) }
}

fn unquoted_size(text: Str, separator: csv.Separator) -> Size {
  text.bytes.find_where(byte => byte == separator or line_ends.has(byte)) else text.size
}

// The text begins with a quote. Doubled ones don't close it.
fn closing_quote(text: Str) -> Size? {
  var at = 1
  loop {
    at += try text[at..].find('"')
    if text.get(at + 1) != '"' { return at }
    at += 2
  }
}

fn unquoted(typed: Str, quotes: Quotes) -> Text {
  if quotes != :valid { return typed.replace("\"", "") }
  typed.trim_prefix("\"").trim_suffix("\"").replace("\"\"", "\"")
}

pub fn Header.has(self, column: Str) -> Bool { @headings.any(heading => heading.name == column) }

// Returns none if no stray quote matters to a file that has these columns. One is harmless in a
// heading that's ignored, so long as it's clear where that ends.
pub fn Header.stray_quote_reason(self, columns: [Text]) -> Invalid? {
  for heading in @headings {
    if heading.quotes != :valid and columns.has(heading.name) {
      return Invalid.on_line(heading.line, "the heading {heading.name} has a stray quote")
    }

    if heading.quotes is :left_open(kind) {
      return Invalid.on_line(heading.line, "{kind.message()}")
    }
  }

  none
}
