// Finds the headings whose quotes aren't valid CSV. csv.repair can't say which those were, and
// after it a slip looks just like a name that has a quote in it.
import csv

// A heading whose quotes aren't valid CSV.
pub data Stray {
  offset: Size,
  without_quotes: Text,
  // If it opens a quote and doesn't close it, where it was meant to end is only a guess.
  left_open: csv.ErrorKind?,
}

// The strays have been made valid, and all else is as it was, on the same lines.
pub data Mended { text: Text, strays: List<Stray> }

// Only the header is mended, since in a row a stray quote may be all that shows that a cell was
// split. `may_join` says whether `"a,b" c` is one heading, or two of which the first is left open.
pub fn mend(text: Str, separator: csv.Separator, max_headings: Int, may_join: Bool) -> Mended {
  var mended = Mended { text: "", strays: [] }, copied = 0
  var start = text.size - text.trim_prefix("\u{feff}").size
  start = text.bytes.skip(start, line_ends)
  for _ in 0..max_headings {
    heading = first_heading(text[start..], separator, may_join)
    end = start + heading.size
    if not heading.is_valid {
      without_quotes = text[start..end].replace("\"", "")
      mended.text.add("{text[copied..start]}\"{without_quotes}\"")
      mended.strays.push(Stray { offset: start, without_quotes, left_open: heading.left_open })
      copied = end
    }

    if text.get(end) != separator { break }
    start = end + 1
  }

  mended.text.add(text[copied..])
  mended
}

const line_ends = ascii_set("\r\n")

data Heading { size: Size, is_valid: Bool = false, left_open: csv.ErrorKind? = none }

fn first_heading(text: Str, separator: csv.Separator, may_join: Bool) -> Heading {
  size = unquoted_size(text, separator)
  if not text.starts_with("\"") { return Heading { size, is_valid: not text[..size].has('"') } }

  close = closing_quote(text) else return Heading { size, left_open: :unclosed_quote }
  trailing = unquoted_size(text[close + 1..], separator)
  if trailing == 0 { return Heading { size: close + 1, is_valid: true } }

  // The quote that seems to close this heading may belong to a later one, or to a row.
  is_own = close < size
    or (may_join and text[close - 1] != separator and text[..close].find_in(line_ends) is none)
  if is_own {
    Heading { size: close + 1 + trailing }
  } else {
    Heading { size, left_open: :text_after_quote }
  }
}

fn unquoted_size(text: Str, separator: csv.Separator) -> Size {
  text.bytes.find_where(byte => byte == separator or line_ends.has(byte)) else text.size
}

// The text begins with a quote. Doubled ones don't close it.
fn closing_quote(text: Str) -> Size? {
  var at = 1
  loop {
    at += try text[at..].find('"')
    if text.get(at + 1) != '"' { return at }
    at += 2
  }
}
