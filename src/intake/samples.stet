// Reads a researcher's list of samples.
import ../assays { RepeatCount }
import ../events { Request }
import ../ledger
import ../plates
import ../wells
import ./names
import ./reasons { Invalid }
import ./tables { Columns, Row }

const columns = Columns {
  required: ["tube", "variant", "volume_ul", "temperature_c"],
  optional: ["repeats", "correction"],
}

const default_repeats: RepeatCount = 3

pub fn parse(contents: [u8]) -> List<Request> {
  tables.read(contents, columns, list => {
    var requests = List<Request>()
    list.each_row(row => requests.push(request_in(row)))
    if requests.is_empty() { fail Invalid { reason: "the file has no samples" } }
    requests
  })
}

fn request_in(row: Row) -> Request {
  Request {
    tube: name_in(row, "tube"),
    variant: name_in(row, "variant"),
    volume: number_in(row, "volume_ul", 0, ledger.max_volume),
    temperature: number_in(row, "temperature_c", 0, plates.max_temperature),
    repeats: if row.cells["repeats"].is_empty() {
      default_repeats
    } else {
      number_in(row, "repeats", 1, wells.for_samples)
    },
    is_correction: is_yes(row, "correction"),
  }
}

fn name_in(row: Row, column: Str) -> Text {
  names.of_tube_or_variant(row.cells[column]) catch e { fail row.invalid("{column} {e.message}") }
}

fn number_in(row: Row, column: Str, low: Int, high: Int) -> Int {
  claim if succeeds { low <= result <= high }

  if row.cells[column].to_int() is some(number) and low <= number <= high { return number }
  fail row.invalid("{column} has to be a whole number from {low} to {high}")
}

fn is_yes(row: Row, column: Str) -> Bool {
  match row.cells[column].lower_ascii() {
    "yes" => true
    "no" | "" => false
    else => fail row.invalid("{column} has to be yes, no or empty")
  }
}
