// The grid of a 96-well plate, and which of its wells are kept for controls.

pub const rows = 8
pub const columns = 12
pub const per_plate = rows * columns
pub const controls_of_each_kind = rows
pub const for_samples = per_plate - 2 * controls_of_each_kind

// Wells are numbered along the rows, from A1 to H12.
pub type Well = Int where 0 <= it < per_plate

// Each row has one control in columns 1 to 6, and one in the rest. They're staggered, so that a
// gradient across the plate or a drying edge shows in the controls as it does in the samples.
pub const left_controls: [Well; 8] = [0, 15, 24, 39, 50, 65, 74, 89]
pub const right_controls: [Well; 8] = [6, 21, 30, 45, 56, 71, 80, 95]

pub fn is_control(well: Well) -> Bool { left_controls.has(well) or right_controls.has(well) }

pub fn all() -> List<Well> { List.filled_by(per_plate, index => Well(index)) }

pub const sample_wells: List<Well> = all().filter(well => not is_control(well))

// The build works this out, which is far quicker than having the prover go through the wells.
const avoids_controls = sample_wells.all(well => not is_control(well))

pub proof fn sample_wells_are_free() {
  claim sample_wells.size == for_samples and sample_wells.all_distinct(well => well)
  claim every well in sample_wells { not is_control(well) }

  prove avoids_controls
}

pub fn row(well: Well) -> Int { well / columns }
pub fn column(well: Well) -> Int { well % columns }

pub fn by_row<T: Plain>(value: fn(Int) -> T) -> [T; 8] {
  [value(0), value(1), value(2), value(3), value(4), value(5), value(6), value(7)]
}

pub fn is_on_edge(well: Well) -> Bool {
  row(well) == 0 or row(well) == rows - 1 or column(well) == 0 or column(well) == columns - 1
}

const row_letters = "ABCDEFGH"

pub fn name(well: Well) -> Text { "{Char(row_letters[row(well)])}{column(well) + 1}" }

// Reads a name such as B7, b7 or B07.
pub fn parse(text: Str) -> Well? {
  upper = text.upper_ascii()
  row_index = try row_letters.bytes.find(try upper.get(0))
  number = try upper[1..].parse_digits(10)
  if 1 <= number <= columns { Well(row_index * columns + Int(number) - 1) } else { none }
}

test "every well's name reads back" {
  for well in all() { expect parse(name(well)) == well }
  expect name(0) == "A1" and name(95) == "H12" and parse("b07") == 18
}

test "a name outside the grid is refused" {
  expect parse(each("", "A", "A0", "A13", "I1", "1A", "Å1", "A-1")) is none
}
