// The name of a file in readings/ says which plate it's about, and what has become of that plate.
import ../plates

// An `unknown` file is rejected, but like its plate's other files it first waits for a recall.
pub type Kind = readings | turned_readings | loss | recall | unknown

pub data PlateFile { plate: Int, kind: Kind }

// The extension is all that follows the first dot.
table kind_of(extension: Str) -> Kind {
  "csv"        => :readings
  "turned.csv" => :turned_readings
  "lost"       => :loss
  "recall"     => :recall
  else         => :unknown
}

// Returns none if the name isn't a plate's.
pub fn parse(name: Str) -> PlateFile? {
  (stem, extension) = name.cut('.')
  PlateFile { plate: try plates.parse_name(stem), kind: kind_of((extension else "").lower_ascii()) }
}

pub fn recalled_plate(name: Str) -> Int? {
  if parse(name) is some(file) and file.kind == :recall { file.plate } else { none }
}
