// What goes in each well of one plate.
import ./patterns { Pattern }
import ./wells { Well }

pub const max_temperature = 100  // The wells hold water, and this is in degrees Celsius.
pub type Temperature = Int where 0 <= it <= max_temperature

// One measurement of a variant, and the tube that it's drawn from.
pub data Repeat { well: Well, variant: Text, tube: Text }

pub type Content = blank | reference | sample(Repeat) | empty

pub type Plate {
  pub readonly temperature: Temperature,
  pub readonly pattern: Pattern,
  pub readonly repeats: List<Repeat>,
}
  // No sample takes a control's place.
  claim every repeat in @repeats { not wells.is_control(repeat.well) }

  // No two repeats of one variant share a plate, and no two repeats share a well.
  claim every i in 0..@repeats.size {
    every j in 0..i {
      @repeats[i].variant != @repeats[j].variant and @repeats[i].well != @repeats[j].well
    }
  }

pub spec fn is_layout(repeats: [Repeat]) -> Bool {
  every i in 0..repeats.size {
    not wells.is_control(repeats[i].well) and every j in 0..i {
      repeats[i].variant != repeats[j].variant and repeats[i].well != repeats[j].well
    }
  }
}

// Returns none if a repeat is in a control's well, or if two have the same well or variant.
pub fn Plate.of(temperature: Temperature, pattern: Pattern, repeats: [Repeat]) -> Plate? {
  claim (result is not none) == is_layout(repeats)
  claim if result is some(plate) {
    plate.temperature == temperature and plate.pattern == pattern and plate.repeats == repeats
  }

  for i, repeat in repeats {
    if wells.is_control(repeat.well) { return none }
    if repeats[..i].any(other => other.variant == repeat.variant or other.well == repeat.well) {
      return none
    }
  }

  Plate { temperature, pattern, repeats }
}

// Returns what the robot puts in a well.
pub fn Plate.content(self, well: Well) -> Content {
  // Whatever else is on the plate, it has all of its controls.
  claim (result is :blank | :reference) == wells.is_control(well)
  claim (result is :blank) == @pattern.blanks().has(well)
  claim (result is :reference) == @pattern.references().has(well)

  // The robot is given each repeat that was booked, in its own well, and no others.
  claim if result is :sample(repeat) { repeat.well == well and @repeats.has(repeat) }
  claim every repeat in @repeats {
    if repeat.well == well { result == :sample(repeat) }
  }

  match @pattern.role(well) {
    :blank => :blank
    :reference => :reference
    :sample => :sample(@repeats.first_where(repeat => repeat.well == well) else return :empty)
  }
}

// Plates are numbered from 1, in the order that they're launched.
pub fn name(number: Int) -> Text { "P{number.zero_pad(5)}" }

pub fn parse_name(text: Str) -> Int? {
  Int.of(try (try text.upper_ascii().strip_prefix("P")).parse_digits(10))
}
