// Which of a plate's control wells are blanks, and which are references.
import ./wells { Well }

// For each row, whether its left control is the reference. Its other control is the blank.
pub data Pattern { is_reference_left: [Bool; 8] }

// Every plate had this one, before each got its own.
pub const original = Pattern {
  is_reference_left: [false, false, true, true, false, false, true, true],
}

pub type Role = blank | reference | sample

fn control(row: Int, is_left: Bool) -> Well {
  if is_left { wells.left_controls[row] } else { wells.right_controls[row] }
}

pub fn Pattern.blanks(self) -> [Well; 8] {
  wells.by_row(row => control(row, not @is_reference_left[row]))
}

pub fn Pattern.references(self) -> [Well; 8] {
  wells.by_row(row => control(row, @is_reference_left[row]))
}

pub proof fn each_row_has_both(pattern: Pattern) {
  claim every row in 0..8 {
    (blank, reference) = (pattern.blanks()[row], pattern.references()[row])
    wells.row(blank) == row and wells.row(reference) == row and blank != reference
  }
}

pub fn Pattern.role(self, well: Well) -> Role {
  if @blanks().has(well) { :blank } else if @references().has(well) { :reference } else { :sample }
}

// How the plate looks if it's turned round. Its last row comes first, and left becomes right.
pub fn Pattern.turned(self) -> Pattern {
  claim every row in 0..8 { result.references()[row] == 95 - @references()[7 - row] }

  Pattern { is_reference_left: wells.by_row(row => not @is_reference_left[7 - row]) }
}

// With references on both sides, a gradient across the plate affects them as it does the blanks.
pub fn Pattern.is_balanced(self) -> Bool {
  3 <= @references().count(well => wells.column(well) < 6) <= 5
}

// Of each balanced pattern and its turned form, this takes one, unless they look the same.
fn choose_series() -> List<Pattern> {
  var chosen = List<Pattern>()
  for bits in 0..256 {
    pattern = Pattern { is_reference_left: wells.by_row(row => (bits >> row) % 2 == 1) }
    if pattern.is_balanced() and pattern != pattern.turned() and not chosen.has(pattern.turned()) {
      chosen.push(pattern)
    }
  }

  chosen
}

// New plates take these in turn. Plates that were launched earlier keep theirs, so a later series
// mustn't have any of these turned round.
const series: List<Pattern> = choose_series()

pub fn for_new_plate(number: Int) -> Pattern { series[number.floor_mod(series.size)] }

// The build works this out, which is far quicker than having the prover go through the patterns.
const is_series_sound = series.size == 83 and Set.of(series).size == 83 and series.all(pattern => {
  pattern.is_balanced()
    and pattern != original
    and pattern != original.turned()
    and series.all(other => pattern != other.turned())
})

pub proof fn new_plates_differ(number: Int, other: Int) {
  claim for_new_plate(number).is_balanced()
  claim if 0 < other - number < 83 { for_new_plate(number) != for_new_plate(other) }
  claim for_new_plate(number) != for_new_plate(other).turned()
  claim for_new_plate(number) != original and for_new_plate(number) != original.turned()

  prove is_series_sound
}
