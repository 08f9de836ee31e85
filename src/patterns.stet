// Which of a plate's control wells are blanks, and which are references.
import arrays
import ./wells { Well }

// For each row, whether its left control is the reference. Its other control is the blank.
pub data Pattern { is_reference_left: [Bool; 8] }

// Every plate had this one, before each got its own.
pub const original = Pattern {
  is_reference_left: [false, false, true, true, false, false, true, true],
}

pub type Role = blank | reference | sample

fn control(row: Int, is_left: Bool) -> Well {
  if is_left { wells.left_controls[row] } else { wells.right_controls[row] }
}

pub fn Pattern.blanks(self) -> [Well; 8] {
  arrays.filled_by(row => control(row, not @is_reference_left[row]))
}

pub fn Pattern.references(self) -> [Well; 8] {
  arrays.filled_by(row => control(row, @is_reference_left[row]))
}

pub fn Pattern.role(self, well: Well) -> Role {
  if @blanks().has(well) { :blank } else if @references().has(well) { :reference } else { :sample }
}
