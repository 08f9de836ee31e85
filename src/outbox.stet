// Hands plates to the robot exactly once. A layout is staged out of sight, then its plate is saved
// in the history, and then the layout is moved to plates/, where the robot may take it away.
import io
import ./plates { Plate }
import ./sheets

pub type Outbox { staged: Path, released: Path }

pub fn Outbox.create(top: Path) -> Outbox {
  outbox = Outbox { staged: "{top}/.work/plates", released: "{top}/plates" }
  io.make_folders(outbox.staged)
  io.make_folders(outbox.released)
  outbox
}

pub fn Outbox.stage(self, number: Int, plate: Plate) {
  io.save("{@staged}/{plates.name(number)}.csv", sheets.layout(plate))
}

// Releases the layouts of the plates that have been saved. Any others were left by a crash.
pub fn Outbox.release(self, saved_plates: Int) {
  for name in io.list_names(@staged) {
    number = plates.parse_name(name.strip_suffix(".csv") else "")
    if number is some(it) and it <= saved_plates {
      io.rename("{@staged}/{name}", "{@released}/{name}")
    } else {
      io.remove("{@staged}/{name}")
    }
  }
}
