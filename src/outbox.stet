// Hands plates to the robot exactly once. A layout is staged under a hidden name, then its plate is
// saved in the history, and then the layout gets its real name, and the robot may take it away.
//
// Both names are in one folder. A move between two folders can leave the file in both after a power
// cut, and the plate would then be released again.
import io
import ./plates { Plate }
import ./sheets

pub type Outbox { folder: Path }

const staged_prefix = ".staged-"

pub fn Outbox.create(top: Path) -> Outbox {
  outbox = Outbox { folder: "{top}/plates" }
  io.make_folders(outbox.folder)
  io.sync(outbox.folder)  // A killed run may have left a release unsynced.
  outbox
}

pub fn Outbox.stage(self, number: Int, plate: Plate) {
  io.Folder.open_to_edit(@folder).save("{staged_prefix}{plates.name(number)}", sheets.layout(plate))
}

// Releases the layouts of the plates that have been saved. Any others were left by a crash.
pub fn Outbox.release(self, saved_plates: Int) {
  for name in io.list_names(@folder) {
    plate_name = name.strip_prefix(staged_prefix) else continue
    if plates.parse_name(plate_name) is some(number) and number <= saved_plates {
      io.rename("{@folder}/{name}", "{@folder}/{plate_name}.csv")
    } else {
      io.remove("{@folder}/{name}")
    }
  }
}
