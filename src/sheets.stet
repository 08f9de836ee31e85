// The CSV files that the robot and the researchers read.
import csv
import time
import ./assays { Assay }
import ./lab { Lab, Outcome }
import ./ledger
import ./plates { Plate }
import ./wells

// Names are written as they are, since programs read these files too. None begins as a formula
// does, but a spreadsheet that splits at semicolons may find one inside a name such as `V1;=1+1;`.
fn new_sheet(header: Str) -> csv.Writer {
  var sheet = csv.Writer.for_programs(',', line_ending: :lf)
  for column in header.split(',') { sheet.write_cell(column) }
  sheet.end_row()
  sheet
}

// The robot's instructions, with a row for each of the plate's wells.
pub fn layout(plate: Plate) -> Text {
  var sheet = new_sheet("well,content,variant,tube,volume_ul,temperature_c")
  dose = "{ledger.dose}"
  for well in wells.all() {
    cells: List<Text> = match plate.content(well) {
      :blank => ["blank", "", "", dose]
      :reference => ["reference", "", "", dose]
      :sample(repeat) => ["sample", repeat.variant, repeat.tube, dose]
      :empty => ["empty", "", "", "0"]
    }

    sheet.write_cell(wells.name(well))
    for cell in cells { sheet.write_cell(cell) }
    sheet.write_cell("{plate.temperature}")
    sheet.end_row()
  }

  sheet.take_text()
}

fn status(assay: Assay, doses_short: Size) -> Str {
  if assay.measurements.size >= assay.wanted { return "done" }
  if doses_short > 0 { "needs_sample" } else { "testing" }
}

// Each variant's activity, at each temperature that it was asked for.
pub fn report(state: Lab) -> Text {
  var sheet = new_sheet(
    "variant,temperature_c,status,activity_pct,lowest_pct,highest_pct,"
      + "wanted,good,running,waiting,spoiled,doses_left,wells"
  )
  for key in state.assays.keys().sorted_by(key => (key.variant[..], key.temperature)) {
    assay = state.assays[key]
    summary = assay.summary()
    sheet.write_row([
      key.variant,
      "{key.temperature}",
      status(assay, state.doses_short(key)),
      summary?.median.text() else "",
      summary?.lowest.text() else "",
      summary?.highest.text() else "",
      "{assay.wanted}",
      "{assay.measurements.size}",
      "{assay.running}",
      "{assay.queue.size}",
      "{assay.spoiled}",
      "{state.doses_left(key.variant)}",
      assay.measurements.map(each => "{plates.name(each.plate)}:{wells.name(each.well)}").join(" "),
    ])
  }

  sheet.take_text()
}

pub fn describe(outcome: Outcome) -> Text {
  match outcome {
    :running => "running"
    :lost => "lost"
    :read(reading) => if reading.fault() is some(fault) {
      "failed: {fault.message}"
    } else {
      "passed"
    }
  }
}

pub fn plate_list(state: Lab) -> Text {
  var sheet = new_sheet("plate,temperature_c,samples,launched,z_prime,status")
  for index, run in state.runs {
    plate = state.ledger.plates[index]
    z_prime = if run.outcome is :read(reading) { reading.z_prime() } else { none }
    sheet.write_row([
      plates.name(index + 1),
      "{plate.temperature}",
      "{plate.repeats.size}",
      time.format(run.launched),
      z_prime?.to_fixed(3) else "",
      describe(run.outcome),
    ])
  }

  sheet.take_text()
}
