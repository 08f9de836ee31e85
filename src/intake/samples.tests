import ../fixtures { correction, request, submitted }
import ../intake { samples_event }
import ./helpers { header, samples_problem }

test "samples are read from English and Danish spreadsheets" {
  file = each(
    "tube,variant,volume_ul,temperature_c,repeats\nT-A,A,200,30,3\n",
    "tube,variant,volume_ul,temperature_c,repeats\nT-A,A,200,30,",
    "\u{feff}Variant; Tube;Volume_ul;Temperature_C;Note\r\n a ;t-a;200;30;ny, frisk\r\n;;;;\r\n",
  )
  expect samples_event(file) == submitted([request("A")])
}

test "a file that isn't a list of samples is refused" {
  expect samples_problem(header) == "the file has no samples"
  expect samples_problem("") == "there's no column tube"
  expect samples_problem("tube,variant,volume_ul\n") == "there's no column temperature_c"
  expect samples_problem([0xff]) == "the file isn't CSV in UTF-8"
}

test "a bad row is refused by its line" {
  (row, problem) = each(
    ("T,A,-1,30,3", "volume_ul"),
    ("T,A,1.500,30,3", "volume_ul"),
    ("T,A,200,101,3", "temperature_c"),
    ("T,A,200,,3", "temperature_c"),
    ("T,A,200,30,0", "repeats"),
    ("T,A,200,30,81", "repeats"),
    (",A,200,30,3", "tube"),
    ("T,=A1,200,30,3", "variant"),
    ("T,\"A\nB\",200,30,3", "variant"),
    ("T,A\tB,200,30,3", "variant"),
    ("T,A,200", ""),
  )
  expect samples_problem("{header}T0,B,200,30,3\n{row}\n").starts_with("line 3: {problem}")
}

fn with_correction(cell: Str) -> Text {
  "tube,variant,volume_ul,temperature_c,Correction\nT-A,A,200,30,{cell}\n"
}

test "a correction is yes, no or empty, in any case" {
  expect samples_event(with_correction(each("yes", "YES", " yEs ")))
    == submitted([correction("A", 200)])
  expect samples_event(with_correction(each("no", "No", "", " "))) == submitted([request("A")])
}

test "anything else in the column of corrections is refused" {
  cell = each("maybe", "y", "ja", "true", "1", "yes!", "yes no", "ye\u{17f}", "yes\u{200b}")
  expect samples_problem(with_correction(cell)) == "line 2: correction has to be yes, no or empty"
}
