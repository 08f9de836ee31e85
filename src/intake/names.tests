import ../events { Request }
import ../fixtures { request, submitted }
import ../intake { samples_event }
import ./helpers { header, samples_problem, unseen_characters }

// Returns the tube's name as it's kept, or none if it's refused.
fn kept_name(typed: Str) -> Text? {
  event = samples_event("{header}\"{typed}\",A,200,30,3\n") catch _ { return none }
  :submitted(submission) = event else panic("it's a list of samples")
  submission.requests[0].tube
}

test "a name is the same however it's typed" {
  variant = each("BLÅ", "blå", "bla\u{30a}", "\u{a0}Blå ")
  expect samples_event("{header}T-BLÅ,{variant},200,30,3") == submitted([request("BLÅ")])
}

test "a name with a zero-width, no-break or double space is refused" {
  (row, column) = each(
    ("T1\u{200b},A B,20,30,2", "tube"),
    ("T2,A\u{a0}B,20,30,2", "variant"),
    ("T2,A  B,20,30,2", "variant"),
  )
  expect samples_problem("{header}T1,A B,20,30,2\n{row}\n").starts_with("line 3: {column}")
}

test "no space, nor any character that Unicode lists as not drawn, makes a second name" {
  for unseen in unseen_characters() {
    for typed in ["{unseen}T 1", "T{unseen} 1", "T{unseen}1", "T 1{unseen}"] {
      kept = kept_name(typed)
      expect kept is none or kept == "T 1"
    }
  }

  name = each("T 1", "N76D+S103A", "BLÅ Δ183-184", "G195*/R170Y (NY)", "酵素1")
  expect kept_name(name) == name
}

test "a hidden character doesn't hide the column of repeats" {
  file =
    "tube,variant,volume_ul,temperature_c,repeats{each("\u{a0}", "\u{200b}")}\nT-A,A,200,30,6\n"
  expect samples_event(file) == submitted([Request { ..request("A"), repeats: 6 }])
}
