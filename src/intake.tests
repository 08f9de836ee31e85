import ./fixtures { readout, recalled }
import ./intake/helpers { header, with_a2 }
import ./readings { Signal }

test "readings that were taken turned round are turned back" (drawn: [Signal?; 96]) {
  signals = drawn.map(signal => signal)
  var file = "well,signal\n"
  for row, letter in "HGFEDCBA".char_list() {
    for column in 0..12 {
      file.add("{letter}{12 - column},{signals[row * 12 + column]?.text() else "OVER"}\n")
    }
  }

  expect readings_event(each("P00007.turned.csv", "p7.Turned.CSV"), file) == readout(7, signals)
}

test "a plate is declared lost by a file's name" {
  expect readings_event("P00002.lost", "dropped on the floor") == :lost(Loss { plate: 2 })
}

test "a plate is recalled by a file's name" {
  expect readings_event(each("P00002.recall", "p2.RECALL"), "") == recalled(2)
}

test "no damage to a file makes the parser panic" (position: u16, new_byte: u8?, is_samples: Bool) {
  valid = if is_samples { "{header}T,\"Blå\",200,30,3\n" } else { with_a2("OVER") }
  var contents = copy valid.bytes
  index = Int(position) % contents.size
  if new_byte is some(byte) { contents[index] = byte } else { contents.truncate(index) }
  _ = (if is_samples {
    samples_event(contents)
  } else {
    readings_event("P1.csv", contents)
  }) catch Invalid(_) {
    return
  }
}
