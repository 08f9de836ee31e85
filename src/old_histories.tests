// Writes histories as the version before patterns did. The JSON is spelled out, so that it stays as
// it was when the program's own types change.
import io
import json
import ./events { Request }
import ./fixtures { even_signals }
import ./plates { Repeat, Temperature }
import ./readings { Signal, Signals }
import ./wells { Well }

// `at` is a time in RFC 3339.
pub data OldEntry { at: Text, events: List<Text> }

pub fn entry_file(number: Int) -> Text { "{number.zero_pad(8)}.json" }

pub fn write_old_history(top: Path, entries: [OldEntry]) {
  io.make_folders("{top}/history")
  for index, entry in entries {
    saved = object([("at", quoted(entry.at)), ("events", array(entry.events))])
    io.save("{top}/history/{entry_file(index + 1)}", saved)
  }
}

pub fn old_submission(requests: [Request]) -> Text {
  written = requests.map(it => object([
    ("tube", quoted(it.tube)),
    ("variant", quoted(it.variant)),
    ("volume", "{it.volume}"),
    ("temperature", "{it.temperature}"),
    ("repeats", "{it.repeats}"),
  ]))
  object([("event", quoted("submitted")), ("requests", array(written))])
}

pub fn old_launch(temperature: Temperature, repeats: [Repeat]) -> Text {
  written = repeats.map(it => {
    object([("well", "{it.well}"), ("variant", quoted(it.variant)), ("tube", quoted(it.tube))])
  })

  object([
    ("event", quoted("launched")),
    ("temperature", "{temperature}"),
    ("repeats", array(written)),
  ])
}

pub fn old_readout(plate: Int, signals: Signals) -> Text {
  object([("event", quoted("read")), ("plate", "{plate}"), ("signals", json.encode(signals))])
}

// A request for A at 30 °C, from the tube T1.
pub fn old_request_for_a(volume: Int, repeats: Int) -> Text {
  old_submission([Request { tube: "T1", variant: "A", volume, temperature: 30, repeats }])
}

// A plate for each of these wells, with that request's repeat in it.
pub fn old_launches_of_a(positions: [Well]) -> List<Text> {
  positions.map(well => old_launch(30, [Repeat { well, variant: "A", tube: "T1" }]))
}

// One well has a sample, and the references are 1.1 unless they're dead.
pub fn old_signals(well: Well, sample: Signal, reference: Signal = 1.1) -> Signals {
  var signals = even_signals(0.1, reference, 0.1)
  signals[well] = sample
  signals
}

fn quoted(text: Str) -> Text { "\"{text}\"" }

fn array(items: [Text]) -> Text { "[{items.join(",")}]" }

fn object(members: [(Text, Text)]) -> Text {
  "\{" + members.map(((name, value)) => "{quoted(name)}:{value}").join(",") + "}"
}
