// The tubes of sample, and the plates that have drawn on them.
import ./plates { Plate, Repeat }

pub const max_volume = 1_000_000  // A liter is far beyond any tube.
pub type Microliters = Int where 0 <= it <= max_volume

// How much sample one repeat takes.
pub const dose: Microliters = 20

pub data Tube { variant: Text, volume: Microliters, left: Microliters, arrived: Moment }

// How much has been booked from the tube.
pub fn Tube.spent(self) -> Int { @volume - @left }

pub type Ledger { pub readonly tubes: Map<Text, Tube>, pub readonly plates: List<Plate> }
  // Each tube has lost one dose for each repeat that was ever booked from it.
  claim every id: Text { used(@tubes, id) == dose * draws(@plates, id) }

  // So no tube is booked for more than it held, on all the plates together.
  claim every id, tube in @tubes { dose * draws(@plates, id) <= tube.volume }

  // Each repeat comes from a tube of its own variant.
  claim every plate in @plates {
    every repeat in plate.repeats {
      @tubes.get(repeat.tube) is some(tube) and tube.variant == repeat.variant
    }
  }

spec fn used(tubes: Map<Text, Tube>, id: Text) -> Int {
  if tubes.get(id) is some(tube) { tube.volume - tube.left } else { 0 }
}

spec fn draws(booked: [Plate], id: Text) -> Int {
  booked.sum(plate => plate.repeats.count(repeat => repeat.tube == id))
}

pub fn Ledger.new() -> Ledger { Ledger { tubes: Map(), plates: [] } }

// Returns false if the tube is already known. It's never refilled.
pub fn Ledger.add_tube(
  edit self,
  id: Text,
  variant: Text,
  volume: Microliters,
  now: Moment,
) -> Bool {
  claim result == not (old @tubes).has(id)
  claim if not result { identical(self, old self) }
  claim if result {
    @tubes.get(id) == Tube { variant, volume, left: volume, arrived: now }
  }

  if @tubes.has(id) { return false }
  @tubes[id] = Tube { variant, volume, left: volume, arrived: now }
  true
}

// Replaces what a tube is said to have held at first. What was booked from it stays spent. Returns
// false if that's the volume on record already.
pub fn Ledger.correct(edit self, id: Text, volume: Microliters) -> Bool {
  proved require @tubes.get(id) is some(tube) and tube.spent() <= volume
  claim result == (volume != (old @tubes)[id].volume)
  claim if not result { identical(self, old self) }

  edit tube = @tubes[id]
  if volume == tube.volume { return false }
  tube.left = volume - tube.spent()
  tube.volume = volume
  true
}

pub spec fn has_dose(tubes: Map<Text, Tube>, id: Text, variant: Str) -> Bool {
  tubes.get(id) is some(tube) and tube.variant == variant and tube.left >= dose
}

fn can_draw(tubes: Map<Text, Tube>, repeat: Repeat) -> Bool {
  tubes.get(repeat.tube) is some(tube) and tube.variant == repeat.variant and tube.left >= dose
}

// Whether each tube has lost a dose for each of these repeats that's drawn from it.
pub spec fn has_drawn(before: Map<Text, Tube>, after: Map<Text, Tube>, repeats: [Repeat]) -> Bool {
  every id, tube in before {
    after.get(id)?.left == tube.left - dose * repeats.count(repeat => repeat.tube == id)
  }
}

// Takes a dose for each of the plate's repeats. Returns false, and takes none, if a tube is short.
pub fn Ledger.book(edit self, plate: Plate) -> Bool {
  claim result
    == every repeat in plate.repeats { has_dose(old @tubes, repeat.tube, repeat.variant) }
  claim if result { @plates == old @plates + [plate] } else { identical(self, old self) }

  // Booking changes only what's left in a tube, and leaves other variants' tubes alone.
  claim every id: Text { @tubes.has(id) == (old @tubes).has(id) }
  claim every id, tube in @tubes { tube.left <= (old @tubes)[id].left }
  claim every id, tube in @tubes { tube == Tube { ..(old @tubes)[id], left: tube.left } }
  claim every id, tube in old @tubes {
    plate.repeats.any(repeat => repeat.variant == tube.variant) or @tubes.get(id) == tube
  }

  claim if result { has_drawn(old @tubes, @tubes, plate.repeats) }

  if not plate.repeats.all(repeat => can_draw(@tubes, repeat)) { return false }
  for at, repeat in plate.repeats {
    invariant every later in at..plate.repeats.size { can_draw(@tubes, plate.repeats[later]) }
    invariant every id: Text { @tubes.has(id) == (old @tubes).has(id) }
    invariant every id, tube in @tubes { tube == Tube { ..(old @tubes)[id], left: tube.left } }
    invariant every id, tube in old @tubes {
      plate.repeats.any(each => each.variant == tube.variant) or @tubes.get(id) == tube
    }

    invariant every id: Text {
      used(@tubes, id)
        == used(old @tubes, id) + dose * plate.repeats[..at].count(each => each.tube == id)
    }

    @tubes[repeat.tube].left -= dose
  }

  @plates.push(plate)
  true
}
