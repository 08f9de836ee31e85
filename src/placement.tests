// Puts the same assays on several plates, and returns the wells that each one had.
fn place_repeats(assay_count: Size, repeats: Size, seed: Int) -> List<List<Well>> {
  var used = List.filled(assay_count, List<Well>())
  for plate in 0..repeats {
    chosen = choose_wells(used, seed + plate)
    expect Set.of(chosen).size == assay_count
    for i, well in chosen { used[i].push(well) }
  }

  used
}

test "three repeats get different rows and columns, even on full plates" (seed: u32, size: u8) {
  for used in place_repeats(wells.for_samples - Int(size) % wells.for_samples, 3, seed) {
    expect used.all(well => not wells.is_control(well))
    expect Set.of(used.map(well => wells.row(well))).size == 3
    expect Set.of(used.map(well => wells.column(well))).size == 3
  }
}

test "with room to spare, at most one repeat is on the edge" (seed: u32) {
  for used in place_repeats(10, 3, seed) { expect used.count(well => wells.is_on_edge(well)) <= 1 }
}

test "an assay has every sample well once before it has one twice" {
  expect Set.of(place_repeats(1, wells.for_samples, 0)[0]).size == wells.for_samples
}
