test "old plates' controls are where they always were" {
  expect original.blanks() == [0, 15, 30, 45, 50, 65, 80, 95]
  expect original.references() == [6, 21, 24, 39, 56, 71, 74, 89]
}

test "in any pattern, each row has one blank, one reference and ten samples" (pattern: Pattern) {
  for row in wells.all().chunks(wells.columns) {
    roles = row.map(well => pattern.role(well))
    expect roles.count(it => it == :blank) == 1 and roles.count(it => it == :reference) == 1
    expect roles.count(it => it == :sample) == 10
    expect row.all(well => (pattern.role(well) == :sample) == (original.role(well) == :sample))
  }
}

// These go by the references' wells alone, as someone would who compared the layouts.
fn references_of(pattern: Pattern) -> List<Int> { pattern.references().map(it => Int(it)).sorted() }

fn seen_turned(references: [Int]) -> List<Int> { references.map(well => 95 - well).sorted() }

test "a pattern that's turned has its references in the opposite wells" (pattern: Pattern) {
  expect references_of(pattern.turned()) == seen_turned(references_of(pattern))
}

test "new plates differ, are balanced, and look like no plate that's turned round" {
  first = each(1, 99_950)
  seen = List.filled_by(200, i => references_of(for_new_plate(first + i)))
  turned = Set.of((seen + [references_of(original)]).map(it => seen_turned(it)))
  for at, references in seen {
    expect not seen[at + 1..].first_items(82).has(references) and not turned.has(references)
    expect 3 <= references.count(well => well % 12 < 6) <= 5
  }
}
