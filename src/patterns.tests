test "old plates' controls are where they always were" {
  expect original.blanks() == [0, 15, 30, 45, 50, 65, 80, 95]
  expect original.references() == [6, 21, 24, 39, 56, 71, 74, 89]
}

test "in any pattern, each row has one blank, one reference and ten samples" (pattern: Pattern) {
  for row in wells.all().chunks(wells.columns) {
    roles = row.map(well => pattern.role(well))
    expect roles.count(it => it == :blank) == 1 and roles.count(it => it == :reference) == 1
    expect roles.count(it => it == :sample) == 10
    expect row.all(well => (pattern.role(well) == :sample) == (original.role(well) == :sample))
  }
}
