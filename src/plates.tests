import ./patterns { original }

fn repeat(well: Well, variant: Str) -> Repeat { Repeat { well, variant, tube: "T-{variant}" } }

test "an empty, a partial and a full plate all carry every control" (pattern: Pattern) {
  count = each(0, 1, 80)
  free = wells.all().filter(well => not wells.is_control(well))
  repeats = free[..count].map(well => repeat(well, "V{well}"))
  plate = Plate.of(30, pattern, repeats) else panic("the plate is valid")

  contents = wells.all().map(well => plate.content(well))
  expect contents.count(content => content is :blank) == 8
  expect contents.count(content => content is :reference) == 8
  expect contents.count(content => content is :sample(_)) == count
}

test "a plate is refused if a variant or a well is used twice, or a control is displaced" {
  expect Plate.of(30, original, [repeat(1, "A"), repeat(2, "B")]) is not none
  expect Plate.of(30, original, [repeat(1, "A"), Repeat { well: 2, variant: "A", tube: "other" }])
    is none
  expect Plate.of(30, original, [repeat(1, "A"), repeat(1, "B")]) is none
  expect Plate.of(30, original, [repeat(each(0, 6), "A")]) is none
}

test "plates have names" {
  expect name(7) == "P00007" and parse_name("P00007") == 7 and parse_name("p7") == 7
  expect parse_name(each("", "P", "7", "P-1", "P7b", "P99999999999999999999")) is none
}
