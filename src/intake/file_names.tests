test parse {
  "P00002.csv"         => PlateFile { plate: 2, kind: :readings }
  "p2.Turned.CSV"      => PlateFile { plate: 2, kind: :turned_readings }
  "P00002.lost"        => PlateFile { plate: 2, kind: :loss }
  "P00002.recall"      => PlateFile { plate: 2, kind: :recall }
  "P00002"             => PlateFile { plate: 2, kind: :unknown }
  "P00002.turned.lost" => PlateFile { plate: 2, kind: :unknown }
  "plate.csv"          => none
}

test "only a name like P00002.recall recalls a plate" {
  expect recalled_plate(each("P00002.recall", "p2.RECALL")) == 2
  name = each("P2", "P2.csv", "plate.recall", "P2.recall.txt", "P2.turned.recall")
  expect recalled_plate(name) is none
}
