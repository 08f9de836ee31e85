// Lists of samples, and the doses that they bring.
import server/scenarios { read_file, write_file }
import ../main { with_empty_lab, with_lab }
import ./helpers { has_plate, header, plain_header, results, work }

test "a bad file is rejected whole, and doesn't hold up the others" with scenarios {
  with_lab(() => {
    write_file("lab/samples/bad.csv", header + "T3,C,200,30,3\nT4,D,lots,30,3\n")
    _ = work("")
    expect read_file("lab/rejected/bad.csv.reason.txt")?.starts_with("line 3: volume_ul") == true
    expect results() == ["A,30,testing,,,,2,0,0,2,0,10", "B,30,testing,,,,2,0,0,2,0,2"]
  })
}

test "a huge file is rejected unread, and doesn't hold up the others" with scenarios {
  with_lab(() => {
    path = "lab/{each("samples/big.csv", "readings/P00001.csv")}"
    scenarios.main_host().edit_disk(disk => disk.write_file(path, List.filled(16_000_001, u8(0))))
    expect work().contains(".csv: rejected: the file is larger than 16 MB\n")
    expect has_plate(2)
  })
}

test "lists with quoted headings and Windows line endings are taken, and can correct a tube"
    with scenarios {
  with_empty_lab(() => {
    columns = `"tube","variant","volume_ul","temperature_c"`
    lists = [
      ("a", columns, `"T1","V1","20","30"`),
      ("b", "\u{feff}" + columns.replace(",", ";") + `;"repeats"`, `"T2";"V2";200;30;6`),
      ("c", "tube\tvariant\tvolume_ul\ttemperature_c\t\"Repeats\"", "T3\tV3\t100\t40\t1"),
      ("d", `"note (a, b; c)"|variant|volume_ul|temperature_c|"tube"`, "x|V4|60|20|T4"),
    ]
    for (name, headings, row) in lists {
      write_file("lab/samples/{name}.csv", "{headings}\r\n{row}\r\n")
    }

    _ = work("--max-wait 1000h")
    expect results() == [
      "V1,30,needs_sample,,,,3,0,0,3,0,1",
      "V2,30,testing,,,,6,0,0,6,0,10",
      "V3,40,testing,,,,1,0,0,1,0,5",
      "V4,20,testing,,,,3,0,0,3,0,3",
    ]

    fix = `"T1","V1",200,30,"yes"`
    write_file("lab/samples/fix.csv", "{columns},\"correction\"\r\n{fix}\r\n")
    expect work("--max-wait 1000h") == "samples/fix.csv: accepted\n"
    expect results()[0] == "V1,30,testing,,,,3,0,0,3,0,10"
  })
}

test "a stray quote rejects a list if it's in a heading that's read, and not in another"
    with scenarios {
  with_empty_lab(() => {
    lists = [
      ("a", "tube,variant,volume_ul,temperature_c,repeats\"\nT1,V1,200,30,6\n"),
      ("b", "tube,variant,volume_ul,\"repeats\" ,temperature_c\r\nT2,V2,200,6,30\r\n"),
      ("c", "tube;variant;volume_ul;temperature_c;Correction\"\nT3;V3;200;30;yes\n"),
      ("d", "tube;variant;5\" plate;volume_ul;temperature_c;\"repeats\"\r\nT4;V4;x;200;30;2\r\n"),
    ]
    for (name, list) in lists { write_file("lab/samples/{name}.csv", list) }
    expect work("--max-wait 1000h") == """
      samples/a.csv: rejected: line 1: the heading repeats has a stray quote
      samples/b.csv: rejected: line 1: the heading repeats has a stray quote
      samples/c.csv: rejected: line 1: the heading correction has a stray quote
      samples/d.csv: accepted

      """
    expect results() == ["V4,30,testing,,,,2,0,0,2,0,10"]
  })
}

test "a later request for a tube doesn't take the doses of an earlier one" with scenarios {
  with_empty_lab(() => {
    write_file("lab/samples/a.csv", header + "T2,B,20,20,1\nT1,A,60,40,3\n")
    _ = work("--max-wait 1000h")
    write_file("lab/samples/b.csv", header + "T1,A,60,20,3\n")
    expect work().count("launched") == 4
    expect results() == [
      "A,20,needs_sample,,,,3,0,0,3,0,0",
      "A,40,testing,,,,3,0,3,0,0,0",
      "B,20,testing,,,,1,0,1,0,0,0",
    ]
  })
}

test "of two temperatures that are asked for together, the lower gets its doses first"
    with scenarios {
  with_empty_lab(() => {
    write_file("lab/samples/a.csv", header + "T1,A,80,40,3\nT1,A,80,20,3\n")
    _ = work("--max-wait 1000h")
    expect results() == ["A,20,testing,,,,3,0,0,3,0,4", "A,40,needs_sample,,,,3,0,0,3,0,4"]
    _ = work()
    expect results() == ["A,20,testing,,,,3,0,3,0,0,0", "A,40,needs_sample,,,,3,0,1,2,0,0"]
  })
}

test "a heading whose quotes are valid CSV is taken at its word, and a .part file is left alone"
    with scenarios {
  with_empty_lab(() => {
    heading = each(`"repeats"""`, "“repeats”", "'repeats'")
    write_file(
      "lab/samples/a.csv",
      "tube,variant,volume_ul,temperature_c,{heading}\nT90,W1,200,40,6\n",
    )
    write_file("lab/samples/later.csv.part", plain_header + "T92,W3,200,40\n")
    expect work("--max-wait 1000h") == "samples/a.csv: accepted\n"
    expect results() == ["W1,40,testing,,,,3,0,0,3,0,10"]
  })
}
