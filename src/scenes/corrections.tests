// Corrections of a tube's volume.
import server/scenarios { start_command, wait, write_file }
import ../main { with_empty_lab }
import ../old_histories { old_launches_of_a, old_request_for_a }
import ./helpers {
  correction_header, is_report_current, plain_header, results, start_with_old_history, work,
}

test "mistyped volumes are corrected, and a file with a wrong correction changes nothing"
    with scenarios {
  with_empty_lab(() => {
    write_file("lab/samples/a.csv", plain_header + "T1,V1,20,30\nT2,V2,2000,30\n")
    expect work().count("launched") == 3

    fix = correction_header + "T1,V1,200,30,yes\nt2,V2,200,30,YES\nT3,V3,20,30,no\n"
    write_file("lab/samples/fix.csv", fix)
    expect work() == """
      samples/fix.csv: accepted
      P00004: launched with 2 samples at 30 °C
      P00005: launched with 1 sample at 30 °C

      """
    corrected: List<Text> = [
      "V1,30,testing,,,,3,0,3,0,0,7",
      "V2,30,testing,,,,3,0,3,0,0,7",
      "V3,30,needs_sample,,,,3,0,1,2,0,0",
    ]
    expect results() == corrected and is_report_current()

    write_file("lab/samples/again.csv", fix)
    write_file("lab/samples/disagree.csv", correction_header + "T1,V1,400,30,yes\nT1,V1,200,40,\n")
    write_file("lab/samples/maybe.csv", correction_header + "T1,V1,200,40,maybe\n")
    write_file("lab/samples/stale.csv", plain_header + "T2,V2,2000,40\n")
    write_file("lab/samples/too-low.csv", correction_header + "T1,V1,59,30,yes\n")
    write_file(
      "lab/samples/unknown.csv",
      correction_header + "T3,V3,100,30,yes\nT9,V9,200,30,yes\n",
    )
    write_file("lab/samples/variant.csv", correction_header + "T1,V2,400,30,yes\n")
    expect work() == """
      samples/again.csv: nothing new
      samples/disagree.csv: rejected: tube T1 was already given as 400 µl of V1
      samples/maybe.csv: rejected: line 2: correction has to be yes, no or empty
      samples/stale.csv: rejected: tube T2 was already given as 200 µl of V2
      samples/too-low.csv: rejected: tube T1 can't be corrected to less than the 60 µl that was already booked from it
      samples/unknown.csv: rejected: tube T9 can't be corrected, since it hasn't been listed before
      samples/variant.csv: rejected: tube T1 was given as V1, and only its volume can be corrected

      """
    expect results() == corrected
  })
}

test "a correction takes its doses from the repeats that were queued last" with scenarios {
  with_empty_lab(() => {
    write_file("lab/samples/a.csv", plain_header + "T1,V1,800,40\nT1,V1,800,20\n")
    expect work("--max-wait 1000h") == "samples/a.csv: accepted\n"
    write_file(
      "lab/samples/fix.csv",
      "tube;variant;volume_ul;temperature_c;repeats;Correction\nT1;V1;80;10;1;\nT1;V1;80;40;;Yes\n",
    )
    expect work("--max-wait 1000h") == "samples/fix.csv: accepted\n"
    expect results() == [
      "V1,10,needs_sample,,,,1,0,0,1,0,4",
      "V1,20,testing,,,,3,0,0,3,0,4",
      "V1,40,needs_sample,,,,3,0,0,3,0,4",
    ]
  })
}

test "a running worker corrects an old history's tube, and launches what has waited"
    with scenarios {
  with_empty_lab(() => {
    start_with_old_history([[old_request_for_a(20, 2)], old_launches_of_a([20])])
    wait(5h)
    process = start_command("run lab")
    wait(3s)
    write_file("lab/samples/fix.csv", correction_header + "T1,A,200,30,yes\n")
    wait(5s)
    expect process.stderr()
      == "samples/fix.csv: accepted\nP00002: launched with 1 sample at 30 °C\n"

    // Like any row without `repeats`, it asked for a third, which has a wait of its own.
    expect results() == ["A,30,testing,,,,3,0,2,1,0,8"] and is_report_current()
  })
}
