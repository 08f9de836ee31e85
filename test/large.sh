#!/bin/sh
# Takes a campaign of variants from one file to the final report, and checks the rules on the
# layouts themselves. Set VARIANTS for another size.
set -eu
demo=$(dirname "$0")/../demo
variants=${VARIANTS:-10000}

mkdir -p lab/samples
awk -v count="$variants" 'BEGIN {
  print "tube,variant,volume_ul,temperature_c"
  for (i = 1; i <= count; i++) print "T" i ",V" i "," 50 + i % 100 "," 20 + i % 3 * 10
}' > campaign.csv
cp campaign.csv lab/samples/

mkdir made
while "$PROGRAM" run lab --once --max-wait 0s --settle 10ms 2>> log || { cat log; exit 1; }; do
  set -- lab/plates/P*.csv
  [ -e "$1" ] || break
  cp "$@" made/
  "$demo/reader.sh" lab
done

"$PROGRAM" plates lab > plates.csv
"$PROGRAM" report lab | cmp - lab/report.csv
awk -F, -v count="$variants" '
  function check(holds, rule) { if (!holds) { print FILENAME ": " rule ": " $0; broken = 1; exit } }
  FNR == 1 { next }
  FILENAME == "campaign.csv" { left[$1] = $3; temperature[$2] = $4; next }
  FILENAME == "plates.csv" { passed[$1] = $6 == "passed"; next }
  FILENAME == "lab/report.csv" {
    reported++
    check($3 == "done" || ($3 == "needs_sample" && left["T" substr($1, 2)] < 20), "unfinished")
    check($6 - $5 < 4, "the repeats disagree")
    for (i = split($13, used, " "); i > 0; i--) {
      check(passed[substr(used[i], 1, 6)], "a failed plate is in a result")
    }
    next
  }
  FNR == 2 { split("", seen); split("", kinds); plate++; pattern = turned = ""; left_side = 0 }
  $2 == "reference" {
    pattern = pattern " " FNR - 2
    turned = " " 97 - FNR turned
    left_side += (FNR - 2) % 12 < 6
  }
  { kinds[$2]++ }
  $2 == "sample" {
    check(!seen[$3]++, "two repeats share a plate")
    check((left[$4] -= $5) >= 0, "a tube is overdrawn")
    check($6 == temperature[$3], "the temperature is wrong")
  }
  FNR == 97 {
    check(kinds["blank"] == 8 && kinds["reference"] == 8, "a control is missing")
    check(3 <= left_side && left_side <= 5, "the references are on one side")
    check(!(pattern in latest) || plate - latest[pattern] >= 64, "a pattern came back too soon")
    latest[pattern] = plate
    check(!(turned in latest), "a pattern is another turned round")
  }
  END { exit broken || reported != count }
' campaign.csv plates.csv made/* lab/report.csv
