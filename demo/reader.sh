#!/bin/sh
# reader.sh LAB
#
# Stands in for the robot and the reader: it takes each layout from LAB/plates, and makes up its
# readings. A variant's activity comes from its name. On every seventh plate, starting with the
# second, the reference is dead, and about one sample in fifty overflows.
set -eu

for layout in "$1"/plates/P*.csv; do
  [ -e "$layout" ] || continue
  name=${layout##*/}
  awk -F, -v name="$name" '
    function activity(variant,   i, hash) {
      for (i = 1; i <= length(variant); i++)
        hash = (hash * 31 + index("0123456789ABCDEFGHIJKLMNOPQRSTUVWXYZ", substr(variant, i, 1))) % 151
      return 0.2 + hash / 100
    }
    BEGIN { plate = substr(name, 2) + 0; srand(plate); gain = 0.5 + rand(); print "well,signal" }
    NR > 1 {
      level = 0
      if ($2 == "reference" && plate % 7 != 2) level = 1
      if ($2 == "sample") level = activity($3)
      if ($2 == "sample" && rand() < 0.02) print $1 ",OVER"
      else printf "%s,%.4f\n", $1, gain * (0.1 + level + (rand() - 0.5) * 0.02)
    }
  ' "$layout" > "$1/readings/$name"
  rm "$layout"
done
