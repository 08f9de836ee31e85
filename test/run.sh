#!/bin/sh
# Runs the built program, $PROGRAM, on real files. It starts in an empty folder.
set -eu

mkdir -p lab/samples
printf 'tube,variant,volume_ul,temperature_c\nT1,A,200,30\n' > lab/samples/first.csv
"$PROGRAM" run lab --once --max-wait 0s --settle 50ms
[ "$(ls lab/plates | wc -l)" -eq 3 ]
"$PROGRAM" report lab | grep -qF 'A,30,testing,,,,3,0,3,0,0,7,'
