#!/bin/sh
# Runs the built program, $PROGRAM, with real files and signals. It starts in an empty folder.
set -eu
demo=$(dirname "$0")/../demo

worker=
trap 'code=$?; [ -z "$worker" ] || kill "$worker"; [ $code = 0 ] || cat log' EXIT

start() {
  "$PROGRAM" run lab --max-wait 200ms --settle 50ms 2>> log &
  worker=$!
}

wait_until() {
  for _ in $(seq 600); do
    if "$@"; then return; fi
    sleep 0.1
  done
  echo "timed out: $*"
  exit 1
}

start
wait_until test -e lab/report.csv

# A file is left alone while its writer has it open, however long that stalls.
{
  head -n 2 "$demo/samples.csv"
  sleep 0.5
  tail -n +3 "$demo/samples.csv"
} > lab/samples/demo.csv
wait_until test -e lab/plates/P00006.csv
cmp "$demo/samples.csv" lab/accepted/demo.csv

kill -KILL "$worker"
wait "$worker" || true
start

has_finished() { "$demo/reader.sh" lab && ! grep -q ',testing,' lab/report.csv && ! is_running; }
is_running() { "$PROGRAM" plates lab | grep -q ',running$'; }
wait_until has_finished
[ "$(grep -c ',done,' lab/report.csv)" -eq 4 ]
grep -q '^V104I,20,needs_sample,' lab/report.csv
"$PROGRAM" plates lab | grep -q '^P00002,.*,failed: '
[ "$(grep -c P00002 lab/report.csv)" -eq 0 ]

# Names that aren't text, or are as long as they can be, don't stop the worker. Nor does a pipe.
mkfifo lab/samples/pipe
echo nonsense > "lab/samples/$(printf 'bad\377\nname')"
echo nonsense > "lab/readings/$(printf 'x%.0s' $(seq 255))"
has_two_reasons() { [ "$(cat lab/rejected/*.reason.txt 2> /dev/null | wc -l)" -eq 2 ]; }
wait_until has_two_reasons

# Nor does a file that's larger than the machine's memory. This one takes no room on the disk.
truncate -s 100G lab/samples/huge
wait_until test -e lab/rejected/huge
grep -q 'larger than 16 MB' lab/rejected/huge.reason.txt

# Nor does a folder in the report's place.
rm lab/report.csv
mkdir lab/report.csv
printf 'tube,variant,volume_ul,temperature_c,repeats\nT-900,LATE,20,30,1\n' > lab/samples/late.csv
has_launched_late() { grep -q ',LATE,' lab/plates/P*.csv 2> /dev/null; }
wait_until has_launched_late
[ "$(grep -c "^report.csv: can't be replaced: it's a folder" log)" -eq 1 ]

kill -TERM "$worker"
wait "$worker"
worker=

# A link or a pipe there blocks the report too, and is left as it is.
cp lab/history/00000001.json entry
rmdir lab/report.csv
for plant in 'ln -s history/00000001.json' 'ln -s /dev/null' mkfifo; do
  $plant lab/report.csv
  before=$(ls -li lab/report.csv)
  if "$PROGRAM" run lab --once --settle 10ms 2> log; then exit 1; fi
  grep -q "^report.csv: can't be replaced: " log
  grep -q "all is done except for what's blocked" log
  [ "$(ls -li lab/report.csv)" = "$before" ]
  cmp entry lab/history/00000001.json
  rm lab/report.csv
done
