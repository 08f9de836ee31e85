# Enzyme Plate Filler
A worker that packs arriving enzyme samples into 96-well plates with controls and repeats, and uses the controls to decide which results to trust. It watches for samples, readings and deadlines at the same time, in one folder that it shares with the researchers, the pipetting robot and the plate reader.

## Try it
    stet release -o out/platefiller
    mkdir -p tmp/lab/samples && cp demo/samples.csv tmp/lab/samples/
    out/platefiller run tmp/lab --once --max-wait 0s   # launches six partial plates
    demo/reader.sh tmp/lab                             # plays the robot and the reader
    out/platefiller run tmp/lab --once --max-wait 0s   # one plate failed, so it launches another
    out/platefiller plates tmp/lab
    out/platefiller report tmp/lab

Without `--once`, `run` keeps going until it gets SIGTERM, SIGINT or SIGHUP. A full plate is launched at once, and a partial one when a sample has waited for `--max-wait` (4h). A file is read when it has stayed unchanged for `--settle` (2s). `plates` and `report` can be run at any time. The exit code is 1 for a failure, such as a full disk, and 2 for a wrong option. After a failure or a crash, just start it again.

## The folder
| Path | What's there |
|-|-|
| samples/ | Researchers put CSV files here, with the columns `tube,variant,volume_ul,temperature_c`, and `repeats` if they don't want 3. List a tube once for each temperature |
| plates/P00001.csv | A layout for the robot, which may remove it: `well,content,variant,tube,volume_ul,temperature_c` |
| readings/P00001.csv | The reader puts `well,signal` here, for all 96 wells. If a plate will never be read, make a file named P00001.lost |
| report.csv | Each variant's activity at each temperature, kept up to date |
| accepted/, rejected/ | Files that have been read. A rejected one has its reason beside it, and can be mended and sent again |
| history/, .work/ | The worker's own. history/ is the record of everything, so back it up |

An activity is a percentage of the reference, after the blank is subtracted, on the repeat's own plate. The report gives the median of the good repeats, their range and their wells. Its status is `done`, `testing`, or `needs_sample` if too little is left for the repeats that are waiting. NOTES.md has the finer rules.

## What's proved, and what's tested
These are proved of the worker's state, whatever is sent to it or loaded from the history:
- Every plate has a blank or a reference in each of its control wells, and no sample takes one's place.
- No two repeats of one variant share a plate.
- Every measurement in a result is from a plate whose controls passed. On such a plate every control was read, and every reference was above every blank. A result lies between its own measurements.
- All the repeats ever booked from a tube add up to no more than it held, and are of that tube's variant.
- A repeat's plate has a temperature at which its variant is being tested.
- The counts of a variant's waiting, running and good repeats always add up to the number wanted.

The planner isn't proved. Each plate that it proposes is checked against those rules before it's booked, and a refusal would stop the worker.

The rest is only tested: the other thresholds for controls, the scaling and the median, when plates are launched and how they're filled, that spoiled repeats are run again, the spread of positions, and reading and writing the files. So is the rule that a crash loses no file, counts no tube twice and releases no plate twice, which is tried with simulated kills, power cuts and disk errors. test/large.sh checks the rules on the layouts and the report of 10,000 variants. With 200,000 variants on 8,100 plates, loading the history and printing the report took about a second and 230 MB.
