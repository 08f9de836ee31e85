# Enzyme Plate Filler
A worker that packs arriving enzyme samples into 96-well plates with controls and repeats, and uses the controls to decide which results to trust. It watches for samples, readings and deadlines at the same time, in one folder that it shares with the researchers, the pipetting robot and the plate reader.

## Try it
    stet release -o out/platefiller
    mkdir -p tmp/lab/samples && cp demo/samples.csv tmp/lab/samples/
    out/platefiller run tmp/lab --once --max-wait 0s   # launches six partial plates
    demo/reader.sh tmp/lab                             # plays the robot and the reader
    out/platefiller run tmp/lab --once --max-wait 0s   # one plate failed, so it launches another
    out/platefiller plates tmp/lab
    out/platefiller report tmp/lab

Without `--once`, `run` keeps going until it gets SIGTERM, SIGINT or SIGHUP. A full plate is launched at once, and a partial one when a sample has waited for `--max-wait` (4h). A file is read when it has stayed unchanged for `--settle` (2s). `plates` and `report` can be run at any time. The exit code is 1 for a failure, such as a full disk, and 2 for a wrong option. After a failure or a crash, just start it again.

A file that the worker is denied moving stays where it is, and counts for nothing until it can be moved. If report.csv is locked, denied or a folder, the worker tries again every 20 seconds. Either way it logs the name and the reason once, and goes on with all other files and plates. `--once` does all the rest, and then exits with 1.

## The folder
| Path | What's there |
|-|-|
| samples/ | Researchers put CSV files here, with the columns `tube,variant,volume_ul,temperature_c`, and `repeats` if they don't want 3. List a tube once for each temperature |
| plates/P00001.csv | A layout for the robot, which may remove it: `well,content,variant,tube,volume_ul,temperature_c` |
| readings/P00001.csv | The reader puts `well,signal` here, for all 96 wells. If a plate will never be read, make a file named P00001.lost |
| report.csv | Each variant's activity at each temperature, kept up to date |
| accepted/, rejected/ | Files that have been read. A rejected one has its reason beside it, and can be mended and sent again |
| history/, .work/ | The worker's own. history/ is the record of everything, so back it up. An older backup is refused, as NOTES.md explains |

A plate fails if a control has no reading, if its Z′ is below 0.5, or if its references are too weak. They all have to be above the blanks, and their mean has to be at least twice the blanks', not negative, and at least 0.01 above the blanks'. Exactly 0.01 is enough. So signals have to be absorbances, or larger numbers.

An activity is a percentage of the reference, after the blank is subtracted, on the repeat's own plate. The report gives the median of the good repeats, their range and their wells. Its status is `done`, `testing`, or `needs_sample` if one of the row's own waiting repeats has no dose set aside. `doses_left` counts all the variant's doses.

A variant's doses are set aside for its waiting repeats, at all temperatures, in the order that those were queued. A spoiled repeat joins at the back. One with no dose set aside goes on no plate, and doesn't count towards a full one, until more sample comes. NOTES.md has the finer rules.

## What's proved, and what's tested
### Proved
These hold of the worker's state, whatever is sent to it or loaded from the history.

Plates and sample
- Every plate has a blank or a reference in each of its control wells, and no sample takes one's place.
- No two repeats of one variant share a plate.
- All the repeats ever booked from a tube add up to no more than it held, and are of that tube's variant. A tube keeps the volume that it was first given, however often it's sent.
- A repeat's plate has a temperature that was asked for its variant.

Results
- Every measurement is the activity of a well that held that variant at that temperature, on a plate whose controls passed. No well counts twice, and every good reading on a plate that passed counts.
- On a plate that passed, every control was read, every reference was above every blank, and the references' mean was at least twice the blanks', at least 0.01 above it and not negative. A plate that meets those can only fail by its Z′, which is only tested.
- An activity is scaled so that its own plate's blanks average 0% and its references 100%, to the nearest tenth.
- A result is the median of its measurements, and its range runs from the lowest of them to the highest.
- A plate that's out always takes its readings or its loss, and they're final.

Repeats
- A list of samples is refused only if it disagrees about a tube, and the repeats that it asks for are never called off.
- Each repeat that's wanted is waiting, is on a plate that's still out, or is measured. So a spoiled one is waiting again.
- The planner never proposes a plate that's refused.
- The planner only launches a repeat that has a dose set aside, and no other repeat loses its dose by that. Repeats that join a variant's waiting list never go ahead of one that was queued at another moment.
- When the planner has run, no variant's next repeat that has a dose set aside has been waiting, with sample at hand, for `--max-wait` or longer. The deadline that the planner gives is no later than the end of any such wait. Here a tube counts as arriving no earlier than the variant's older tubes, which only matters if the clock was put back.
- A partial plate only goes if the wait of a repeat on it has ended.

It's also proved that the worker adds to the history before it files a file with news as accepted, and before it releases a new plate's layout, and that it reads no more than 16 MB of a file that's sent to it. That the history gets the right events, and which layouts are released, is only tested.

### Where the proofs stop
They begin after a file has been parsed, and end before the layouts and the report are written as CSV. They're about calls that finish, so it isn't proved that the planner always does, or that nothing panics. Indexes and arithmetic are checked at run time, and so is each event as the history is loaded. They take the plate's grid and the size of a dose from the code, and they know a tube or a variant only by its name.

### Only tested
- **Z′,** and which way half a tenth of an activity is rounded. Verdicts and activities are compared with a plain version in whole numbers, on uneven controls and right at the limit.
- **How plates are filled:** the order in which repeats get wells, that each joins the waiting list when it's asked for or spoiled, which goes first of those queued at the same moment, that the oldest tube is drawn on, that a full plate goes at once, when a wait starts, and that no more repeats are run than were asked for. Random campaigns compare each layout, each deadline and the report with a plain model. Every well has its own activity, and in some the clock is put back.
- **The report's status.** In those campaigns, it has to warn of just the rows that are then left without sample.
- **Reading and writing the files,** including that readings are refused wherever they're cut short, and that no invisible character makes a second name.
- **The spread of positions,** that the running worker wakes for a deadline, and that a history with any of its entries missing is refused.
- **Blocked files and a blocked report,** in every mix, on a single pass and on a running worker.
- **Crashes:** that one loses no file, counts no tube twice and releases no plate twice. Simulated kills, power cuts and disk errors are tried on a single pass, and on a worker that keeps running while files arrive and the robot takes its plates. `stet test --thorough` tries every single fault that it can make in those runs.

test/large.sh checks the rules on the layouts and the report of 10,000 variants. With 200,000 variants on 8,100 plates, loading the history and printing the report took about a second and 270 MB.
