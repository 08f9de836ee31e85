# Enzyme Plate Filler
This program is for a lab that tests variants of a laundry enzyme. Researchers send it lists of their sample tubes, and it packs the samples into 96-well plates for a pipetting robot. Each plate runs at one temperature and has controls, which are 8 blanks and 8 wells of a known reference. When the plate reader's results come back, the program uses the controls to decide which ones to trust, runs spoiled measurements again, and reports each variant's activity.

It runs as a worker on one folder, which it shares with the researchers, the robot and the reader. A *repeat* is one measurement of a variant in one well, and it uses one *dose*, which is 20 µl of sample. A variant's repeats go on different plates. A plate is *launched* when its layout is given to the robot, and is then *out* until it's read or declared lost.

## Try it
Run these commands from the top of the project. They build the program, give it the list in demo/samples.csv, and have it do one pass without waiting for full plates.

    stet build -o tmp/platefiller
    mkdir -p tmp/lab/samples && cp demo/samples.csv tmp/lab/samples/
    tmp/platefiller run tmp/lab --once --max-wait 0s

It writes six layouts in tmp/lab/plates, and logs them:

    samples/samples.csv: accepted
    P00001: launched with 4 samples at 20 °C
    P00002: launched with 4 samples at 20 °C
    ...
    P00006: launched with 1 sample at 40 °C

Next, let a script play the robot and the reader, and do another pass.

    demo/reader.sh tmp/lab
    tmp/platefiller run tmp/lab --once --max-wait 0s

The second plate's controls fail, so its repeats are run again:

    readings/P00001.csv: passed
    readings/P00002.csv: failed: the references are too weak
    ...
    P00007: launched with 3 samples at 20 °C

Then print the report.

    tmp/platefiller report tmp/lab

The script's readings are random, so your figures may differ a little from these:

    variant,temperature_c,status,activity_pct,lowest_pct,highest_pct,wanted,good,running,waiting,spoiled,doses_left,wells
    N76D+S103A,20,testing,19.9,19.0,20.8,3,2,1,0,1,6,P00001:B9 P00003:E1
    S99D,20,testing,55.6,55.5,55.7,3,2,1,0,1,6,P00001:G1 P00003:E11
    V104I,20,needs_sample,44.2,44.2,44.2,3,1,0,2,1,0,P00001:A8
    WILD-TYPE,20,testing,97.6,97.5,97.8,3,2,1,0,1,3,P00001:G4 P00003:D7
    WILD-TYPE,40,done,97.2,97.1,97.4,3,3,0,0,0,3,P00004:D2 P00005:C11 P00006:B5

## The report
The report has a row for each variant at each temperature that was asked for. An activity is a percentage of the reference, after the blank is subtracted, on the repeat's own plate.

| Column | What it says |
|-|-|
| `variant`, `temperature_c` | These say what was tested, and at how many degrees Celsius. |
| `status` | It's `done` once `good` is at least `wanted`. Until then it's `testing`, or `needs_sample` if one of the row's own waiting repeats has no dose set aside. |
| `activity_pct` | This is the result, the median of all the good repeats. It's empty until there is one. |
| `lowest_pct`, `highest_pct` | These give the range of the good repeats. |
| `wanted` | This many good repeats were asked for. |
| `good` | This many were measured on plates that passed. After a recall, it can exceed `wanted`. |
| `running` | This many are on plates that are out. |
| `waiting` | This many are still to be launched. It's always `wanted` less `good` and `running`, or 0. |
| `spoiled` | This many gave no result, because the plate failed or was lost, or the reader couldn't measure the well. |
| `doses_left` | The variant's tubes have this many doses, for all of its temperatures together. |
| `wells` | These are the good repeats' plates and wells, in the order that their readings were accepted. |

A variant's doses are set aside for its waiting repeats, at all temperatures, in the order that those were queued. A spoiled repeat joins at the back. One with no dose set aside goes on no plate, and doesn't count towards a full one, until more sample comes.

## Running a lab
For real use, build the program with `stet release -o out/platefiller`, which also runs the proofs and the tests. It has three commands, where LAB is the lab's folder:
- `platefiller run LAB` is the worker. It watches for samples, readings and deadlines at the same time, until it gets SIGTERM, SIGINT or SIGHUP. With `--once`, it does what's due and exits.
- `platefiller report LAB` prints the report, and can be run at any time.
- `platefiller plates LAB` lists the plates and how each one went, and can also be run at any time.

The worker launches a full plate at once, and a partial one when a sample has waited for `--max-wait`, which is 4h unless you set it. It reads a file when that has stayed unchanged for `--settle`, which is 2s. The exit code is 1 for a failure, such as a full disk, and 2 for a wrong option. After a failure or a crash, just start it again.

| Path in LAB | What's there |
|-|-|
| samples/ | Researchers put CSV files here, with the columns `tube,variant,volume_ul,temperature_c`, and `repeats` if they don't want 3. They list a tube once for each temperature. |
| plates/P00001.csv | This is a layout for the robot, which may remove it. Its columns are `well,content,variant,tube,volume_ul,temperature_c`. |
| readings/P00001.csv | The reader puts `well,signal` here, for all 96 wells. If they were taken turned round, name the file P00001.turned.csv. If a plate will never be read, make a file named P00001.lost. |
| report.csv | The worker keeps the report up to date here. |
| accepted/, rejected/ | Files go here once they've been read. A rejected one has its reason beside it, and can be mended and sent again. |
| history/, .work/ | These are the worker's own. history/ is the record of everything, so back it up. An older backup is refused, as NOTES.md explains. |

NOTES.md has the finer rules, such as which kinds of CSV are read and when a wait starts.

### When a plate fails
A plate fails if a control has no reading, if its controls are too noisy, or if its references are too weak.
- Noise is judged by Z′, the usual measure of how well the blanks and the references stand apart. It has to be 0.5 or more.
- The references all have to be above the blanks. Their mean has to be at least twice the blanks', not negative, and 0.01 or more above the blanks'. So signals have to be absorbances, or larger numbers.

### Blocked files
A file that the worker is denied moving stays where it is, and counts for nothing until it can be moved. If the system says that report.csv is locked or denied, or if it's anything but an ordinary file, such as a folder, a symbolic link or a pipe, the worker leaves it as it is and tries again every 20 seconds. Either way it logs the name and the reason once, and goes on with all other files and plates. `--once` does all the rest, and then exits with 1.

## Putting mistakes right
### Correcting a tube
If T1 was listed with 20 µl but really held 200, put a list like this in samples/:

    tube,variant,volume_ul,temperature_c,correction
    T1,V1,200,30,yes

Give what the tube held when it was first listed, and not what's in it now. That replaces its volume, up or down, and the doses that were booked from it stay spent. `doses_left`, the doses set aside and the statuses follow at once. The tube keeps its time of arrival and its place among its variant's tubes. From then on an ordinary row has to give the new volume, and the tube can be corrected again.

A cell of `correction` is `yes`, `no` or empty, in any case, and the last two mean an ordinary row. All of a file's rows for one tube have to agree, and one `yes` among them is enough. The row's temperature and repeats count as any row's do, so if you asked for fewer than 3 repeats, give `repeats` again.

The whole file is rejected if a cell says anything else, or if a `yes` is for an unknown tube or gives another variant. It's also rejected if the volume is less than has already been booked from the tube. The reason then says how much that is, and a correction to that figure leaves the tube empty. Send it soon, since the mistyped volume stands until then. To withdraw wells that may have been short of sample, recall their plates and declare them lost.

### Mixed-up readings
Each row has a blank and a reference. Which is which is the plate's pattern, and its layout shows it. New plates take 83 patterns in turn, and none of those is any plate's turned round. Plates from before there were patterns all have the same one.

Readings whose controls fail on their plate, but would pass on any launched plate either way round, are rejected, and the plate goes on waiting. The reason names the nearest plate that they fit, and says `turned round` if they only fit it that way. Rename the file and send it again. If a plate really was filled with another's pattern, declare it lost.

Some mix-ups aren't caught:
- Readings of another plate pass if it has the same pattern. That's two new plates whose numbers are 83, 166, 249 and so on apart, or any two old plates. Plates from different lab folders can share a pattern too. For the same reason, the plate that a reason names may not be the one that was read.
- An old plate passes if it's read turned round, or if its readings are wrongly named .turned.csv, since its pattern looks the same both ways.
- Anything passes that leaves the controls looking right, such as swapped tubes or sample wells, the wrong temperature, or a batch of reference that's evenly too weak or too strong.

Readings that fit no plate fail the one that they're named for, even if they're another's. Nothing checks that a .lost or a .recall names the right plate.

### Recalling a plate
A file named P00001.recall in readings/ makes that plate `running` again. Its wells no longer count as good or spoiled, and its doses stay spent. It then takes readings or a .lost file, as any plate that's out does. So to throw out a bad batch of reference, recall its plates and declare them lost. A plate that's still out only needs its .lost file.

A recall that comes up to `--settle` after its plate's readings or its loss is in time, and that file waits until they're ready together. What happens then goes by the plate, since the files can't show what was meant:
- **If it's already read or lost,** the recall goes first, and the other file replaces what it took back.
- **If it's out,** the recall takes the other file back. The plate stays `running`, no retry is launched, the log says `recalled`, and the file can be sent again.

That rule can't tell wrong readings from their replacement. If a plate is out, and you send wrong readings, a recall and then the right ones before the worker has taken them in, the right ones are taken back too. So send them once the recall has been logged. If the plate has ended, wrong readings that come with its recall count. So do readings that are blocked or still being written when their recall is taken. Both need another recall.

A recall calls off the waiting repeats that are no longer needed, the last queued first. Retries that were already launched stay and count.

## Known limits
- A misspelled optional heading is ignored without a warning, and so are `"repeats"""`, `“repeats”` and `'repeats'`. So check `wanted` in the report.
- If a process holds a write lease on a file and doesn't answer, the whole worker is held up. When that was tried, it took 45 seconds.
- The characters U+2800, U+FFFC and U+1D159 look blank, but get into names.
- Another user's list may be taken half written, if its writer pauses for longer than `--settle`. Its later rows are then lost. If a copy may stall, as one from another machine can, end its name in `.part` until it's complete.
- Lone `"` ditto marks on two rows make one long cell, and hide a row.
- Names are put in capitals, which makes `5µM` look like `5MM`, and makes `S99aA` and `S99AA` one variant.
- A name such as `V1;=1+1;` may become a formula in a spreadsheet that splits at semicolons.

## What's proved, and what's tested
The main rules about plates, sample, results and waiting are proved of the worker's records. Reading and writing the files, Z′, the finer points of filling a plate, and recovery from a crash are only tested. `stet prove --thorough` checks the proofs, and `stet test --thorough --scripts` runs the tests.

### Proved
These hold of the worker's records, whatever is sent to it or loaded from the history.

#### Plates
- **Controls.** Every plate has a blank or a reference in each of its control wells, one of each in every row, and no sample takes one's place.
- **Patterns.** Any 83 new plates in a row get different patterns. Each has three to five references in columns 1 to 6, and none is the old pattern, or any of these turned round.
- **Separate repeats.** No two repeats of one variant share a plate.
- **Temperature.** A repeat's plate has a temperature that was asked for its variant.

#### Tubes and lists
- **Enough sample.** All the repeats ever booked from a tube are of its variant, and add up to no more than its volume on record. A correction that would break this is refused, even if it's true.
- **A tube's record.** Its volume only changes by a correction of that tube, and is then the one that was given. Its variant, its time of arrival and its place among its variant's tubes never change. What's left in it is its volume less all that was booked from it.
- **Refused lists.** A well-formed list of samples is refused just when it disagrees about a tube, or has a correction for an unknown tube, with another variant or to less than was booked. A list that's refused changes nothing.
- **Repeated lists.** A list that's sent twice in a row changes nothing the second time, with or without corrections.

#### Results
- **What counts.** Every measurement is the activity of a well that held that variant at that temperature, on a plate whose controls passed. No well counts twice, and every good reading on a plate that passed counts.
- **Passing.** On a plate that passed, every control was read, every reference was above every blank, and the references' mean was at least twice the blanks', at least 0.01 above it and not negative. A plate that meets those can only fail by its Z′, which is only tested.
- **Scaling.** An activity is scaled so that its own plate's blanks average 0% and its references 100%, to the nearest tenth.
- **The median.** A result is the median of its measurements, and its range runs from the lowest of them to the highest.

#### Mix-ups and recalls
- **A plate's own pattern.** A plate's readings are judged and scaled by its own pattern. Readings that pass on a new plate pass on no plate with another pattern. Turned round, they pass on no plate, new or old.
- **Refused readings.** A plate that's out always takes its loss. It refuses well-formed readings just when they fail on it and would pass on a launched plate, either way round.
- **The nearest fit.** The search finds the nearest such plate, the lower if two are as near, and whether they only fit it turned round. That the reason names that plate is only tested.
- **Recalls.** A plate's readings or its loss are final until that plate is recalled, and any launched plate can be. It's then out, and in no result, until readings or a loss are sent for it. A recall changes no tube and no booking.

#### Repeats and waits
- **What's wanted.** The number of good repeats that are wanted is at least what any accepted row asked for, and never falls.
- **None is forgotten.** Each repeat that's wanted is waiting, is on a plate that's still out, or is measured. Just as many wait as are lacking, after a spoiled well or a recall too.
- **Valid plans.** The planner, which decides what to launch, never proposes a plate that the worker would refuse to book.
- **Doses in turn.** The planner only launches a repeat that has a dose set aside, and no other repeat loses its dose by that. Repeats that join a variant's waiting list never go ahead of one that was queued at another moment.
- **None is late.** Each time the planner runs, it leaves no repeat overdue, and it asks to run again by the time that the next one will be. A repeat is overdue if it's its variant's next at that temperature, was queued at least `--max-wait` ago, and has had a dose set aside for that long.
- **No wait restarts.** While a repeat keeps its dose, its wait never starts again, whatever is sent and whichever tubes the planner's other plates draw on.
- **No plate is early.** A partial plate only goes if a repeat on it has waited for `--max-wait`, or if the clock has been put back by more than that.

#### Files
These two are about what the worker does, and not about its records.
- **Saving comes first.** The worker adds to the history before it files a file with news as accepted, and before it releases a new plate's layout. It's only tested that the history gets the right events, that a layout is hidden from the robot until it's released, and that the right layouts are released.
- **Size.** It reads no more than 16 MB of a file that's sent to it.

### Where the proofs stop
- They can't show that the records are true. A mistyped volume can still overdraw the real tube, and the mix-ups that are listed above can still put wrong readings in a result.
- They begin after a file has been parsed, and end before the layouts and the report are written as CSV.
- They're about calls that finish, so it isn't proved that the planner always does, or that nothing panics. Indexes and arithmetic are checked at run time, and so is each event as the history is loaded.
- They take the plate's grid and the size of a dose from the code, and they know a tube or a variant only by its name.

### Only tested
- **Z′ and rounding.** Verdicts and activities are compared with a plain version in whole numbers, on uneven controls and right at the limit. That includes which way half a tenth is rounded.
- **How plates are filled.** Random campaigns compare each layout, each deadline and the report with a plain model. Every well has its own activity, and in some the clock is put back, plates are recalled or tubes are corrected. They check:
  - the order in which repeats get wells, and which goes first of those queued at the same moment
  - that a repeat joins the waiting list when it's asked for or spoiled, and which one a recall calls off
  - that the oldest tube is drawn on, and that a full plate goes at once
  - when a wait starts, that a variant with no sample left waits from its new tube's arrival, and that a repeat that isn't its variant's next goes in time too
- **The report.** Those campaigns check its status, its count of spoiled wells and the order of its wells. It has to warn of just the rows that are then left without sample.
- **Reading and writing the files.** Among other things, the tests check:
  - that ignored columns change nothing, nor do valid quoting, line endings, a byte-order mark or the order of the columns
  - that a stray quote in the heading of a column that's read rejects the file
  - that no space, nor any character that Unicode lists as not drawn, makes a second name
  - which rows are corrections, and that a reason names the tube
  - that readings are refused wherever they're cut short, and that a .turned.csv is turned back
  - what a recall does to the files that come with it
- **The history.** Each plate has to get its pattern back from it, and one with any of its entries missing has to be refused.
- **Positions and deadlines.** Tests check how repeats are spread over the wells, and that the running worker wakes for a deadline.
- **Blocked files and a blocked report.** These are tried in every mix, on a single pass and on a running worker. No file may be written through a link that's in its place.
- **Crashes.** A crash has to lose no file, count no tube twice, release no plate twice, undo no correction, and leave unchanged what a recall does to the readings that came with it. Simulated kills, power cuts and disk errors are tried on a single pass, and on a worker that keeps running while files arrive and the robot takes its plates. `stet test --thorough` tries every single fault that it can make in those runs.
- **Size.** test/large.sh checks the rules on the layouts and the report of 10,000 variants. With 200,000 variants on 8,100 plates, loading the history and printing the report took about a second and 270 MB.

## Finding your way in the code
- src/worker.stet and src/keeper.stet run the folder, and save each event in the history.
- src/intake.stet turns the files that arrive into events, and src/sheets.stet writes the layouts and the report.
- src/lab.stet applies an event to the lab's state, and has most of the claims. src/planner.stet decides which plates to launch.
- A module's tests are beside it. Those of the whole program are in src/main.tests and src/scenes/, and the plain model is src/model.tests.
