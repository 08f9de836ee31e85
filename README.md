# Enzyme Plate Filler
A worker that packs arriving enzyme samples into 96-well plates with controls and repeats, and uses the controls to decide which results to trust. It watches for samples, readings and deadlines at the same time, in one folder that it shares with the researchers, the pipetting robot and the plate reader.

## Try it
    stet release -o out/platefiller
    mkdir -p tmp/lab/samples && cp demo/samples.csv tmp/lab/samples/
    out/platefiller run tmp/lab --once --max-wait 0s   # launches six partial plates
    demo/reader.sh tmp/lab                             # plays the robot and the reader
    out/platefiller run tmp/lab --once --max-wait 0s   # one plate failed, so it launches another
    out/platefiller plates tmp/lab
    out/platefiller report tmp/lab

Without `--once`, `run` keeps going until it gets SIGTERM, SIGINT or SIGHUP. A full plate is launched at once, and a partial one when a sample has waited for `--max-wait` (4h). A file is read when it has stayed unchanged for `--settle` (2s). `plates` and `report` can be run at any time. The exit code is 1 for a failure, such as a full disk, and 2 for a wrong option. After a failure or a crash, just start it again.

A file that the worker is denied moving stays where it is, and counts for nothing until it can be moved. If the system says that report.csv is locked or denied, or if it's anything but an ordinary file, such as a folder, a symbolic link or a pipe, the worker leaves it as it is and tries again every 20 seconds. Either way it logs the name and the reason once, and goes on with all other files and plates. `--once` does all the rest, and then exits with 1.

## The folder
| Path | What's there |
|-|-|
| samples/ | Researchers put CSV files here, with the columns `tube,variant,volume_ul,temperature_c`, and `repeats` if they don't want 3. List a tube once for each temperature. A column `correction` mends a mistyped volume |
| plates/P00001.csv | A layout for the robot, which may remove it: `well,content,variant,tube,volume_ul,temperature_c` |
| readings/P00001.csv | The reader puts `well,signal` here, for all 96 wells. If they were taken turned round, name the file P00001.turned.csv. If a plate will never be read, make a file named P00001.lost. To take back its readings or its loss, make one named P00001.recall |
| report.csv | Each variant's activity at each temperature, kept up to date |
| accepted/, rejected/ | Files that have been read. A rejected one has its reason beside it, and can be mended and sent again |
| history/, .work/ | The worker's own. history/ is the record of everything, so back it up. An older backup is refused, as NOTES.md explains |

A plate has 8 blanks and 8 references, and a dose is 20 µl. A plate fails if a control has no reading, if its Z′ is below 0.5, or if its references are too weak. They all have to be above the blanks, and their mean has to be at least twice the blanks', not negative, and at least 0.01 above the blanks'. Exactly 0.01 is enough, and so is a Z′ of exactly 0.5. So signals have to be absorbances, or larger numbers.

An activity is a percentage of the reference, after the blank is subtracted, on the repeat's own plate. The report gives the median of the good repeats, their range and their wells. Its status is `done` once `good` is at least `wanted`. Until then it's `testing`, or `needs_sample` if one of the row's own waiting repeats has no dose set aside. `doses_left` counts all the variant's doses.

A variant's doses are set aside for its waiting repeats, at all temperatures, in the order that those were queued. A spoiled repeat joins at the back. One with no dose set aside goes on no plate, and doesn't count towards a full one, until more sample comes. NOTES.md has the finer rules.

## Correcting a tube
If T1 was listed with 20 µl but really held 200, put a list like this in samples/:

    tube,variant,volume_ul,temperature_c,correction
    T1,V1,200,30,yes

Give what the tube held when it was first listed, and not what's in it now. That replaces its volume, up or down, and the doses that were booked from it stay spent. `doses_left`, the doses set aside and the statuses follow at once. The tube keeps its time of arrival and its place among its variant's tubes. From then on an ordinary row has to give the new volume, and the tube can be corrected again.

A cell of `correction` is `yes`, `no` or empty, in any case, and the last two mean an ordinary row. All of a file's rows for one tube have to agree, and one `yes` among them is enough. The row's temperature and repeats count as any row's do, so if you asked for fewer than 3 repeats, give `repeats` again.

The whole file is rejected if a cell says anything else, or if a `yes` is for an unknown tube or gives another variant. It's also rejected if the volume is less than has already been booked from the tube. The reason then says how much that is, and a correction to that figure leaves the tube empty. Send it soon, since the mistyped volume stands until then. To withdraw wells that may have been short of sample, recall their plates and declare them lost.

## Mixed-up readings
Each row has a blank and a reference. Which is which is the plate's pattern, and its layout shows it. New plates take 83 patterns in turn, and none of those is any plate's turned round. Plates from before there were patterns all have the same one.

Readings whose controls fail on their plate, but would pass on any launched plate either way round, are rejected, and the plate goes on waiting. The reason names the nearest plate that they fit, and says `turned round` if they only fit it that way. Rename the file and send it again. If a plate really was filled with another's pattern, declare it lost.

These mix-ups can still pass:
- Readings of another plate with the same pattern. That's two new plates whose numbers are 83, 166, 249 and so on apart, or any two old plates. Plates from different lab folders can share a pattern too. For the same reason, the plate that a reason names may not be the one that was read.
- An old plate that's read turned round, or whose readings are wrongly named .turned.csv, since its pattern looks the same both ways.
- Anything that leaves the controls looking right, such as swapped tubes or sample wells, the wrong temperature, or a batch of reference that's evenly too weak or too strong.

Readings that fit no plate fail the one that they're named for, even if they're another's. Nothing checks that a .lost or a .recall names the right plate.

## Recalling a plate
A file named P00001.recall in readings/ makes that plate `running` again. Its wells no longer count as good or spoiled, and its doses stay spent. It then takes readings or a .lost file, as any plate that's out does. So to throw out a bad batch of reference, recall its plates and declare them lost. A plate that's still out only needs its .lost file.

A recall that comes up to `--settle` after its plate's readings or its loss is in time, and that file waits until they're ready together. What happens then goes by the plate, since the files can't show what was meant:
- **If it's already read or lost,** the recall goes first, and the other file replaces what it took back.
- **If it's out,** the recall takes the other file back. The plate stays `running`, no retry is launched, the log says `recalled`, and the file can be sent again.

That rule can't tell wrong readings from their replacement. If a plate is out, and you send wrong readings, a recall and then the right ones before the worker has taken them in, the right ones are taken back too. So send them once the recall has been logged. If the plate has ended, wrong readings that come with its recall count. So do readings that are blocked or still being written when their recall is taken. Both need another recall.

A row's `waiting` is always `wanted` less `good` and `running`, or 0. So a recall calls off repeats that are no longer needed, the last queued first. Retries that were already launched stay and count, so `good` can exceed `wanted`. The result uses all good wells, and `wells` lists them in the order that their readings were accepted.

## Known limits
- A misspelled optional heading is ignored without a warning, and so are `"repeats"""`, `“repeats”` and `'repeats'`. So check `wanted` in the report.
- If a process holds a write lease on a file and doesn't answer, the whole worker is held up. When that was tried, it took 45 seconds.
- The characters U+2800, U+FFFC and U+1D159 look blank, but get into names.
- Another user's list may be taken half written, if its writer pauses for longer than `--settle`. Its later rows are then lost. If a copy may stall, as one from another machine can, end its name in `.part` until it's complete.
- Lone `"` ditto marks on two rows make one long cell, and hide a row.
- Names are put in capitals, which makes `5µM` look like `5MM`, and makes `S99aA` and `S99AA` one variant.
- A name such as `V1;=1+1;` may become a formula in a spreadsheet that splits at semicolons.

## What's proved, and what's tested
### Proved
These hold of the worker's records, whatever is sent to it or loaded from the history. They can't show that the records are true. A mistyped volume can still overdraw the real tube, and the mix-ups that are listed above can still put wrong readings in a result.

Plates and sample
- Every plate has a blank or a reference in each of its control wells, one of each in every row, and no sample takes one's place.
- Any 83 new plates in a row get different patterns. Each has three to five references in columns 1 to 6, and none is the old pattern, or any of these turned round.
- No two repeats of one variant share a plate.
- All the repeats ever booked from a tube are of its variant, and add up to no more than its volume on record. A correction that would break this is refused, even if it's true.
- A tube's volume on record only changes by a correction of that tube, and is then the one that was given. Its variant, its time of arrival and its place among its variant's tubes never change. What's left in it is its volume less all that was booked from it.
- A list of samples that's refused changes nothing. One that's sent twice in a row changes nothing the second time, with or without corrections.
- A repeat's plate has a temperature that was asked for its variant.

Results
- Every measurement is the activity of a well that held that variant at that temperature, on a plate whose controls passed. No well counts twice, and every good reading on a plate that passed counts.
- On a plate that passed, every control was read, every reference was above every blank, and the references' mean was at least twice the blanks', at least 0.01 above it and not negative. A plate that meets those can only fail by its Z′, which is only tested.
- An activity is scaled so that its own plate's blanks average 0% and its references 100%, to the nearest tenth.
- A result is the median of its measurements, and its range runs from the lowest of them to the highest.
- A plate's readings are judged and scaled by its own pattern. Readings that pass on a new plate pass on no plate with another pattern. Turned round, they pass on no plate, new or old.
- A plate that's out always takes its loss. It refuses well-formed readings just when they fail on it and would pass on a launched plate, either way round. The search finds the nearest such plate, the lower if two are as near, and whether they only fit it turned round. That the reason names that plate is only tested.
- A plate's readings or its loss are final until that plate is recalled.
- Any launched plate can be recalled. It's then out, and in no result, until readings or a loss are sent for it. A recall changes no tube and no booking.

Repeats
- A well-formed list of samples is refused just when it disagrees about a tube, or has a correction for an unknown tube, with another variant or to less than was booked.
- The number of good repeats that are wanted is at least what any accepted row asked for, and never falls.
- Each repeat that's wanted is waiting, is on a plate that's still out, or is measured. Just as many wait as are lacking, after a spoiled well or a recall too.
- The planner, which decides what to launch, never proposes a plate that the worker would refuse to book.
- The planner only launches a repeat that has a dose set aside, and no other repeat loses its dose by that. Repeats that join a variant's waiting list never go ahead of one that was queued at another moment.
- Each time the planner runs, it leaves no repeat overdue, and it asks to run again by the time that the next one will be. A repeat is overdue if it's its variant's next at that temperature, was queued at least `--max-wait` ago, and has had a dose set aside for that long.
- While a repeat keeps its dose, its wait never starts again, whatever is sent and whichever tubes the planner's other plates draw on.
- A partial plate only goes if a repeat on it has waited for `--max-wait`, or if the clock has been put back by more than that.

It's also proved that the worker adds to the history before it files a file with news as accepted, and before it releases a new plate's layout, and that it reads no more than 16 MB of a file that's sent to it. It's only tested that the history gets the right events, that a layout is hidden from the robot until it's released, and that the right layouts are released.

### Where the proofs stop
They begin after a file has been parsed, and end before the layouts and the report are written as CSV. They're about calls that finish, so it isn't proved that the planner always does, or that nothing panics. Indexes and arithmetic are checked at run time, and so is each event as the history is loaded. They take the plate's grid and the size of a dose from the code, and they know a tube or a variant only by its name.

### Only tested
- **Z′,** and which way half a tenth of an activity is rounded. Verdicts and activities are compared with a plain version in whole numbers, on uneven controls and right at the limit.
- **How plates are filled:** the order in which repeats get wells, that each joins the waiting list when it's asked for or spoiled, which goes first of those queued at the same moment, which one a recall calls off, that the oldest tube is drawn on, that a full plate goes at once, when a wait starts, that a variant with no sample left waits from its new tube's arrival, and that a repeat that isn't its variant's next goes in time too. Random campaigns compare each layout, each deadline and the report with a plain model. Every well has its own activity, and in some the clock is put back, plates are recalled or tubes are corrected.
- **The report's status,** its count of spoiled wells and the order of its wells. In those campaigns, it has to warn of just the rows that are then left without sample.
- **Reading and writing the files,** including that readings are refused wherever they're cut short, that ignored columns change nothing, nor do valid quoting, line endings, a byte-order mark or the order of the columns, that a stray quote in the heading of a column that's read rejects the file, which rows are corrections, that a reason names the tube, that a .turned.csv is turned back, what a recall does to the files that come with it, that each plate gets its pattern back from the history, and that no space, nor any character that Unicode lists as not drawn, makes a second name.
- **The spread of positions,** that the running worker wakes for a deadline, and that a history with any of its entries missing is refused.
- **Blocked files and a blocked report,** in every mix, on a single pass and on a running worker, and that no file is written through a link that's in its place.
- **Crashes:** that one loses no file, counts no tube twice, releases no plate twice, undoes no correction, and doesn't change what a recall does to the readings that came with it. Simulated kills, power cuts and disk errors are tried on a single pass, and on a worker that keeps running while files arrive and the robot takes its plates. `stet test --thorough` tries every single fault that it can make in those runs.

test/large.sh checks the rules on the layouts and the report of 10,000 variants. With 200,000 variants on 8,100 plates, loading the history and printing the report took about a second and 270 MB.
