# Notes

No question about the spec is open. README.md has the main rules, and the program's known limits.

## Rules that must always hold
1. Every plate carries its full set of controls.
2. No two repeats of one variant share a plate.
3. Readings from a plate whose controls failed never enter a result, and no plate passes with its references less than 0.01 above its blanks.
4. A repeat is never booked without enough sample left, and a recall gives back no spent dose.
5. A repeat only goes on a plate of the temperature that was asked for.
6. No repeat is forgotten. One that's still needed is queued again if it's spoiled, after a recall too. While a dose is set aside for it, it's launched by the end of its wait, and never waits longer because of another request. Once it has had a dose for a whole `--max-wait`, by the worker's clock, it goes.
7. A later request never takes a dose that an earlier waiting repeat needs.
8. A tube's variant never changes, and its volume on record only changes by a correction. Sending a correction twice in a row is the same as sending it once.
9. Readings that pass on a new plate never count turned round, nor for a plate with another pattern.
10. Recalled readings are in no result, unless they're sent again. Nor are readings that are taken in together with the recall of a plate that's out.
11. A crash loses no file, counts no tube twice, and sends no plate to the robot twice.
12. A blocked file or report holds up no other file and no plate. One with a write lease isn't found to be blocked, and is among README.md's known limits.
13. Writing the report never changes another file.
14. Valid quoting and line endings never change what a file says.
15. A list is never accepted with its `repeats` or its `correction` passed over because that heading's quotes aren't valid CSV. A heading whose quotes are valid CSV is taken at its word, so `"repeats"""`, `“repeats”` and `'repeats'` are unknown columns.

## Other rules
### Samples
- A tube's id is never reused, so more sample comes in a new tube. A row that repeats a tube adds no sample, and one that gives it another variant is refused. No tube or request that was accepted can be withdrawn.
- Volumes (0 to 1,000,000), temperatures (0 to 100) and repeats (1 to 80) are whole numbers. `volume_ul` is what can be pipetted, without the dead volume.
- A variant's tubes serve all of its temperatures. A dose comes from one tube, the oldest that has enough, and it stays spent if the repeat is spoiled. What's set aside is a dose of the variant, and not one in a particular tube.
- A variant's repeats at a temperature are the most that any row has asked for, so raise `repeats` to measure it again. That only queues what's lacking, so after a recall it may queue nothing.
- Of the repeats that are queued at the same moment, spoiled or new, the lower temperature gets its doses first. Otherwise repeats get their doses, and at each temperature their plates, in the order that they were queued, even if the clock was put back between them.
- Names of tubes and variants are put in capitals and trimmed, and have to begin with a letter or a digit. A name is refused if it has an unusual space, two spaces in a row, a control character or a character that Unicode lists as not drawn. Names that only look alike, such as T-1 and T–1 or 007 and 7, are different.

### Corrections
- What has been booked from a tube includes the doses on plates that were lost or recalled. Nothing marks the wells that may have been short of sample.
- The tube has to be known from an earlier file, and not just from another row of the same one. Lists that are ready together are taken by name. Of two corrections of a tube, the one that's taken last stands, even if it was sent first and was blocked.
- A correction starts no new wait, so repeats that get a dose by it may be launched at once. If it takes doses away, the repeats that were queued last go without. That's judged by the whole file, so a repeat keeps its dose and its wait if one row empties its tube and another brings a new one.
- A correction to the volume that's on record is logged as `nothing new`, unless the file has other news. An earlier correction that's sent again after a later one counts as a new one.

### Plates
- Each row has a control in columns 1 to 6, and another six wells to its right. A new plate's pattern goes by its number, and is saved with it.
- Only equal temperatures share a plate. Overdue repeats get wells first, then variants with the most doses set aside at that temperature, then the oldest, and then by name. A partial plate also takes all the newer compatible samples that fit.
- A variant's repeats at a temperature are spread over wells first, then over rows and columns, and then kept from having more than one on the edge. With many repeats on full plates, a few may share a row, a column or even a well when they needn't.
- A plate never times out, and a spoiled repeat that's still needed is run again for as long as there's a dose for it.
- The robot remembers the plates that it has made. Rule 11 relies on that, since a power cut can bring back a layout that it has just removed.

### Waits
- A wait starts when a repeat is asked for or requeued, or when its tube arrives if that's later. It goes on while the worker is down.
- A repeat's tube is the one that it would get if only the repeats ahead of it at its own temperature drew first, even if it took a newer one for a dose to be set aside. For as long as it keeps a dose, the start of its wait can only get earlier, whichever tubes are emptied by other plates or by corrections.
- If the clock is put back to more than `--max-wait` before any of a variant's waiting repeats at a temperature was queued, or any of its usable tubes arrived, the next repeat's wait ends. If it's put back by less, a wait that has begun is that much longer, and so at most doubled.

### Readings
- A reader's mark, such as OVER, >4.0 or an empty cell, spoils its well. That's a signal with no digit, or with a letter or one of `< > ≤ ≥ * #` before its first. Repeats that merely disagree are all kept, and the range shows it.
- Signals are from -1e9 to 1e9, and are rounded to six places before they're judged. A missing well, a malformed number or a last row with no line ending rejects the file, and the plate goes on waiting.
- Activities and medians are rounded to a tenth, and a half goes to the even one.
- The file's name alone says which plate the readings are for, and whether to turn them back. The controls only decide whether they're taken.
- The search for a plate that mixed-up readings fit includes those that are read or lost. For a .turned.csv, `turned round` in a reason is said of the readings after they were turned back.
- Once a plate is read or lost, sending the same again changes nothing. Different readings are rejected for that reason, whichever plate they fit.

### Recalls
- A repeat that's called off loses its place. If the recalled well is spoiled again, the repeat joins at the back and starts a new wait.
- Of the files that are ready together in readings/, recalls are taken first, and then the rest by name. The recall of a plate that's out is logged last, once the readings and the loss that it takes back have been filed. Those go to accepted/, and not into the history. Malformed ones are still rejected.
- If the worker is stopped part way through such a recall, it also takes back what's ready for that plate at the next start.
- While a recall that has come is still changing or open for writing, its plate's other files wait for it, however long that takes. `--once` leaves them all for the next pass.
- A recall doesn't wait for readings that are blocked or still being written. Recalling a plate that's out is logged as `nothing new`, unless that takes back a file.
- If a recall is blocked, its plate's other files are treated as if it hadn't come yet, and may have to be sent again once it has been taken.
- A recall's file is never read, so it can be of any size. The robot doesn't get the layout again.

### CSV
- A file is accepted or rejected whole. It has to be UTF-8, and at most 16 MB and 16,384 columns. Columns can be in any order and any case, and unknown ones are ignored, even if their headings are the same. A list of samples needn't end with a line ending.
- A quote is a stray one if it isn't valid CSV. If a heading has one, and without its quotes and outer spaces it would name a column that's read from that kind of file, required or optional, the file is rejected. The reason gives that heading's line, and says that it has a stray quote. Any other heading with one, such as `5" plate`, is ignored. One in a row rejects the file.
- A file is also rejected, by line and for the quote, if any heading opens a quote and leaves it open, since that can swallow other columns or rows. A quote with text after it doesn't close one if it's on a later line or follows a separator. `"a,b" c` is one heading, unless the first row then has too many cells.
- A file's separator is the one that finds the most of the required columns in its header, with or without stray quotes. If several find as many, the first of comma, semicolon, tab and bar that gives a valid file, but for its headings' quotes, is used. Otherwise the first reason that doesn't blame a heading's quote is given, or else the first.
- A file with semicolons has to use decimal commas, as a Danish spreadsheet does. One with commas, tabs or bars has decimal points, so there 1.050 is never a thousand and fifty. What the worker writes has commas and decimal points.

### Files
- Folders, links, and names that begin with `.` or `~$` or end in `~`, `.tmp`, `.part` or `.reason.txt` are left alone. So is a file that's known to be open for writing.
- If the system says that a file is locked, or the worker may not even look it up, it's blocked like one that the worker may not move. It's tried again after each `--settle`, and its repeats are queued when it's taken in. A file that the worker may move but not read is rejected.
- A blocked file is logged again if it's changed or replaced, and the report if it's blocked again after it was written. A new run logs both again. Stet's runtime may add a line of its own, such as `Fs.rename failed: denied`, at most once an hour.
- A link or a pipe in the place of a staged layout or of .work/history_size stops the worker. If one is in a reason's place, the rejected file gets a number in front.

### The history
- Only one worker runs on a folder. It refuses to start if the history has a gap or can't be replayed.
- It also refuses if the history has fewer entries than .work/history_size says, as after an older backup is restored. Removing that file lets it go on. It then gives out the forgotten plates' numbers and their sample again, so first throw away those plates, their layouts and their readings. A restore of the whole folder, .work/ included, isn't detected.
- The controls, the size of a dose and the pass rule also apply when the history is read back. So a stricter rule withdraws the old results that fail it and queues their repeats again, and any other change needs a new version of the history.
- A plate in the history is booked even if it took a dose that was set aside for an earlier repeat, as an older version's plates could.
- An older version of the program refuses a history that has a correction, a new plate or a recall in it.
