# Notes

## Open questions
- Should a heading be rejected if its quotes are valid CSV, but leave a quote in the name? `"repeats"""` is the name `repeats"`, and a spreadsheet may write that when it saves a list with that slip. The rule for headings only rejects invalid quotes, so it's ignored as an unknown column, and the list gets 3 repeats. So are `“repeats”` and `'repeats'`. Rule 19 is taken not to cover these.

The owner has left one thing as it is for now: limiting retries. It has its line below.

## Rules that must always hold
1. Every plate carries its full set of controls.
2. No two repeats of one variant share a plate.
3. Readings from a plate whose controls failed never enter a result.
4. A repeat is never booked without enough sample left.
5. A repeat only goes on a plate of the temperature that was asked for.
6. No repeat is forgotten: while a dose is set aside for it, it's launched by the end of its wait, and queued again if it's spoiled and still needed.
7. A crash loses no file, counts no tube twice, and sends no plate to the robot twice.
8. No plate passes with its references less than 0.01 above its blanks.
9. A later request never takes a dose that an earlier waiting repeat needs.
10. A blocked file or report holds up no other file and no plate.
11. Readings that pass on a new plate never count turned round, nor for a plate with another pattern.
12. Recalled readings are in no result, unless they're sent again. Nor are readings that are taken in together with the recall of a plate that's out.
13. A recall gives back no spent dose, and leaves no needed repeat forgotten.
14. A tube's volume on record only changes by a correction, and its variant never does.
15. Sending a correction twice in a row is the same as sending it once.
16. A repeat that keeps its dose never waits longer because of another request. Once it has had one set aside for a whole `--max-wait`, by the worker's clock, it goes.
17. Writing the report never changes another file.
18. Valid quoting and line endings never change what a file says.
19. A list is never accepted with its `repeats` or its `correction` passed over because of a quote in that heading.

## Other rules
Samples
- A tube's id is never reused. A row that repeats a tube adds no sample, and one that gives it another variant is refused. So is one with another volume, unless the file corrects that tube. More sample comes in a new tube. Only a volume can be corrected, and no tube or request that was accepted can be withdrawn.
- `volume_ul` is what can be pipetted, without the dead volume. A dose comes from one tube, the oldest that has enough, and it stays spent if the repeat is spoiled.
- A variant's tubes serve all of its temperatures. Its repeats at a temperature are the most that any row has asked for, so raise `repeats` to measure it again. That only queues what's lacking, so after a recall it may queue nothing.
- Of the repeats that are queued at the same moment, spoiled or new, the lower temperature gets its doses first. Otherwise they go in the order that they were queued, even if the clock was put back between them. What's set aside is a dose of the variant, and not one in a particular tube.
- Plates in an old history stand as they were launched, even if they took an earlier repeat's dose.
- Volumes (0 to 1,000,000), temperatures (0 to 100) and repeats (1 to 80) are whole numbers. Only equal temperatures share a plate.
- Names of tubes and variants are put in capitals and trimmed, and have to begin with a letter or a digit. One with an invisible character, an unusual space or two spaces in a row is refused. Names that only look alike, such as T-1 and T–1 or 007 and 7, are different.

Corrections
- A correction gives what the tube held when it was first listed, so the doses that were booked from it stay spent, even on plates that were lost or recalled. It can't go below those, even if the tube really held less, and the mistyped volume stands until a correction is accepted. Nothing marks the wells that may have been short of sample. To withdraw them, recall their plates and declare them lost.
- The tube has to be known from an earlier file, and not just from another row of the same one. Lists that are ready together are taken by name, whether or not they have corrections. Of two corrections of a tube, the one that's taken last stands, even if it was sent first and was blocked.
- A correction starts no new wait, since the tube keeps its time of arrival. So repeats that get a dose by it may be launched at once. If it takes doses away, the repeats that were queued last go without. That's judged by the whole file, so a repeat keeps its dose and its wait if one row empties its tube and another brings a new one.
- A correction to the volume that's on record is logged as `nothing new`, unless the file has other news. An earlier correction that's sent again after a later one counts as a new one.
- An older version of the program refuses a history that has a correction in it.

Plates
- A plate has 8 blanks and 8 references, and a dose is 20 µl. These and the pass rule also apply when the history is read back. So a stricter rule withdraws the old results that fail it and queues their repeats again, and any other change needs a new version of the history.
- Each row has a control in columns 1 to 6 and another six wells to its right, and the plate's pattern says which is the reference. A new plate's pattern goes by its number, and is saved with it.
- Plates in an old history keep the one pattern that they had. An older version of the program refuses a history that has a new plate or a recall in it.
- A plate never times out, and a spoiled repeat that's still needed is run again for as long as there's a dose for it.
- The robot remembers the plates that it has made. Rule 7 relies on that, since a power cut can bring back a layout that it has just removed.
- Overdue repeats get wells first, then variants with the most doses set aside at that temperature, then the oldest, and then by name. A partial plate also takes all the newer compatible samples that fit.
- A wait starts when a repeat is asked for or requeued, or when its tube arrives if that's later. Its tube is the one that it would get if only the repeats ahead of it at its own temperature drew first, even if it took a newer one for a dose to be set aside. For as long as it keeps a dose, the start of its wait can only get earlier, whichever tubes are emptied by other plates or by corrections. The wait goes on while the worker is down. If the clock is put back to more than `--max-wait` before any of a variant's waiting repeats at a temperature was queued, or any of its usable tubes arrived, the next repeat's wait ends. If it's put back by less, a wait that has begun is that much longer, and so at most doubled. A variant's repeats at a temperature go in the order they were queued, even if the clock was put back between them.
- A variant's repeats at a temperature are spread over wells first, then over rows and columns, and then kept from having more than one on the edge. With many repeats on full plates, a few may share a row, a column or even a well when they needn't.

Readings
- A reader's mark, such as OVER, >4.0 or an empty cell, spoils its well. That's a signal with no digit, or with a letter or one of `< > ≤ ≥ * #` before its first. Repeats that merely disagree are all kept, and the range shows it.
- Signals are from -1e9 to 1e9, and are rounded to six places before they're judged. A missing well, a malformed number or a last row with no line ending rejects the file, and the plate goes on waiting.
- A Z′ of exactly 0.5 passes. Activities and medians are rounded to a tenth, and a half goes to the even one.
- The file's name alone says which plate the readings are for, and whether to turn them back. The controls only decide whether they're taken.
- Readings that fail on a plate that's out are rejected if they'd pass, either way round, on any plate that has been launched by then, even one that's read or lost. The reason names the nearest such plate in number, and then the lower. For a .turned.csv, `turned round` in a reason is said of the readings after they were turned back.
- A plate's readings, or its loss, are final until it's recalled. The same readings again change nothing, and different ones are rejected for that reason, whichever plate they fit.

Recalls
- A repeat that's called off loses its place. If the recalled well is spoiled again, the repeat joins at the back and starts a new wait.
- Of the files that are ready together in readings/, recalls are taken first, and then the rest by name. The recall of a plate that's out is logged last, once the readings and the loss that it takes back have been filed. Those go to accepted/, and not into the history. Malformed ones are still rejected.
- If the worker is stopped part way through such a recall, it also takes back what's ready for that plate at the next start.
- While a recall that has come is still changing or open for writing, its plate's other files wait for it, however long that takes. `--once` leaves them all for the next pass.
- A recall doesn't wait for readings that are blocked or still being written. So the recall of a plate that's out is then logged as `nothing new`, and those readings count once they can be taken in.
- A blocked recall doesn't hold up its plate's other files. They're treated as if the recall hadn't come yet, and may have to be sent again once it has been taken.
- A recall's file is never read, so it can be of any size. Recalling a plate that's out is logged as `nothing new`, unless that takes back a file. The robot doesn't get the layout again.

Files
- A file is accepted or rejected whole. It has to be UTF-8, and at most 16 MB and 16,384 columns. Columns can be in any order and any case, and unknown ones are ignored, even if their headings are the same. A list of samples needn't end with a line ending.
- If a heading's quotes aren't valid CSV, and without its quotes and outer spaces it would name a column that's read from that kind of file, required or optional, the file is rejected. The reason gives that heading's line, and says that it has a stray quote. Any other heading with a stray quote, such as `5" plate`, is ignored.
- A file is also rejected, by line and for the quote, if any heading opens a quote and leaves it open, since that can swallow other columns or rows. A quote with text after it doesn't close one if it's on a later line or follows a separator. `"a,b" c` is one heading, unless the first row then has too many cells. A stray quote in a row always rejects the file.
- A file's separator is the one that finds the most of the required columns in its header, with or without stray quotes. If several find as many, the first of comma, semicolon, tab and bar that gives a valid file, but for its headings' quotes, is used. Otherwise the first reason that doesn't blame a heading's quote is given, or else the first.
- A file with semicolons has to use decimal commas, as a Danish spreadsheet does. One with commas, tabs or bars has decimal points, so there 1.050 is never a thousand and fifty. What the worker writes has commas and decimal points.
- Folders, links, and names that begin with `.` or `~$` or end in `~`, `.tmp`, `.part` or `.reason.txt` are left alone. So is a file that's known to be open for writing. If a copy from another machine may stall, give it such a name until it's complete.
- A file that's locked, or that the worker may not even look up, is blocked like one that it may not move. It's tried again after each `--settle`, and its repeats are queued when it's taken in. A file that it may move but not read is rejected.
- A blocked file is logged again if it's changed or replaced, and the report if it's blocked again after it was written. A new run logs both again. Stet's runtime may add a line of its own, such as `Fs.rename failed: denied`, at most once an hour.
- A link or a pipe in the place of a staged layout or of .work/history_size stops the worker. If one is in a reason's place, the rejected file gets a number in front.
- Only one worker runs on a folder. It refuses to start if the history has a gap or can't be replayed.
- It also refuses if the history has fewer entries than .work/history_size says, as after an older backup is restored. Removing that file lets it go on. It then gives out the forgotten plates' numbers and their sample again, so first throw away those plates, their layouts and their readings. A restore of the whole folder, .work/ included, isn't detected.
