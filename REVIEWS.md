# Reviews

## 2027-01-08, of dd8fc7f
Two small bugs, both on unusual input. I saw no panic, no lost file and no wrong activity.

### Bugs
1. **One locked file holds up the whole lab for 45 seconds, and nothing is logged.**
   - Input: with one repeat waiting, start `run lab --settle 100ms --max-wait 3s`. Another process opens samples/b.tmp, a good list, takes a write lease on it (`fcntl(fd, F_SETLEASE, F_WRLCK)`, ignoring SIGIO), and renames it to b.csv. That stands in for a file server that holds a file for a client who doesn't answer. I didn't try a real one.
   - Right: P00001 goes after 3 s, and b.csv is logged as blocked. NOTES.md says that a locked file is blocked, and rule 10 that it holds up no other file and no plate.
   - Seen: P00001 went after 46 s, when the system broke the lease. `--once` also took 45 s, with such a lease on a list or on report.csv. Nothing was lost. A holder that lets go when it's asked causes no delay, and nor does `flock`.
2. **A character that's drawn as a blank makes a second tube or variant.**
   - Input: a list with the rows `T1,V1,20,30,1` and `T1␣,V1,20,40,1`, where ␣ is U+2800, the blank braille cell, and the last column is `repeats`.
   - Right: the file is refused, as it is with U+200B or U+3164. NOTES.md says that a name with an invisible character or an unusual space is refused.
   - Seen: it's accepted, and two plates book 40 µl from what looks like one tube of 20. After a variant's name, it gives two rows in the report that look the same. U+FFFC and U+1D159 get through too.

### For the owner to decide
All but the last are as README.md or NOTES.md describes them. I tried each, and each could hurt a user.
1. **A volume that was typed too high often can't be put right.** List T1 as 2000 µl when it holds 20, and let its three repeats launch. The correction to 20 is rejected, as 60 µl are booked. With the two dry wells read as blanks, the report says `done`, 0.0% (the real well gave 50.0%) and 94 doses left, after a later request has launched three more plates from the empty tube. Correcting it to 60 is the way to stop that, but nothing marks the dry wells. This is the open question in NOTES.md.
2. **A recall can miss the readings that it's meant for.** Send wrong readings as P00001.csv, and then P00001.recall, before the next `--once` or while the worker is down. The recall is taken first and logged as `nothing new`, and the wrong readings make the row `done`.
3. **Lists that wait together are taken by name, and not in the order that they were sent.** Send fix.csv (2000 µl) and then `fix (2).csv` (200 µl) between two passes. Both are accepted, and 2000 stands. Send list.csv (2000 µl) and then its fix.csv (20 µl). The fix is rejected as being for an unknown tube, and three plates are launched, which leads to 1.
4. **Readings of a plate 83 away pass.** P00084's readings, sent as P00001.csv, made P00001's variant `done` with the signal of another well.
5. **A wrong temperature can't be withdrawn, and a list that's cut short can give one.** A list cut to `T1,V1,200,3`, with no line ending, is accepted for 3 °C. Listing T1 again at 30 °C leaves the request for 3 °C, which uses three plates and three doses.
6. **A correction without `repeats` can order more repeats.** A row that was `done` with the one repeat that was asked for went back to `testing`, and two plates were launched.
7. **Retries have no limit.** A variant that always reads OVER used ten plates and its whole tube, and then said `needs_sample`.
8. **Look-alike names are different tubes.** T-1 and T–1 each gave the tube's full volume.
9. **Restoring the whole folder from a backup isn't noticed.** P00001 was launched a second time.
10. **Ditto marks can hide a row.** In a list that's typed by hand, a lone `"` in an unknown `note` column on two rows in a row is valid CSV for one long cell. The file is accepted, and the second row's tube is never tested.

### What I tried, on the built program
- 100 random campaigns of 40 steps, with corrections, recalls, losses, failed plates, and turned and Danish readings, against a separate account in exact fractions. Every refusal, count and activity agreed.
- 300 kills and stops of a busy worker, with a robot taking its plates. All 2,000 variants were finished, and no plate came twice. Also a list that was replaced, rewritten and removed 9,000 times under a running worker.
- Every byte in a file's name, odd CSV and signals, readings and history cut short, the program's own output sent back to it, a clock put back, and very long waits.
- Links. A link to the lab works. If one of its folders is a link out of the lab, the worker refuses to start and says why. It also exits with 1 if samples/, readings/ or plates/ is removed while it runs.
- Size. A 15.8 MB list of 730,000 variants launched 27,375 plates in 17 s and 1.2 GB. 2,000 variants with 80 repeats took 11 s, and 100,000 tubes of one variant took 2 s.
- Not tried: power cuts, a full disk, a network share, and files that the worker is denied moving.

## 2027-01-08, second review, of dd55cea
The code is as it was in the first review, so its findings stand and aren't repeated. Four more bugs, of which only the first comes up in ordinary use. I saw no panic and no wrong activity.

### Bugs
1. **A later request at another temperature starts an earlier repeat's wait again, and can do so without end.**
   - Input: start `run lab --settle 50ms --max-wait 4s`, and list `T0,WT,20,30,1`, where the last column is `repeats`. After 3 s, list `T1,WT,20,40,1` with 79 other variants at 40 °C, which fills a plate.
   - Right: WT's plate at 30 °C goes after 4 s, as it does without the second list. It was queued first, and had a dose set aside and sample at hand all the time. README.md says that a partial plate goes when a sample has waited for `--max-wait`, and calls it proved that no such repeat is left overdue.
   - Seen: the plate at 40 °C drew on T0, and the one at 30 °C went after 7.2 s, with T1. With four such lists, 3 s apart, it went after 16.2 s, which would be 16 hours for the usual 4. The row said `testing`, and nothing was lost. It also happens when WT's later request rides along on another variant's overdue partial plate.
   - NOTES.md says that a repeat's tube is "the variant's oldest that has a dose". That can be read to allow this, but it doesn't say that a wait that has begun can begin again.
2. **Readings that are sent together with their recall are sometimes rejected.**
   - Input: 40 plates have been read, and a worker runs with `--settle 100ms`. The folder fix/ has a .recall and new readings for each. Run `cp fix/* lab/readings/`, which copies each .csv just before its .recall.
   - Right: each plate is recalled and takes its new readings. README.md says "Make the recall first, or send both together".
   - Seen: in the 218th round, P00040.csv was rejected as `already read or declared lost`. Its recall was taken next, so the plate was left `running`, with no readings. The file is in rejected/ and can be sent again. It should be rarer with the usual `--settle`, and more common with a slow copy.
3. **A good Danish file is rejected if an ignored column has many commas in its heading.**
   - Input: a list with the header `tube;variant;volume_ul;temperature_c;note (who, when, why, batch, buffer, pH)` and the row `T1;V1;200;30;Mette, 8 Jan`. Or readings with decimal commas under `well;signal;raw (OD, 405 nm, 30 C, 5 min)`.
   - Right: both are accepted. They're valid CSV, and NOTES.md says that unknown columns are ignored.
   - Seen: `there's no column tube` and `there's no column well`, which are untrue and don't show what to mend. Such files with fewer commas in the heading were accepted.
4. **The report is written through a link, even over the history.**
   - Input: in a lab with one plate, replace report.csv with a symbolic link to history/00000001.json, and run `--once`. That takes a slip or ill will, by someone who can write to the lab's top folder.
   - Right: the history stays whole, since it's the only record. A link that leads out of the lab is logged as blocked, and its target is left alone.
   - Seen: the entry was replaced by the report, with no warning and exit code 0. The next run refused to start, as the history was damaged. A link to accepted/a.csv destroyed that list in the same way.

### For the owner to decide
I tried each of these.
1. **A colleague's list can be taken while it's still being written, and its later rows are then dropped without a word.** The worker can only tell that a file is open if it owns the file or has root's rights. I ran it without those, and wrote another user's list with a pause after the first row that was longer than `--settle`. The list was accepted with one row. The copy in accepted/ has both, but the second variant is in no report. NOTES.md only warns of copies from another machine.
2. **Capitals change what some names say.** `WT 5µM` is reported as `WT 5ΜM`, with a Greek capital, and looks just like `WT 5mM`, which becomes `WT 5MM`. `S99aA` and `S99AA` become one variant and pool their tubes.
3. **A name can hold a formula after a semicolon.** The variant `V1;=1+1;` is written unquoted in the report and the layout. A Danish spreadsheet splits at semicolons, so it would get a cell `=1+1`. I had no spreadsheet to open it in.
4. **A named pipe in the report's place stops the worker at every start,** with exit code 1 and the reason, so a partial plate isn't launched when its wait ends. A folder there only blocks the report.

### What I tried, on the built program
- Disk errors: 992 passes with "disk full" or "I/O error" injected by strace into an open, write, sync, rename or listing, while a list, a bad file, a recall, readings and a loss were waiting. After one more pass, the report and the files in each folder were always those of a run with no error.
- Real permissions, with root's rights dropped: an unreadable list, a read-only report, and read-only or closed folders. All recovered once they were mended, and the unreadable list was rejected, as NOTES.md says. A read-only accepted/, plates/ or history/, or an unlistable samples/ or readings/, stops the worker with the reason.
- 1,500 random valid lists, with all four separators, quotes, byte-order marks and notes of several lines. 22 weren't taken, and the eight of those that I read were like bug 3. Each of the rest gave the right number of rows.
- 996 calls of `report` while a worker took 3,000 lists, and none failed. The history of 700,000 variants loaded in 1.6 s and gave the same report. The largest signal, on the weakest plate that passes, came back from the history unchanged.
- Spread: with 3 or 4 repeats on full plates, no variant had two in one row or column. With 8, ten of 80 variants shared a row. With 80, half of them used a well twice.
- Closed standard streams, a log or an output on a full device, and `nohup`.
- Not tried: power cuts, and a network share.
