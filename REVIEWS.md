# Reviews

## 2027-01-08, of dd8fc7f
Two small bugs, both on unusual input. I saw no panic, no lost file and no wrong activity.

### Bugs
1. **One locked file holds up the whole lab for 45 seconds, and nothing is logged.**
   - Input: with one repeat waiting, start `run lab --settle 100ms --max-wait 3s`. Another process opens samples/b.tmp, a good list, takes a write lease on it (`fcntl(fd, F_SETLEASE, F_WRLCK)`, ignoring SIGIO), and renames it to b.csv. That stands in for a file server that holds a file for a client who doesn't answer. I didn't try a real one.
   - Right: P00001 goes after 3 s, and b.csv is logged as blocked. NOTES.md says that a locked file is blocked, and rule 10 that it holds up no other file and no plate.
   - Seen: P00001 went after 46 s, when the system broke the lease. `--once` also took 45 s, with such a lease on a list or on report.csv. Nothing was lost. A holder that lets go when it's asked causes no delay, and nor does `flock`.
2. **A character that's drawn as a blank makes a second tube or variant.**
   - Input: a list with the rows `T1,V1,20,30,1` and `T1␣,V1,20,40,1`, where ␣ is U+2800, the blank braille cell, and the last column is `repeats`.
   - Right: the file is refused, as it is with U+200B or U+3164. NOTES.md says that a name with an invisible character or an unusual space is refused.
   - Seen: it's accepted, and two plates book 40 µl from what looks like one tube of 20. After a variant's name, it gives two rows in the report that look the same. U+FFFC and U+1D159 get through too.

### For the owner to decide
All but the last are as README.md or NOTES.md describes them. I tried each, and each could hurt a user.
1. **A volume that was typed too high often can't be put right.** List T1 as 2000 µl when it holds 20, and let its three repeats launch. The correction to 20 is rejected, as 60 µl are booked. With the two dry wells read as blanks, the report says `done`, 0.0% (the real well gave 50.0%) and 94 doses left, after a later request has launched three more plates from the empty tube. Correcting it to 60 is the way to stop that, but nothing marks the dry wells. This is the open question in NOTES.md.
2. **A recall can miss the readings that it's meant for.** Send wrong readings as P00001.csv, and then P00001.recall, before the next `--once` or while the worker is down. The recall is taken first and logged as `nothing new`, and the wrong readings make the row `done`.
3. **Lists that wait together are taken by name, and not in the order that they were sent.** Send fix.csv (2000 µl) and then `fix (2).csv` (200 µl) between two passes. Both are accepted, and 2000 stands. Send list.csv (2000 µl) and then its fix.csv (20 µl). The fix is rejected as being for an unknown tube, and three plates are launched, which leads to 1.
4. **Readings of a plate 83 away pass.** P00084's readings, sent as P00001.csv, made P00001's variant `done` with the signal of another well.
5. **A wrong temperature can't be withdrawn, and a list that's cut short can give one.** A list cut to `T1,V1,200,3`, with no line ending, is accepted for 3 °C. Listing T1 again at 30 °C leaves the request for 3 °C, which uses three plates and three doses.
6. **A correction without `repeats` can order more repeats.** A row that was `done` with the one repeat that was asked for went back to `testing`, and two plates were launched.
7. **Retries have no limit.** A variant that always reads OVER used ten plates and its whole tube, and then said `needs_sample`.
8. **Look-alike names are different tubes.** T-1 and T–1 each gave the tube's full volume.
9. **Restoring the whole folder from a backup isn't noticed.** P00001 was launched a second time.
10. **Ditto marks can hide a row.** In a list that's typed by hand, a lone `"` in an unknown `note` column on two rows in a row is valid CSV for one long cell. The file is accepted, and the second row's tube is never tested.

### What I tried, on the built program
- 100 random campaigns of 40 steps, with corrections, recalls, losses, failed plates, and turned and Danish readings, against a separate account in exact fractions. Every refusal, count and activity agreed.
- 300 kills and stops of a busy worker, with a robot taking its plates. All 2,000 variants were finished, and no plate came twice. Also a list that was replaced, rewritten and removed 9,000 times under a running worker.
- Every byte in a file's name, odd CSV and signals, readings and history cut short, the program's own output sent back to it, a clock put back, and very long waits.
- Links. A link to the lab works. If one of its folders is a link out of the lab, the worker refuses to start and says why. It also exits with 1 if samples/, readings/ or plates/ is removed while it runs.
- Size. A 15.8 MB list of 730,000 variants launched 27,375 plates in 17 s and 1.2 GB. 2,000 variants with 80 repeats took 11 s, and 100,000 tubes of one variant took 2 s.
- Not tried: power cuts, a full disk, a network share, and files that the worker is denied moving.
