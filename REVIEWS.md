# Reviews

## 2027-01-07, at 6b0c599
Both programs were built with `stet build`, and run as root on real files. Three bugs were seen.
The first two lose curves with no warning. Both need a controller that reuses one file name, more
slowly than `--settle`. Each curve below is complete and closed, and its tool is configured.

### Bugs
**1. An export folder is never watched again if the folder above it is replaced.**
- Input: watch `line/exports`. Run `mv line line.old; mkdir -p line/exports`, and wait 25 seconds.
  Then write `line/exports/curve.csv` anew every 2 seconds, with cycles 6 to 25.
- Right answer: 20 verdicts. NOTES.md says that a folder that goes away is "watched again when it
  comes back", and rule 7 gives every complete curve a verdict. All 20 do get one if it's the export
  folder itself that's renamed and made again.
- What it did: it judged cycles 8, 13, 18, 23 and 25. The other 15 were overwritten unread, and it
  logged no warning or error. The same 15 were lost when the export folder was named by a link, and
  the link was pointed at a new folder. A share that's mounted again may do this too (not tried).

**2. A backlog in one station's subfolder costs another station its new curves.**
- Input: `in/b` has 30,000 curves of tool B, as after an outage. Start the watcher on `in`. Then
  write `in/a/curve.csv` anew every 2 seconds, with tool A's cycles 1 to 10.
- Right answer: ten verdicts for A, by rule 7. README.md only warns of a name that's reused faster
  than `--settle`, and this wait isn't among those that it lists. All ten are judged if the watcher
  is given `in/a in/b`.
- What it did: it judged only cycle 10, and lost the other nine with no warning. The report then
  ended with `verdicts: 30001, findings: 0`, and exited with 0. A backlog of 10,000 lost three.
- Very many ignored files lose curves too. With `--ignore '*.log'`, and `in/curve.csv` written every
  second, 600,000 empty `.log` files in `in` lost 6 curves of 50. 300,000 lost one, and 50,000 none.

**3. A stray file in the archive stops the start, with a false reason.** This one is minor.
- Input: judge one curve of tool A, and stop. Put a `Thumbs.db` in `archive/A`, and lose the log.
  Recover as README.md says, with `mv archive/A/*.curve in/`, and start again.
- Right answer: it starts, and judges the curve again. NOTES.md only refuses an archive that has a
  curve with no verdict, and this one has no curve.
- What it did: it exited with 2, saying "the archive has curves of A, but the results log has no
  verdict for it".

### Known gaps, for the owner to decide
- **A folder on the command line can be swapped for a link while the watcher runs.** After
  `rmdir in; ln -s private in`, it judged and removed the curve in `private`. After the same swap of
  `archive`, it saved a curve in `private`. So whoever can write to the folder above a given path
  can lead a root watcher elsewhere. Is that confined enough, or should the paths be fixed at the
  start?
- **A pattern that's too wide hides a failed joint.** `in/2.log` held the tool's latest cycle, with
  torque 900. With `--ignore '*.log'`, nothing was logged and the report was clean, as the ticket
  asks. Should a report say how many files it ignored?
- **Where Linux won't say if a file is open, a failed joint can still pass or be lost,** and the
  report is clean. Both were seen, by refusing the watcher's lease calls, and the agreed warning
  came each time. The owner has settled this one already.

### Tried, with no bug found
- Window edges, the largest cycles and values, byte-order marks, CR LF, cut and doubled curves, a
  repeated cycle, bad tools files, and file times far in the past and future.
- Odd serials, file names, folder names and patterns, such as `--ignore --help`. The patterns
  `private`, `.` and `..` gave the watcher no access through a link in the archive.
- Two watchers on one log and overlapping folders, while 2,000 cycles were written, renamed and
  rewritten. 30 kills among 3,000 curves. A log that couldn't grow, and one emptied while in use.
- A leased file that was renamed to an ignored name and back out, subfolders that were moved or made
  again, a removed archive, and standard error sent into the export folder.
- A 64 MB curve beside a 64 MB file of blank lines, which peaked at 1.1 GB. A backlog of 600,000.
- Reports with bad times, and with links and pipes in the archive.

Not tried: another user, a mount, or a share that's really dead.
