# Reviews

## 2027-01-07, at 6b0c599
Both programs were built with `stet build`, and run as root on real files. Three bugs were seen.
The first two lose curves with no warning. Both need a controller that reuses one file name, more
slowly than `--settle`. Each curve below is complete and closed, and its tool is configured.

### Bugs
**1. An export folder is never watched again if the folder above it is replaced.**
- Input: watch `line/exports`. Run `mv line line.old; mkdir -p line/exports`, and wait 25 seconds.
  Then write `line/exports/curve.csv` anew every 2 seconds, with cycles 6 to 25.
- Right answer: 20 verdicts. NOTES.md says that a folder that goes away is "watched again when it
  comes back", and rule 7 gives every complete curve a verdict. All 20 do get one if it's the export
  folder itself that's renamed and made again.
- What it did: it judged cycles 8, 13, 18, 23 and 25. The other 15 were overwritten unread, and it
  logged no warning or error. The same 15 were lost when the export folder was named by a link, and
  the link was pointed at a new folder. A share that's mounted again may do this too (not tried).

**2. A backlog in one station's subfolder costs another station its new curves.**
- Input: `in/b` has 30,000 curves of tool B, as after an outage. Start the watcher on `in`. Then
  write `in/a/curve.csv` anew every 2 seconds, with tool A's cycles 1 to 10.
- Right answer: ten verdicts for A, by rule 7. README.md only warns of a name that's reused faster
  than `--settle`, and this wait isn't among those that it lists. All ten are judged if the watcher
  is given `in/a in/b`.
- What it did: it judged only cycle 10, and lost the other nine with no warning. The report then
  ended with `verdicts: 30001, findings: 0`, and exited with 0. A backlog of 10,000 lost three.
- Very many ignored files lose curves too. With `--ignore '*.log'`, and `in/curve.csv` written every
  second, 600,000 empty `.log` files in `in` lost 6 curves of 50. 300,000 lost one, and 50,000 none.

**3. A stray file in the archive stops the start, with a false reason.** This one is minor.
- Input: judge one curve of tool A, and stop. Put a `Thumbs.db` in `archive/A`, and lose the log.
  Recover as README.md says, with `mv archive/A/*.curve in/`, and start again.
- Right answer: it starts, and judges the curve again. NOTES.md only refuses an archive that has a
  curve with no verdict, and this one has no curve.
- What it did: it exited with 2, saying "the archive has curves of A, but the results log has no
  verdict for it".

### Known gaps, for the owner to decide
- **A folder on the command line can be swapped for a link while the watcher runs.** After
  `rmdir in; ln -s private in`, it judged and removed the curve in `private`. After the same swap of
  `archive`, it saved a curve in `private`. So whoever can write to the folder above a given path
  can lead a root watcher elsewhere. Is that confined enough, or should the paths be fixed at the
  start?
- **A pattern that's too wide hides a failed joint.** `in/2.log` held the tool's latest cycle, with
  torque 900. With `--ignore '*.log'`, nothing was logged and the report was clean, as the ticket
  asks. Should a report say how many files it ignored?
- **Where Linux won't say if a file is open, a failed joint can still pass or be lost,** and the
  report is clean. Both were seen, by refusing the watcher's lease calls, and the agreed warning
  came each time. The owner has settled this one already.

### Tried, with no bug found
- Window edges, the largest cycles and values, byte-order marks, CR LF, cut and doubled curves, a
  repeated cycle, bad tools files, and file times far in the past and future.
- Odd serials, file names, folder names and patterns, such as `--ignore --help`. The patterns
  `private`, `.` and `..` gave the watcher no access through a link in the archive.
- Two watchers on one log and overlapping folders, while 2,000 cycles were written, renamed and
  rewritten. 30 kills among 3,000 curves. A log that couldn't grow, and one emptied while in use.
- A leased file that was renamed to an ignored name and back out, subfolders that were moved or made
  again, a removed archive, and standard error sent into the export folder.
- A 64 MB curve beside a 64 MB file of blank lines, which peaked at 1.1 GB. A backlog of 600,000.
- Reports with bad times, and with links and pipes in the archive.

Not tried: another user, a mount, or a share that's really dead.

## 2027-01-07, second review, at 2b758bc
The code is the same as above, so those three bugs still stand. Both programs were built with
`stet build`, and run on real files. Slow and dead shares were made by holding up the programs'
system calls, as slow/shares.py does. Permissions were tried as root with no capabilities.

Four more bugs were seen. The first three lose curves when a controller reuses one file name. In
each of those, it writes a complete curve of a configured tool every 2 seconds, and closes it.

### Bugs
**1. A subfolder on a slow share costs the stations beside it half their curves.**
- Input: watch `one` with `--ignore '*.log'`. `one/station` has 200 `.log` files and no curves, and
  each call on it takes 20 ms. Write `one/curve.csv`, which isn't slowed, with cycles 1 to 30.
- Right answer: 30 verdicts, by rules 7 and 13. All 30 are judged if `one/station` is prompt, and
  even if it doesn't answer at all. README.md doesn't list this wait.
- What it did: it judged 1-4, 11-15, 22-26 and 30. The other 15 were overwritten unread, with no
  warning or error. At 50 ms a call, it lost 20. The first review needed 300,000 files for a loss.

**2. An export folder that's made again isn't watched while any process is still in the old one.**
- Input: watch an empty `in`, and leave a shell in it, as by `(cd in; sleep 150) &`. Run
  `rmdir in; mkdir in`, and wait 25 seconds. Then write `in/curve.csv` with cycles 1 to 20.
- Right answer: 20 verdicts, as there are without that shell. NOTES.md says that a folder is
  "watched again when it comes back".
- What it did: it judged 2, 7, 12, 17 and 20, and lost the other 15 with no warning or error. It
  recovered once the process had ended. Unlike the first review's bug 1, only `in` itself changed.

**3. An export folder that's away for a moment isn't watched for 10 seconds.**
- Input: watch `in`, and run `mv in in.old; sleep 1; mkdir in`. Then write `in/curve.csv` with
  cycles 1 to 10, of which cycle 2 has torque 900.
- Right answer: ten verdicts, with a fail for cycle 2, by rule 7 and the same line of NOTES.md.
  README.md doesn't list this wait either.
- What it did: it lost cycles 1 to 4, in five runs of five. It logged one "can't watch a folder",
  from while `in` was away. The report ended with `verdicts: 6, findings: 0`, and exited with 0.
  With no `sleep`, it lost the first five curves in four runs of seven.

**4. The watcher can make a controller's open fail.** This one is rare and minor.
- Input: watch `in`. For 90 seconds, open `in/x.csv` with `O_WRONLY|O_APPEND|O_NONBLOCK`, write a
  line, wait 1 ms, and close it.
- Right answer: every open works, as all 81,000 did with no watcher. Neither README.md nor NOTES.md
  says that a writer may be refused.
- What it did: one open in 81,000 failed with EAGAIN, and so did one in 27,000 in a shorter run.

### Known gaps, for the owner to decide
- **A controller that keeps its file open loses all but its last curve, in silence.** It emptied and
  rewrote `in/curve.csv` every 5 seconds, for 15 cycles with one fail. Only cycle 15 was judged, at
  the close. Nothing was warned of, and the report was clean before and after. NOTES.md says that an
  open file waits, but README.md only gives this loss for where Linux can't tell. Should it warn?
- **A station's subfolder that's a link is skipped by both programs, in silence.** With
  `in/st2 -> ../st2`, an hour-old failed curve got no verdict, and the report was clean. Naming
  `in/st2` as well works. "What a report can't see" doesn't list this. Should either say so?
- **One dead share at the start stops every station, with no message.** The watcher printed nothing
  for the 30 seconds that `two` was dead, and a healthy folder lost 14 of its 15 curves. After a
  reboot, that could last a shift. Should it start without that share, or at least name it?
- **One unreadable subfolder hides all of a folder's waiting files.** With a private
  `in/lost+found`, the report only said `can't list: in`, and left out a stuck curve beside it. No
  pattern helps, so no shift comes out clean. A private `System Volume Information` in the archive
  makes the report exit with 2. Should such folders be passed over, or named?
- **A finding can leave a shift that's over.** A cycle "came again" with torque 900. When the same
  bytes were exported in the next shift, the finding moved there, and the first shift's report
  became clean. Should it stay with the first?

### Tried, with no bug found
- 90 rounds of making, moving, swapping and removing subfolders, among two export folders and a
  place outside. All 1,635 curves were judged promptly. A path of over 6,000 bytes.
- Subfolders that became readable later, and an export folder that was read-only for a while.
- 300 export folders with 1,024 descriptors, 600 with that as the soft limit, and a report on 300
  dead shares beside a live one.
- A name reused every second, beside 30,000 curves of an unknown tool that had been warned of, and
  beside another export folder's backlog of 60 MB curves.
- Two watchers that took turns at a log of a million verdicts. A log that was replaced by its copy
  while in use, and one that another process had locked, which the watcher said.
- Extreme `--settle` and `--max-bytes`, a log inside the archive, dangling links and `..` as paths,
  a folder named twice, `nohup`, and stopping and continuing the watcher.

Not tried: running as another user, a mount, a real network share, or running out of watches.
