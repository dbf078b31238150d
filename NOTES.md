# Notes

## Rules that must always hold
1. A half-written curve is never judged: its trailer's count has to equal the samples that it holds.
2. No joint gets two verdicts, however often its file is renamed or rewritten, and across restarts
   and stalls.
3. A joint passes exactly when its final torque and final angle are both inside its own tool's
   windows, limits included.
4. A curve is known by the tool serial and cycle number inside it, and never by its file's name.
5. No curve is archived until its verdict is safely in the results log.
6. No curve is lost, however a stall begins or ends: a file leaves an export folder only once the
   archive holds those very bytes.
7. Every complete curve of a configured tool, up to `--max-bytes`, gets its verdict, whatever its
   file is named, even if it arrived while the program was down.
8. A curve isn't held up by trouble elsewhere: a bad file, a file or an export folder that doesn't
   answer, or a backlog or a slow share in another subfolder.
9. A start that's refused changes no byte of the results log.
10. The watcher has no access outside the paths that it's given.
11. An `--ignore` pattern only affects the files whose names it matches.
12. A report has no access to change a file, and never holds up a verdict for over a second.
13. If a report has no findings, every verdict in its period is a pass that its archived curve bears
    out, with no number skipped just below it.
14. Over unchanged files, splitting a period in two neither loses nor repeats any tool's finding.

## Other rules

### Curves and tools
- Serials are case-sensitive, and have to be able to name a folder. Cycles 007 and 7 are the same.
- A curve is UTF-8. It may have a byte-order mark, CR LF, spaces around any field, and blank lines
  after the trailer. Any other line that isn't a sample makes it invalid, as does having no samples.
- The windows are read at the start. Changing them takes a restart, and changes no earlier verdict.
  An unknown tool's curve is judged after a restart with that tool configured.

### Finding files
- Every regular file is looked at, hidden or not. Links, pipes and devices are skipped.
- A file is only read whole if it begins like a curve and, from 4 KB up, ends like one.
- Folders are also listed every 10 seconds, each once the folder above it has been. That finds other
  machines' writes to a network share. For those, only `--settle` and the trailer show that the
  writer has finished.
- While a slow or stuck subfolder holds up the watch, the other folders are listed twice a second
  instead, or less often if that would take over a fifth of a folder's time.
- An export folder has to exist at the start. If it goes away later, the others carry on. Its path
  is looked up four times a second, and once it names another folder, the old one's files are left.
- If export folders overlap, a file can be taken by both, and is then also logged as a repeated
  cycle.
- The argument after `--ignore` is its pattern, even if it begins with a dash.

### The order of work
- Of a cycle's versions in different folders, whichever is reached first is judged. One that's open
  or passed over doesn't count as a folder's oldest.
- The folders of an export folder are worked on side by side, a file at a time in each. Up to 16 are
  at work at once, or as few as 2 if there are over 6 export folders, and the rest queue. Those with
  over 3 new files only get half of those places, and the others don't queue behind them.
- A file or subfolder that hasn't answered for a second is passed over, if the folder around it can
  be listed within 4 seconds, or in a tenth of the time that it has waited. A new file that takes
  its name doesn't wait for it, if an event reports that.
- A file that can't be judged is read again when it changes. In case a change doesn't show, it's
  also read after 10 seconds, and then whenever its wait has doubled. A new curve doesn't wait for
  all of those reads, even if they've begun.
- After a disk fault, a file is tried again at growing intervals, from 2 seconds to 5 minutes.

### Warnings
- A file's problem is logged once for each name and run, and again only if the problem changes.
- "not answering" is logged after 4 seconds with no answer. It names a folder in place of the files
  in it. A stall lasts until its place answers promptly again, so a very slow share is reported too,
  once.
- A file is "still open for writing" about 61 seconds after its first write with no close, or when
  it's due and Linux says so, as at a start. A rename doesn't begin that minute again.
- Where Linux won't say whether a file is open, a write holds it until its close or for a minute,
  and it's then taken all the same. "can't tell if files are open" is logged by the time the first
  such file is read, or is seen being written.
- An ignored file can still be "not answering", be of an "unknown tool", be one that the watcher
  "can't take", or cause "can't tell if files are open".

### The archive and the results log
- An archived curve is a new file, which may be on another disk, and doesn't keep the export's owner
  or times.
- If a crash leaves a file set aside as `.curvewatch-…`, it's taken like any other. A file that's
  taken again after a crash or a fault is logged as a repeated cycle.
- The archive can't overlap an export folder, and the results log can't be inside one. If a mount or
  a later link hides the overlap from the start's check, archived curves are left where they are.
- The results log is synced at each start. A last line that a crash tore is removed, unless the log
  is refused. If the disk fails just then, the start goes ahead with an error, and the next curve
  tries again.
- A verdict that couldn't be synced is removed from the log, and its curve is judged again. Until
  the removal works, which is tried every 2 seconds, nothing else is judged.
- A start that's refused may leave a new, empty log where there was none.
- A start looks for lost verdicts by the names of the configured tools' archived curves, so a lost
  line isn't noticed if its curve has gone too. Any `CYCLE.curve` or `CYCLE-ANYTHING.curve` counts,
  even with leading zeros.

### Stopping
- A signal that comes while the start is still reading its files ends the program at once, with the
  same "stopped with work unfinished" as in a stall. A second Ctrl-C ends it at once, in silence.
- If it's started with SIGHUP ignored, as by `nohup`, SIGHUP doesn't stop it.

### Reports
- A report goes by the log as it stood when the report began to read it. It leaves out a last
  verdict that the watcher takes back while the curves are being checked.
- To a report, a file is only named like an archived curve if the watcher could have given it that
  path: no leading zeros, and 16 lowercase digits. A verdict whose line gives any other path is "not
  archived", and so is one whose curve has a folder or a pipe in its place.
- A verdict's curve is the one that its line names. Its findings go under the line's tool and cycle,
  and any other curve's go under those in its path.
- A curve in the archive that has to be read, and can't be, makes the archive unreadable. A stray
  link that leads out of the archive doesn't.
- What vanishes from an export folder during the listing is left out.
- A file in an export folder is only opened if it's ignored, isn't empty and would be waiting. Up to
  64 are read at once in each, and once none has answered for 10 seconds, the rest are waiting. So
  is one that's over 64,000,000 bytes and begins and ends like a curve.
- An export folder may take any time to list, as long as it never goes 10 seconds without an answer.
  The folders are listed side by side.
- Control characters, and bytes that aren't UTF-8, are printed as U+FFFD, so a finding is one line.
- If the report can't be written out, the exit code is 2.
