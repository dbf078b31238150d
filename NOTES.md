# Notes

## Open questions
- Should a file that's never closed be warned of if its name is ignored? It's taken that it
  shouldn't, since that warning is an "incomplete file", and a controller's own log is often kept
  open. So a controller that never closes an ignored name still loses curves in silence.

## Rules that must always hold
1. A half-written curve is never judged: its trailer's count has to equal the samples that it holds.
2. No joint gets two verdicts, however often its file is renamed or rewritten, and across restarts.
3. A joint passes exactly when its final torque and final angle are both inside its own tool's
   windows, limits included.
4. A curve is known by the tool serial and cycle number inside it, and never by its file's name.
5. No curve is archived until its verdict is safely in the results log.
6. No curve is lost: a file leaves an export folder only once the archive holds those very bytes.
7. Every complete curve of a configured tool, up to `--max-bytes`, gets its verdict, whatever its
   file is named, even if it arrived while the program was down, and one bad file doesn't hold up
   the others.
8. One file or export folder that doesn't answer never keeps the curves elsewhere from their
   verdicts.
9. However a stall begins or ends, rules 2 and 6 hold.
10. A report changes no file, and never holds up a verdict for over a second.
11. If a report has no findings, every verdict in its period is a pass that its archived curve bears
    out, with no number skipped just below it.
12. Over unchanged files, splitting a period in two neither loses nor repeats any tool's finding.
13. An `--ignore` pattern changes nothing for a file whose name it doesn't match.
14. The watcher has no access outside the paths that it's given, and the report has none to change a
    file.
15. A start that's refused changes no byte of the results log.
16. A backlog or a slow share in one subfolder doesn't hold up the curves outside it.

## Other rules
- A curve file has README.md's format, in whole hundredths so that nothing is rounded.
- A new joint that reuses a cycle number, as after a counter's reset, gets no verdict. It's logged
  as a repeated cycle, and its curve is archived.
- A curve with no samples, or from a tool with no windows, gets no verdict, and stays in its folder
  with a warning. The second kind is judged after a restart with that tool configured.
- The final torque and angle are those of the last sample, which needn't be the peak.
- Serials are case-sensitive, and have to be able to name a folder. Cycles 007 and 7 are the same.
- A curve is UTF-8. It may have a byte-order mark, CR LF, spaces around any field, and blank lines
  after the trailer. Any other line that isn't a sample makes it invalid.
- A file is only read whole if it begins like a curve and, from 4 KB up, ends like one.
- Every regular file is looked at, hidden or not. Links, pipes and devices are skipped.
- An ignored file is read like any other. So it can be "not answering", be of an "unknown tool", be
  one that the watcher "can't take", or cause "can't tell if files are open". The warning that a
  file is still open for writing is an "incomplete file", so an ignored one doesn't get it.
- The argument after `--ignore` is its pattern, even if it begins with a dash.
- Of several complete versions of a cycle that are due together directly in one folder, the oldest
  is judged. Between folders, it's whichever is reached first.
- The folders of an export folder are worked on side by side, a file at a time in each. Up to 16 are
  at work at once, or as few as 2 if there are over 6 export folders, and the rest take turns. Those
  with over 3 new files only get half of those places, and the others don't queue behind them.
- A file or subfolder that hasn't answered for a second is passed over, if the folder around it can
  be listed within 4 seconds, or in a tenth of the time that it has waited. Like an open file, it
  then isn't among the versions that are due. Its call is never given up, so it's taken when it
  answers. A new file that takes its name doesn't wait for it, if an event reports that.
- "not answering" is logged after 4 seconds with no answer, once for each stall. It names a folder
  in place of the files in it. A stall lasts until its place answers promptly again, so a very slow
  share is reported too, once.
- A file that's open for writing waits until it's closed. Linux only tells a file's owner or root
  whether it's open, so for another user's file, a write holds it until its close or for a minute.
  Setting only its modification time counts as a write.
- A file is "still open for writing" about 61 seconds after its first write with no close, or when
  it's due and Linux says so, as at a start. A rename doesn't begin that minute again.
- A file that Linux won't say is open or closed is taken all the same. By the time the first one in
  an export folder is read, or is seen being written, "can't tell if files are open" is logged, once
  for each export folder and run.
- Folders are also listed every 10 seconds, each once the folder above it has been. That finds other
  machines' writes to a network share. For those, only `--settle` and the trailer show that the
  writer has finished.
- While a slow or stuck subfolder holds up the watch, the other folders are listed twice a second
  instead, or less often if that would take over a fifth of a folder's time.
- An archived curve is named SERIAL/CYCLE-DIGEST.curve, by the first 16 digits of its SHA-256. It's
  a new file, which may be on another disk, and doesn't keep the export's owner or times.
- A file is renamed to .curvewatch-… just before it's removed. If a crash leaves one, it's taken
  like any other, and no pattern hides it. That's so only for .curvewatch- and 16 lowercase hex
  digits. A file that's taken again after a crash or a fault is logged as a repeated cycle.
- A file's problem is logged once for each name and run, and again only if the problem changes.
- A file that can't be judged is read again when it changes. In case a change doesn't show, it's
  also read after 10 seconds, and then whenever its wait has doubled, behind the other files that
  are due.
- After a disk fault, a file is tried again at growing intervals, from 2 seconds to 5 minutes.
- A verdict that couldn't be synced is removed from the log, and its curve is judged again. Until
  the removal works, which is tried every 2 seconds, nothing else is judged.
- An export folder has to exist at the start. If it goes away later, the others carry on, and it's
  watched again within a second of coming back. Its path is looked up four times a second, and if it
  names another folder, that one is watched instead, and the old one's files are left.
- The archive can't overlap an export folder, and the results log can't be inside one. If a mount or
  a later link hides the overlap from the start's check, archived curves are left where they are.
- The results log is synced at each start, and isn't copied.
- Export folders are worked on side by side. So if they overlap, a file can be taken by both, and is
  then also logged as a repeated cycle.
- A last line of the results log that a crash tore is removed, unless the log is refused. If the
  disk fails just then, the start goes ahead with an error, and the next curve tries again. Any
  other damage stops the program.
- A start that's refused may leave a new, empty log where there was none.
- It won't start if the archive has a curve of a configured tool whose cycle has no verdict in the
  log. It goes by the curves' names, so a lost line isn't noticed if its curve has gone too.
- A signal that comes while the start is still reading its files ends the program at once, with the
  same "stopped with work unfinished" as in a stall. A second Ctrl-C ends it at once, in silence.
- The windows are read at the start. Changing them takes a restart, and changes no earlier verdict.

### Reports
- A report goes by the log as it stood when the report began to read it. It takes no lock, and
  leaves out a last verdict that the watcher takes back while the curves are being checked.
- It waits up to 5 seconds in all for verdicts' curves that aren't in the archive yet.
- A file is named like an archived curve if the watcher could have given it that path: no leading
  zeros, and 16 lowercase digits. A verdict whose line gives any other path is "not archived", and
  so is one whose curve has a folder or a pipe in its place.
- A verdict's curve is the one that its line names. Its findings go under the line's tool and cycle,
  and any other curve's go under those in its path.
- A folder or a curve in the archive that has to be read, and can't be, makes the archive
  unreadable. An unreadable lost+found doesn't, nor does a stray link that leads out of the archive.
- A file in an export folder is waiting if its time is over a minute ahead, too.
  Links below an export folder aren't followed, and what vanishes during the listing is left out.
- A file in an export folder is only opened if it's ignored, isn't empty and would be waiting. Up to
  64 are read at once in each, and once none has answered for 10 seconds, the rest are waiting. So
  is one that can't be read, or that's over 64,000,000 bytes and begins and ends like a curve.
- An export folder may take any time to list, as long as it never goes 10 seconds without an answer.
  The folders are listed side by side.
- Control characters, and bytes that aren't UTF-8, are printed as U+FFFD, so a finding is one line.
- If the report can't be written out, the exit code is 2.
