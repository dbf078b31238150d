# curvewatch

Watches nutrunner export folders on Linux. It judges each complete curve against its tool's torque
and angle windows, appends the verdict to a results log, and moves the file to an archive. A tool
serial and cycle number get one verdict, however often their file is renamed or rewritten.
A second program, `curvewatch-report`, says what failed in a shift, and what was never judged.

## Running it
Build both with `stet release -o out/curvewatch`. Torque and angle are whole hundredths everywhere,
so 2450 is 24.50 Nm. This configures a tool, exports one curve and starts the watcher:

```sh
cat > tools.json <<'END'
{"NR-1042": {"torque": {"min": 2400, "max": 2600}, "angle": {"min": 8000, "max": 10000}}}
END
mkdir -p exports
cat > exports/any-name.csv <<'END'
tool,NR-1042
cycle,18231
torque,angle
120,500
2450,9000
samples,2
END
out/curvewatch --tools tools.json --results results.jsonl --archive archive exports
```

A curve file has those three header lines, a line for each sample, and a trailer with their count.
The trailer needs its line ending. The verdict is a line in results.jsonl, folded here:

```json
{"time":"2027-01-07T10:02:11.525886Z","tool":"NR-1042","cycle":18231,"verdict":"pass",
 "torque":2450,"angle":9000,
 "windows":{"torque":{"min":2400,"max":2600},"angle":{"min":8000,"max":10000}},
 "file":"exports/any-name.csv","archived_as":"NR-1042/18231-DIGEST.curve"}
```

- Name as many export folders as you like. Their subfolders are watched too. If a path comes to name
  another folder, that one is watched within a second.
- A file is read once it has been closed and left alone for `--settle`, which is 500ms by default.
  Lower that if a controller reuses one name faster, or it will overwrite curves before they're
  read. Raise it above a controller's pauses if it overwrites files without emptying them first.
- **A controller must close each curve.** An open file waits, so one that's rewritten without a
  close loses all but its last curve. After a minute, that's warned of once, as an "incomplete file"
  that's "still open for writing", unless its name is ignored.
- A backlog or a slow share in one subfolder doesn't hold up the curves outside it. But a folder's
  own files are taken oldest first, so **a backlog in a station's own folder can still cost it
  curves, if it reuses a name.** Ignored files are read too, so they count toward a backlog.
- Incomplete and invalid files, and those of unknown tools, stay where they are. So do files over
  `--max-bytes`, which by default is 64000000, or about five million samples. A repeated cycle is
  archived beside the first. Standard error reports all of these, and each verdict.
- `--ignore PATTERN` quiets the files that aren't exports. See "Ignoring other files", below.
- A file or share that stops answering is reported once, as "not answering", and its curves are
  taken when it's back. Other folders aren't held up, and the curves beside a stuck file wait for
  about a second.
- **Don't rotate or trim the results log.** It's the record of which cycles have been judged. To
  start afresh, name a new log and a new archive together. If it has lost an archived curve's
  verdict, the program won't start. Put the log back, or move that cycle's curves to an export
  folder to have them judged again.
- It runs until SIGINT, SIGTERM or SIGHUP. It exits with 2 if it can't start, and with 1 if the
  results log is damaged or loses verdicts while it runs. During a stall, a signal takes up to 10
  seconds, and the program says that it "stopped with work unfinished". The next start finishes it.

## Reporting on a shift
```sh
out/curvewatch-report --results results.jsonl --archive archive \
  --from 2027-01-07T06:00:00+01:00 --to 2027-01-07T14:00:00+01:00 exports /mnt/station2
```

```
tool NR-1042: 412 pass, 1 fail
  7 came again: NR-1042/7-3b1f09c2d4e5a687.curve, torque 900, angle 9000, outside the windows
  18240 fail: torque 2399 below 2400, angle 10001 above 10000
  18305-18307 no verdict
  18410 not archived: NR-1042/18410-9c0e5d7a41b2f368.curve
tool NR-2077: 398 pass, 0 fail
waiting: exports/new-tool.csv
can't list: /mnt/station2
verdicts: 811, findings: 6
```

The period includes `--from` and excludes `--to`, and either can be left out. A verdict and its
curve go by the verdict's time, and any other archived curve by its modification time. The export
folders are shown as they are now, whatever the period.

| Finding | What it means |
|-|-|
| `fail` | The joint broke these limits of the windows that it was judged by. |
| `no verdict` | The tool's numbers skip these. They go with the period of the verdict just above. |
| `not archived` | A verdict's curve is missing. |
| `doesn't match` | The file isn't the curve that its name says, or doesn't give its verdict's line. |
| `came again` | A judged cycle came with another final torque or angle, as after a counter's reset. |
| `archived with no verdict` | The log has no line for this curve's cycle. |
| `waiting` | A file in an export folder whose time isn't within a minute of now. See below for `--ignore`. |
| `can't list` | An export folder can't be listed in full, or didn't answer for 10 seconds. |

It exits with 0 if there are no findings, and with 1 if there are. It exits with 2, and prints only
a reason, for bad options, a log or archive that's missing or unreadable, a damaged line, or two
verdicts for one cycle. It can run beside the watcher, and waits 5 seconds if a curve is missing. A
shift among a million verdicts took under 2 seconds and 275 MB, with the files in the cache.

### What a report can't see
- A lost joint with no judged cycle above it, or none below. So a shift's last joints, if they're
  lost, show in the shift of the tool's next verdict, and a tool that exports nothing never shows.
- A joint that reuses a cycle number, if its file is lost, or it ends on exactly the same torque and
  angle as the first. Nor can it tell such a joint from a rewritten file.
- An ignored file that isn't a complete curve, even if it's one that a controller left half written.
- Files in export folders that you don't name, or that changed in the last minute, as one does
  that's rewritten for every cycle. A tool with no windows only shows by its waiting files.
- When a joint was made. One that's judged late belongs to the later shift, and fills its gap in
  the earlier one. Copying the archive without its times moves the curves that no verdict names.
- Whether the windows were the right ones, or whether a line and its curve were forged together.
- Anything wrong with the curve of a verdict outside the period.

## Ignoring other files
If the export folders also hold files that aren't exports, give both programs the same patterns:

```sh
out/curvewatch --tools tools.json --results results.jsonl --archive archive \
  --ignore Thumbs.db --ignore desktop.ini --ignore '*.log' exports
out/curvewatch-report --results results.jsonl --archive archive \
  --ignore Thumbs.db --ignore desktop.ini --ignore '*.log' exports
```

The watcher treats a matching file like any other, so a complete curve is judged whatever its name.
It just never warns that the file is invalid, incomplete or too large. The report lists a matching
file as waiting unless it can tell that it isn't a complete curve, which it can't if the file is
unreadable or doesn't answer.

- A pattern has to match the whole of a file's own name, in or below an export folder. It never
  matches a folder, or anything in the archive. A file that's renamed goes by its new name.
- `*` stands for any run of characters, even none or a leading dot, so quote it from the shell.
  Every other character stands for itself, and case counts.
- A pattern that's empty or has a `/` is refused, with exit code 2.
- No pattern hides a file that the watcher has set aside as `.curvewatch-` and 16 hex digits, since
  a crash can leave a curve there.

## What's proved
These rules are about each step by itself. That the watcher gets to a curve, and does so before a
controller overwrites it, isn't proved.

Judging a curve:
- A file's bytes are accepted as a curve exactly when they have the header, one or more samples, and
  a whole trailer line that counts them. The curve's serial, cycle and final sample are the ones
  written there, to the last digit.
- A verdict is a pass exactly when the last sample's torque and angle are both inside the inclusive
  windows of that curve's tool. Reading the windows from the tools file is only tested.

Reading the export folders:
- When a folder's listing shows a new or changed file, the file is given a time to be read, no
  sooner than `--settle` from then. Making the listing, and reading the file when that time comes,
  are only tested.
- A file counts as ignored exactly when a pattern matches the whole of its own name, unless the
  watcher set it aside as `.curvewatch-` and 16 hex digits. What both programs then leave unsaid
  about those files is only tested.
- No export over `--max-bytes` is read whole. The quick tests of a file's first and last bytes pass
  every complete curve. Fetching those bytes is only tested.
- An export is only judged if it looked unchanged, and wasn't known to be open for writing, both
  before and after it was read. That those looks notice a writer is only tested.
- If Linux won't say whether a file is open, the watcher notes that before it reads a byte. That it
  then warns, once for each export folder and run, is only tested.

That `--settle`, `--ignore` and `--max-bytes` reach these rules as you typed them is only tested.

The results log:
- Each verdict is appended as one line, which reads back as that same verdict.
- No verdict is appended for a cycle that already has one, and no other cycle is passed over as a
  repeat. A start reads the whole log for this, and each later curve first reads what's new in it.
  This trusts Stet's library to return the file's lines, to lock it, and to say which part is new.
  That the threads take turns at the log is only tested.
- Reading the log only ever cuts off a last line that isn't a verdict, and that begins like one or
  with zeros. A failed append only takes back its own line. That the log then ends in a whole line
  is only tested.
- A start that's refused neither cuts the log nor adds to it. Nor does a running watcher, once it
  reads that the log is damaged or has lost verdicts. That Stet's library changes no byte when it
  only opens and syncs the log is only tested.

The archive:
- Only the bytes of an accepted curve are archived, and only after its cycle's verdict is in the log
  and synced.
- The archived copy is synced, and named by its cycle and 64 bits of its SHA-256. A new verdict's
  line gives that name. Two versions of a cycle are trusted to differ in those bits.
- An exported file is only removed after the archive has saved its curve. It's first moved aside,
  and then both it and the archived copy are read, and found to hold the same bytes. Its
  modification time has to be the one that it was judged with.

Reports:
- A report only reads files. It changes none, and takes no lock that could hold up a verdict.
- If a report finds nothing, each verdict in its period is a pass, with no number skipped just below
  it. That verdict's archived curve is of the same joint, and ends on the same torque and angle,
  inside the windows. Reading the log, fetching each verdict's curve, printing the findings and the
  exit code are only tested. "What a report can't see", above, lists what it may still miss.
- An archived file only counts as a curve if it's complete, and has the serial, cycle and digest
  that its path gives.
- If a period is split in two, each of its moments is in exactly one part. That the parts' findings
  add up to the whole period's is only tested.

## What's only tested
- That every complete curve is found and judged, whatever its name, and that a bad file, a missing
  folder, or a backlog or a slow share in another folder or subfolder doesn't hold it up.
  test/stations.py has a real backlog, and slow/shares.py has slow subfolders.
- All that's said here about stalls. A share, a subfolder and a file are stopped at each step in the
  simulator. test/leases.py uses real leases, and slow/shares.py holds up the program's real system
  calls. No real network share has been tried.
- The whole watcher, against a plain model, on generated writes, renames, removals and kills, with
  and without `--ignore`. test/ignore.py has real files with odd names, among 50,000 ignored ones.
- The warning of a file that's never closed, and the plain stop during a stall.
- That a replaced export folder is watched, whether it or a folder above it was moved or removed, or
  a link was repointed. No mount has been tried.
- That a link inside a given folder can't lead the watcher out of it, by test/confined.sh.
- Two copies that share a log, and the refusal of overlapping folders or a log that lost lines.
- Kills, power cuts, failing disks, and a controller that renames or rewrites a file between any two
  of the program's file calls. These are simulated. The scripts in test/ use real files and kills.
- A report's other findings, wording and order, against a plain model on generated logs and
  archives. test/shift.py runs reports beside a real watcher and among a million verdicts, and
  slow/shares.py runs them on shares that hang or crawl.

## What isn't covered
- Linux only says whether a file is open if it's on a local disk, and the program runs as its owner
  or as root. Otherwise it warns "can't tell if files are open", once for each export folder, and
  controllers must give each curve a new name. If one reuses a name:
  - An overwrite in place can be judged half done, with the last cycle's samples. That takes a pause
    longer than `--settle` in a write that the program didn't see begin, as after a restart or on a
    share, or else a pause of a minute.
  - A file that's kept open from cycle to cycle is removed, and the later curves are lost.
  - A file whose modification time is set after its close waits a minute, and may be overwritten.
- Some waits remain:
  - A results log, an archive or a standard error that doesn't answer holds up everything, and an
    export folder that doesn't answer at the start holds up the start.
  - A folder's stuck files are passed over one at a time, at about a second each, or longer on a
    share that's slow to list. With about 50 stuck at once in one folder, the rest of it waits, and
    so does the rest of its export folder if they lie directly in that.
  - With 16 slow subfolders at work at once, or fewer if there are over 6 export folders, another
    curve in their export folder waits for one of them to finish a file.
  - A subfolder that's slow or stuck when it's first seen can hold up its export folder's watch. The
    curves outside it are then found by scans, which adds about half a second to `--settle`.
  - An export folder that's replaced while it doesn't answer isn't noticed until it does.
  - There are 255 threads. Each export folder's watch takes one, up to 128, beyond which they share.
    Each stuck file takes one, a slow share up to 16, and a dead share usually one or two. If they
    run out, all work waits, with an error.
  - If Linux won't interrupt a call, as on some FUSE shares, the program can't fully exit until
    that call ends.
- A report waits for a log or an archive that doesn't answer. Opening a folder takes up to three
  calls, which share one limit of 10 seconds.
- Stet's runtime confines the watcher to the paths on its command line. If one of those is a link,
  or is swapped for one while it runs, it's followed wherever it's pointed, unless it's inside
  another of them. The report can't be built with a call that changes a file, but nothing confines
  what it reads, since looking its paths up at the start would hang it on a dead share. Its code
  uses no others. Neither check is a sandbox against code that has taken a program over.
- Each export folder can have up to 16 files in memory, and one more for each that's stuck.
- If the program is killed between writing a verdict and syncing or removing it, and the disk also
  fails to save that line, a later run can still read it from the system's cache and trust it. After
  a disk error on the results log, restart the machine and not just the program. If the line is
  lost, the next start notices that its archived curve has no verdict.
