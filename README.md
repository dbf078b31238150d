# curvewatch

On an assembly line, a powered tightening tool exports a curve file for every joint that it fastens.
The file holds torque and angle samples, and quality engineers need a pass or fail verdict on record
for each joint. This project has two Linux programs for that.

- `curvewatch`, the watcher, follows the folders that the tools' controllers export to. It judges
  each complete curve, appends the verdict to a results log, and moves the file to an archive. A
  joint passes if its last sample lies inside its tool's torque and angle windows. A joint is known
  by the tool serial and cycle number in its file, and gets one verdict, however often the file is
  renamed or rewritten.
- `curvewatch-report` says what failed in a shift, and what was never judged.

The rules for judging a curve, logging its verdict once and archiving it before its removal are
[proved](#whats-proved). That the watcher finds every curve in time is
[only tested](#whats-only-tested). Read [What can lose a joint](#what-can-lose-a-joint) before you
use it on a line.

## An example
Run this from the project's top folder. It builds both programs, configures one tool, and exports
two curves, as a controller would. It then lets the watcher take them, and reports on the result.

```sh
stet release -o out/curvewatch
PATH="$PWD/out:$PATH"
cd "$(mktemp -d)"

cat > tools.json <<'END'
{"NR-1042": {"torque": {"min": 2400, "max": 2600}, "angle": {"min": 8000, "max": 10000}}}
END

mkdir exports
cat > exports/first.csv <<'END'
tool,NR-1042
cycle,18231
torque,angle
120,500
2450,9000
samples,2
END
cat > exports/second.csv <<'END'
tool,NR-1042
cycle,18233
torque,angle
110,500
2399,9000
samples,2
END

# On a line, the watcher is left running. Here it's stopped after 3 seconds.
timeout 3 curvewatch --tools tools.json --results results.jsonl --archive archive exports
curvewatch-report --results results.jsonl --archive archive exports
```

The report shows that the second joint was too loose, and that the cycle between the two never came:

```
tool NR-1042: 1 pass, 1 fail
  18232 no verdict
  18233 fail: torque 2399 below 2400
verdicts: 2, findings: 2
```

Torque and angle are whole hundredths everywhere, so 2450 is 24.50 Nm. A curve file has those three
header lines, a line for each sample, and a trailer with their count. The trailer needs its line
ending.

The export folder is now empty, and results.jsonl has a line for each verdict. This is the first
curve's, folded to fit. Yours will have another time.

```json
{"time":"2027-01-07T10:02:11.525886Z","tool":"NR-1042","cycle":18231,"verdict":"pass",
 "torque":2450,"angle":9000,
 "windows":{"torque":{"min":2400,"max":2600},"angle":{"min":8000,"max":10000}},
 "file":"exports/first.csv","archived_as":"NR-1042/18231-4acf32deca9cf997.curve"}
```

An archived curve is named SERIAL/CYCLE-DIGEST.curve, by the first 16 digits of its SHA-256.

## Running the watcher
- Name as many export folders as you like. Their subfolders are watched too. If a folder goes away
  and comes back, or its path comes to name another folder, that one is watched within a second.
- A file is read once it has been closed and left alone for `--settle`, which is 500ms by default.
  The files that lie directly in one folder are taken oldest first.
- Incomplete and invalid files, and those of unknown tools, stay where they are. So do files over
  `--max-bytes`, which by default is 64000000, or about five million samples. A repeated cycle is
  archived beside the first. Standard error reports all of these, and each verdict.
- A file or share that stops answering is reported once, as "not answering", and its curves are
  taken when it's back. Other folders aren't held up, and the curves beside a stuck file wait for
  about a second.
- **Don't rotate or trim the results log.** It's the record of which cycles have been judged. To
  start afresh, name a new log and a new archive together. If it has lost an archived curve's
  verdict, the program won't start. Put the log back, or move that cycle's curves to an export
  folder to have them judged again.
- If a configured tool has no verdicts, any file in its archive folder stops the start, even one
  that isn't a curve. Move that file away.
- It runs until SIGINT, SIGTERM or SIGHUP. It exits with 2 if it can't start, and with 1 if the
  results log is damaged or loses verdicts while it runs. During a stall, a signal takes up to 10
  seconds, and the program says that it "stopped with work unfinished". The next start finishes it.

## Reporting on a shift
To report on one shift, add its times to the example's last command, as in
`--from 2027-01-07T06:00:00+01:00 --to 2027-01-07T14:00:00+01:00`.

The period includes `--from` and excludes `--to`, and either can be left out. A verdict and its
curve go by the verdict's time, and any other archived curve by its modification time. The export
folders are shown as they are now, whatever the period.

| Finding | What it means |
|-|-|
| `fail` | The joint broke these limits of the windows that it was judged by. |
| `no verdict` | The tool's numbers skip these. They go with the period of the verdict just above. |
| `not archived` | A verdict's curve is missing. |
| `doesn't match` | The file isn't the curve that its name says, or doesn't give its verdict's line. |
| `came again` | A judged cycle came with another final torque or angle, as after a counter's reset. |
| `archived with no verdict` | The log has no line for this curve's cycle. |
| `waiting` | A file in an export folder whose time isn't within a minute of now. See below for `--ignore`. |
| `can't list` | An export folder can't be listed in full, or didn't answer for 10 seconds. |

It exits with 0 if there are no findings, and with 1 if there are. It exits with 2, and prints only
a reason, for bad options, a log or archive that's missing or unreadable, a damaged line, or two
verdicts for one cycle. An unreadable subfolder of the archive is enough for that, unless it's
lost+found.

A report can run beside the watcher, and waits up to 5 seconds in all for curves that aren't in the
archive yet. A shift among a million verdicts took under 2 seconds and 275 MB, with the files in the
cache.

## Ignoring other files
If the export folders also hold files that aren't exports, give both programs the same patterns, as
in `--ignore Thumbs.db --ignore '*.log'`.

The watcher treats a matching file like any other, so a complete curve is judged whatever its name.
It just never warns that the file is invalid, incomplete or too large. The report lists a matching
file as waiting unless it can tell that it isn't a complete curve, which it can't if the file is
unreadable or doesn't answer.

- A pattern has to match the whole of a file's own name, in or below an export folder. It never
  matches a folder, or anything in the archive. A file that's renamed goes by its new name.
- `*` stands for any run of characters, even none or a leading dot, so quote it from the shell.
  Every other character stands for itself, and case counts.
- A pattern that's empty or has a `/` is refused, with exit code 2.
- Just before the watcher removes a file, it sets it aside as `.curvewatch-` and 16 lowercase hex
  digits. No pattern hides such a name, since a crash can leave a curve there.

## What can lose a joint
In these cases, a joint can go without a verdict, or get the wrong one. **Most of them can't happen
if the controllers give each curve a new file name, and close the file.**

### If a controller reuses a file name
Its next curve overwrites the last, so that one is lost unless the watcher has read it by then. The
watcher can be too late in these cases:
- The controller reuses the name faster than `--settle`. Lower `--settle` for such a controller.
- The controller keeps the file open, so all but its last curve are lost. After a minute, that's
  warned of once, as an "incomplete file" that's "still open for writing". **If the name is ignored,
  there's no warning.**
- The station's own folder has a backlog. Ignored files are read too, so they count toward one. A
  backlog or a slow share in another subfolder doesn't hold the station up.
- A share is dead when the watcher starts. That holds up every station, with no message. To get
  round it, run a watcher for each share, all on one results log and archive.
- The watcher isn't running, the station's own share is slow or dead, or one of the waits under
  [Other limits](#other-limits) applies.
- Another machine writes to a network share, so its curves are only found every 10 seconds.

A controller that overwrites its file without emptying it first can leave one cycle's header above
another's samples, which looks complete. Raise `--settle` above such a controller's pauses.

Linux only says whether a file is open if it's on a local disk, and the watcher runs as its owner or
as root. Otherwise the watcher warns "can't tell if files are open", once for each export folder and
run. A reused name then has three more risks:
- An overwrite in place can be judged half done, with the last cycle's samples. That takes a pause
  of a minute, or else one longer than `--settle` in a write that the watcher didn't see begin, as
  after a restart or on a share.
- A file that's kept open from cycle to cycle is removed, and the later curves are lost.
- A file whose modification time is set after its close waits a minute, and may be overwritten.

### Whatever the files are named
- A joint that reuses a cycle number, as after a counter's reset, gets no verdict. It's warned of as
  a "repeated cycle", and its curve is archived.
- Both programs skip a subfolder that's a link, in silence. Naming it as an export folder as well
  works.
- Rarely, the watcher makes a controller's non-blocking open fail, with EAGAIN. A controller that
  doesn't try again loses that curve.
- If the watcher is killed between writing a verdict and syncing or removing it, and the disk also
  fails to save that line, a later run can still read it from the system's cache and trust it. So
  after a disk error on the results log, restart the machine and not just the watcher. If the line
  is lost, the next start notices that its archived curve has no verdict.

### What a report can miss
A lost joint usually shows in a report, as a number with no verdict. But a report has blind spots.
- It can't see a lost joint with no judged cycle above it, or none below. So a shift's last joints,
  if they're lost, show in the shift of the tool's next verdict, and a tool that exports nothing
  never shows.
- It can't see a joint that reuses a cycle number, if its file is lost, or it ends on exactly the
  same torque and angle as the first. Nor can it tell such a joint from a rewritten file.
- It leaves out an ignored file that isn't a complete curve, even if a controller left it half
  written.
- It leaves out the export folders that you don't name, and files that changed in the last minute,
  as one does that's rewritten for every cycle. A tool with no windows only shows by its waiting
  files.
- An unreadable subfolder hides all of its export folder's waiting files. The report only says that
  it can't list that export folder.
- It doesn't know when a joint was made. One that's judged late belongs to the later shift, and
  fills its gap in the earlier one. If a curve that "came again" is exported once more, its finding
  moves to the later shift. Copying the archive without its times moves such findings too.
- It doesn't check the curves of verdicts outside its period.
- It can't tell whether the windows were the right ones, or whether a line and its curve were forged
  together.

## What's proved
`stet prove` shows that these rules hold for every input. They're about each step by itself. That
the watcher gets to a curve, and does so before a controller overwrites it, isn't proved.

Judging a curve:
- A file's bytes are accepted as a curve exactly when they have the header, one or more samples, and
  a whole trailer line that counts them. The curve's serial, cycle and final sample are the ones
  written there, to the last digit.
- A verdict is a pass exactly when the last sample's torque and angle are both inside the inclusive
  windows of that curve's tool. Reading the windows from the tools file is only tested.

Reading the export folders:
- When a folder's listing shows a new or changed file, the file is given a time to be read, no
  sooner than `--settle` from then. Making the listing, and reading the file when that time comes,
  are only tested.
- A file counts as ignored exactly when a pattern matches the whole of its own name, unless the
  watcher set it aside as `.curvewatch-` and 16 hex digits. What both programs then leave unsaid
  about those files is only tested.
- No export over `--max-bytes` is read whole. The quick tests of a file's first and last bytes pass
  every complete curve. Fetching those bytes is only tested.
- An export is only judged if it looked unchanged, and wasn't known to be open for writing, both
  before and after it was read. That those looks notice a writer is only tested.
- If Linux won't say whether a file is open, the watcher notes that before it reads a byte. That it
  then warns, once for each export folder and run, is only tested.

That `--settle`, `--ignore` and `--max-bytes` reach these rules as you typed them is only tested.

The results log:
- Each verdict is appended as one line, which reads back as that same verdict.
- No verdict is appended for a cycle that already has one, and no other cycle is passed over as a
  repeat. A start reads the whole log for this, and each later curve first reads what's new in it.
  This trusts Stet's library to return the file's lines, to lock it, and to say which part is new.
  That the threads take turns at the log is only tested.
- Reading the log only ever cuts off a last line that isn't a verdict, and that begins like one or
  with zeros. A failed append only takes back its own line. That the log then ends in a whole line
  is only tested.
- A start that's refused neither cuts the log nor adds to it. Nor does a running watcher, once it
  reads that the log is damaged or has lost verdicts. That Stet's library changes no byte when it
  only opens and syncs the log is only tested.

The archive:
- Only the bytes of an accepted curve are archived, and only after its cycle's verdict is in the log
  and synced.
- The archived copy is synced, and named by its cycle and 64 bits of its SHA-256. A new verdict's
  line gives that name. Two versions of a cycle are trusted to differ in those bits.
- An exported file is only removed after the archive has saved its curve. It's first moved aside,
  and then both it and the archived copy are read, and found to hold the same bytes. Its
  modification time has to be the one that it was judged with.

Reports:
- A report only reads files. It changes none, and takes no lock that could hold up a verdict.
- If a report finds nothing, each verdict in its period is a pass, with no number skipped just below
  it. That verdict's archived curve is of the same joint, and ends on the same torque and angle,
  inside the windows. Reading the log, fetching each verdict's curve, printing the findings and the
  exit code are only tested. "What a report can miss", above, lists what it doesn't cover.
- An archived file only counts as a curve if it's complete, and has the serial, cycle and digest
  that its path gives.
- If a period is split in two, each of its moments is in exactly one part. That the parts' findings
  add up to the whole period's is only tested.

## What's only tested
`stet test --thorough --scripts` runs the tests in src/, mostly on a simulated machine, and the
scripts in test/, which use real files. No real network share or mount has been tried.

- Tests show that every complete curve is found and judged, whatever its name. A bad file, a missing
  folder, or a backlog or a slow share in another folder or subfolder doesn't hold it up.
- All that's said here about stalls and signals is only tested. The simulator stops a share, a
  subfolder and a file at each step. test/leases.py and test/stopping.py use real leases, and
  slow/shares.py holds up the programs' real system calls.
- The whole watcher is compared with a plain model, on generated writes, renames, removals and
  kills, with and without `--ignore`.
- The simulator tries kills, power cuts, failing disks, and a controller that renames or rewrites a
  file between any two of the watcher's file calls. test/load.py uses real kills.
- Tests cover a file that's never closed, an export folder that's replaced, two watchers that share
  a log, and the refusal of overlapping folders or of a log that lost lines.
- test/confined.sh shows that a link inside a given folder can't lead the watcher out of it.
- A report's other findings, wording and order are compared with a plain model, on generated logs
  and archives. test/shift.py runs reports beside a real watcher, and among a million verdicts.

## Other limits
Some waits remain:
- A results log, an archive or a standard error that doesn't answer holds up the whole watcher.
- A folder's stuck files are passed over one at a time, at about a second each, or longer on a
  share that's slow to list. With about 50 stuck at once in one folder, the rest of it waits, and
  so does the rest of its export folder if they lie directly in that.
- With 16 slow subfolders at work at once, or fewer if there are over 6 export folders, another
  curve in their export folder waits for one of them to finish a file.
- A subfolder that's slow or stuck when it's first seen can hold up its export folder's watch. The
  curves outside it are then found by scans, which adds about half a second to `--settle`.
- An export folder that's replaced while it doesn't answer isn't noticed until it does.
- There are 255 threads. Each export folder's watch takes one, up to 128, beyond which they share.
  Each stuck file takes one, a slow share up to 16, and a dead share usually one or two. If they
  run out, all work waits, with an error.
- If Linux won't interrupt a call, as on some FUSE shares, the program can't fully exit until
  that call ends.
- A report waits for a log or an archive that doesn't answer. Opening a folder takes up to three
  calls, which share one limit of 10 seconds.

Each export folder can have up to 16 files in memory, and one more for each that's stuck.

Stet's runtime confines the watcher to the paths on its command line. If one of those is a link at
the start, it's followed. So is one that's swapped for a link later, unless it's inside another of
them. The report can't be built with a call that changes a file, but nothing confines what it reads,
since looking its paths up at the start would hang it on a dead share. Its code uses no other paths.
Neither check is a sandbox against code that has taken a program over.

## Working on it
NOTES.md has the rules that a change has to keep. In src/, start with these files:
- intake.stet takes one file through its verdict, the archive and its removal.
- exports.stet decides what to do next in an export folder, and hands out each step as a *job*, for
  the threads of workers.stet. Each folder has a *lane*, which goes through its work in *turns*, and
  has a thread for a *visit* at a time. A *probe* asks whether the folder around a late job answers.
- curvewatch-report/main.stet is the report.
- line.tests has the simulated line that the tests share. The Python scripts share test/rig.py.

The scripts in slow/ take up to 20 minutes, so `stet test` leaves them out. Run each in an empty
folder, with `PROGRAM` set to the watcher's full path, and `BIN` to that of the report's folder.
