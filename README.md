# curvewatch

Watches nutrunner export folders on Linux. It judges each complete curve against its tool's torque
and angle windows, appends the verdict to a results log, and moves the file to an archive. A tool
serial and cycle number get one verdict, however often their file is renamed or rewritten.

## Running it
Build it with `stet release -o out/curvewatch`. Torque and angle are whole hundredths everywhere,
so 2450 is 24.50 Nm. This configures a tool, exports one curve and starts the watcher:

```sh
cat > tools.json <<'END'
{"NR-1042": {"torque": {"min": 2400, "max": 2600}, "angle": {"min": 8000, "max": 10000}}}
END
mkdir -p exports
cat > exports/any-name.csv <<'END'
tool,NR-1042
cycle,18231
torque,angle
120,500
2450,9000
samples,2
END
out/curvewatch --tools tools.json --results results.jsonl --archive archive exports
```

A curve file has those three header lines, a line for each sample, and a trailer with their count.
The trailer needs its line ending. The verdict is a line in results.jsonl, folded here:

```json
{"time":"2027-01-07T10:02:11.525886Z","tool":"NR-1042","cycle":18231,"verdict":"pass",
 "torque":2450,"angle":9000,
 "windows":{"torque":{"min":2400,"max":2600},"angle":{"min":8000,"max":10000}},
 "file":"exports/any-name.csv","archived_as":"NR-1042/18231-DIGEST.curve"}
```

- Name as many export folders as you like. Their subfolders are watched too.
- A file is read once it has been closed and left alone for `--settle`, which is 500ms by default.
  Lower that if a controller reuses one name faster, or it will overwrite curves before they're
  read. Raise it above a controller's pauses if it overwrites files without emptying them first.
- Incomplete and invalid files, and those of unknown tools, stay where they are. A repeated cycle is
  archived beside the first. Standard error reports all of these, and each verdict.
- **Don't rotate or trim the results log.** It's the record of which cycles have been judged. To
  start afresh, name a new log and a new archive together.
- It runs until SIGINT, SIGTERM or SIGHUP. It exits with 2 if it can't start, and with 1 if the
  results log is damaged or loses verdicts while it runs.

## What's proved
- A curve is only accepted if every line between its header and its trailer is a sample, and the
  trailer's count is the number of those lines.
- A verdict is a pass exactly when the last sample's torque and angle are both inside the inclusive
  windows of that curve's tool.
- A running program never forgets a verdict that it has recorded or read, and appends no other for
  that tool and cycle.
- Only the bytes of an accepted curve are archived, and only after the step that records its verdict
  has succeeded. That step syncs each verdict that it appends.
- An exported file is only removed after the archive has saved its curve, and a last reading has
  found the same bytes in it.

## What's only tested
- Reading the serial, the cycle and the numbers from their lines, and reading the windows.
- Writing the log's lines and reading them back, which is what keeps a cycle to one verdict after a
  restart, or when two copies share a log.
- The names in the archive.
- That every complete curve is found and judged, and that a file isn't read while it's being written.
- Kills, power cuts, failing disks, and a controller that renames or rewrites a file between any two
  of the program's file calls. These are simulated. The scripts in test/ use real files and kills.
