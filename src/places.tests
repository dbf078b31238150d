import file_details
import io
import server/scenarios { read_file, run_command, wait, write_file }
import ./examples { curve_file }
import ./line {
  arguments, entries, expect_refusal, expect_report, files_in, on_disk, on_line, start_watcher,
  verdicts,
}

with scenarios

fn expect_no_start(options: Str, reason: Str) { expect_refusal(run_command(options), reason) }

test "folders that are missing or overlap are refused" {
  on_line(() => {
    expect_no_start("{arguments} in3", `"in3" isn't a folder`)
    expect_no_start("--tools tools.json --results log --archive in1/done in1", "overlaps")
    expect_no_start("--tools tools.json --results log --archive in1 in1", "overlaps")
    expect_no_start("--tools tools.json --results log --archive . in1", "overlaps")
    expect_no_start("--tools tools.json --results in1/log --archive archive in1", "is inside")
    for folders in ["in1 in2", "in2 in1"] {
      expect_no_start("--tools tools.json --results log --archive in1/done {folders}", "overlaps")
    }
  })
}

test "an archive that turns up inside an export folder keeps its curves" {
  on_line(() => {
    watcher = start_watcher()
    write_file("in1/a", curve_file(1))
    wait(1s)
    on_disk(() => {
      io.rename("archive", "in1/done")
      file_details.make_symlink("in1/done", "archive")
    })

    write_file("in1/a", curve_file(2))
    wait(1m)
    expect verdicts() == ["A 1 pass", "A 2 pass"]
    expect files_in("in1/done") == [curve_file(1), curve_file(2)]
    expect watcher.stderr().count("is the archive's own copy") == 2
    expect not watcher.stderr().contains("repeated cycle")
  })
}

test "windows that are reversed, fractional, missing or given twice are refused" {
  on_line(() => {
    window = `{"min": 1, "max": 2}`
    windows = `{"torque": W, "angle": W}`.replace("W", window)
    for (tools, reason) in [
      (`{"A": {"torque": {"min": 2, "max": 1}, "angle": W}}`.replace("W", window), "min is above"),
      (`{"A": {"torque": {"min": 0.5, "max": 1}, "angle": W}}`.replace("W", window), "min"),
      (`{"A": {"torque": W}}`.replace("W", window), "angle"),
      (`{"A": W, "A": W}`.replace("W", windows), "appears twice"),
      (`{"../A": W}`.replace("W", windows), "name a folder"),
    ] {
      write_file("tools.json", tools)
      expect_no_start(arguments, reason)
    }
  })
}

test "the log needs a verdict for each tool that has archived curves, and for no other" {
  on_line(() => {
    on_disk(() => io.make_folders("archive/B"))
    write_file("in1/a", curve_file(1))
    watcher = start_watcher()
    wait(1s)
    expect verdicts() == ["A 1 pass"]
    watcher.signal(:kill)
    (name, contents) = each(("1-0.curve", curve_file(1, "B")), ("Thumbs.db", "junk"))
    write_file("archive/B/{name}", contents)
    expect_no_start(arguments, "the archive has curves of B")
  })
}

test "other files in a tool's archive folder don't need verdicts" {
  on_line(() => {
    first = start_watcher()
    write_file("in1/a", curve_file(1))
    wait(1s)
    first.signal(:kill)
    for name in ["2026-12.tar", "2025/3-0.curve", "notes.curve"] {
      write_file("archive/A/{name}", "")
    }

    second = start_watcher()
    wait(1s)
    expect second.exit_code() is none
  })
}

test "a name that's only nearly a curve's stops a start, though a report passes over it" {
  on_line(() => {
    watcher = start_watcher()
    write_file("in1/a", curve_file(1))
    wait(1s)
    watcher.signal(:kill)
    write_file("archive/A/007-x.curve", "")
    expect_report("", 0, "tool A: 1 pass, 0 fail\nverdicts: 1, findings: 0")
    expect_no_start(
      arguments,
      "curvewatch: the archive has 007-x.curve of A, but the results log has lost its verdict\n",
    )
  })
}

test "a log that's rotated away stops the program, which won't start again without it" {
  on_line(() => {
    watcher = start_watcher()
    write_file("in1/a", curve_file(1))
    wait(1s)
    on_disk(() => io.rename("log", "log.1"))
    write_file("in1/a", curve_file(1))
    expect watcher.wait_for_exit(1m) == 1 and watcher.stderr().contains("has lost verdicts")
    expect_no_start(arguments, "the archive has curves of A")
    expect verdicts().is_empty()

    on_disk(() => io.rename("log.1", "log"))
    _ = start_watcher()
    wait(1s)
    expect verdicts() == ["A 1 pass"] and files_in("in1").is_empty()
  })
}

test "a restart doesn't get past a log that was trimmed" {
  on_line(() => {
    first = start_watcher()
    for file in [curve_file(1, torque: 0), curve_file(2)] {
      write_file("in1/a", file)
      wait(1s)
    }

    write_file("log", "{log_lines()[1]}\n")
    write_file("in1/a", curve_file(1))
    expect first.wait_for_exit(1m) == 1
    second = start_watcher()
    wait(1s)
    expect verdicts() == ["A 2 pass"] and second.exit_code() == 2
  })
}

test "a start that's refused keeps a damaged last verdict, and one that goes ahead removes it" {
  on_line(() => {
    first = start_watcher()
    for file in [curve_file(1), curve_file(2, torque: 900)] {
      write_file("in1/a", file)
      wait(1s)
    }

    first.signal(:term)
    expect first.wait_for_exit(1s) == 143
    (log, failed) = (read_file("log") else "", entries()[1])
    damaged = "{log[..log.size - 9]}\0{log[log.size - 8..]}"
    write_file("log", damaged)
    expect_no_start(arguments, "has lost its verdict")
    expect read_file("log") == damaged

    on_disk(() => io.rename(archived(failed.archived_as), "in1/again"))
    _ = start_watcher()
    wait(1s)
    expect verdicts() == ["A 1 pass", "A 2 failed"]
  })
}

fn log_lines() -> List<Text> { (read_file("log") else "").lines().map(line => copy line) }

type Fate = kept | removed
type Ending = whole | zeros | torn | unended

test "whichever lines the log loses, it only starts if every archived cycle has its verdict" {
  set_time_limit(120s)
  files = [curve_file(1), curve_file(10), curve_file(1, "B"), curve_file(2, "B")]
  fates = List.filled_by(files.size, _ => each(Fate.all))
  ending = each(Ending.all)
  on_line(() => {
    first = start_watcher()
    for file in files {
      write_file("in1/a", file)
      wait(1s)
    }

    first.signal(:kill)
    (judged, logged) = (verdicts(), entries())
    var log = "", lost = List<Int>()
    for index, line in log_lines() {
      if fates[index] is :kept { log.add("{line}\n") } else { lost.push(index) }
    }

    log = match ending {
      :whole => log
      :zeros => log + "\0".repeat(500)
      :torn => log + `{"time":"20`
      :unended => log.trim_end()
    }

    write_file("log", log)
    second = start_watcher()
    wait(1s)
    expect second.exit_code() == if lost.is_empty() { none } else { 2 }
    if not lost.is_empty() { expect read_file("log") == log }
    second.signal(:kill)

    // With no backup of the log, an operator can have those curves judged again.
    for index in lost {
      on_disk(() => io.rename(archived(logged[index].archived_as), "in1/{index}"))
    }

    _ = start_watcher()
    wait(1s)
    expect verdicts().sorted() == judged.sorted() and files_in("archive") == files.sorted()
  })
}

fn archived(name: Str) -> Path {
  archive: Path = "archive"
  archive.inside(name) else panic("it's below the archive")
}
