// Both real programs, with `--ignore`.
import file_details
import io
import server/scenarios {
  HostProcess, main_host, read_file, run_command, set_disk_fault, start_command, wait, write_file,
}
import ./examples { curve_file }
import ./file_calls { each_file_call }
import ./line {
  entries, expect_refusal, expect_report, files_in, log_and_archive, on_disk, on_line, run_report,
  set_age, start_report, verdicts,
}

with scenarios

fn with_empty_log(scene: fn()) {
  on_line(() => {
    on_disk(() => for folder in ["in", "archive"] { io.make_folders("./{folder}") })
    write_file("log", "")
    scene()
  })
}

fn start_watching(options: Str) -> HostProcess {
  start_command("--tools tools.json {log_and_archive} {options} in")
}

// Each warning or error, up to the end of the name that it gives.
fn complaints_of(watcher: HostProcess) -> List<Text> {
  lines = watcher.stderr().lines().filter(line => not line.starts_with("info: "))
  lines.map(line => line.cut_text(" reason=").0.replace("\"", "")).sorted()
}

fn unfinished(cycle: Int) -> Text { curve_file(cycle).replace("samples,2\n", "") }

// Makes every file in the export folder an hour old.
fn age_files() {
  for entry in on_disk(() => io.walk("in", _ => true)) { set_age(entry.path, 1h) }
}

fn expect_later_report(options: Str, exit_code: Int, text: Str) {
  age_files()
  expect_report("{options} in", exit_code, text)
}

test "a complete curve under an ignored name is reported as waiting, and then judged" {
  with_empty_log(() => {
    options = "--ignore '*.tmp' --ignore Thumbs.db"
    others = [("3.tmp", unfinished(3)), ("z.tmp", curve_file(1, "Z")), ("Thumbs.db", "junk")]
    write_file("in/1.csv", curve_file(1))
    write_file("in/2.tmp", curve_file(2, torque: 900))
    for (name, contents) in others { write_file("in/{name}", contents) }
    expect_later_report(options, 1, """
      waiting: in/1.csv
      waiting: in/2.tmp
      waiting: in/z.tmp
      verdicts: 0, findings: 3
      """)

    watcher = start_watching(options)
    wait(1m)
    expect verdicts() == ["A 1 pass", "A 2 failed"]
    expect files_in("archive") == [curve_file(1), curve_file(2, torque: 900)]
    expect complaints_of(watcher) == ["warn: unknown tool file=in/z.tmp"]
    for (name, contents) in others { expect read_file("in/{name}") == contents }
    expect_later_report(options, 1, """
      tool A: 1 pass, 1 fail
        2 fail: torque 900 below 2400
      waiting: in/z.tmp
      verdicts: 2, findings: 2
      """)

    on_disk(() => io.open_to_write("in/3.tmp").add("samples,2\n"))
    wait(1s)
    expect verdicts().last() == "A 3 pass" and read_file("in/3.tmp") is none
    expect files_in("archive").has(curve_file(3))
  })
}

test "ignored files stay as they are, unmentioned, and a shift comes out clean" {
  is_there_at_start = each(true, false)
  with_empty_log(() => {
    options = "--ignore Thumbs.db --ignore '*.log' --ignore '*.lock'"
    others = [("Thumbs.db", "junk"), ("st1/status.log", "ready"), ("st1/run.lock", "")]
    watcher = start_watching(options)
    if not is_there_at_start { wait(1s) }
    for (name, contents) in others { write_file("in/{name}", contents) }
    write_file("in/1.csv", curve_file(1))
    wait(1m)
    expect verdicts() == ["A 1 pass"] and files_in("archive") == [curve_file(1)]
    for (name, contents) in others {
      expect read_file("in/{name}") == contents and not watcher.stderr().contains(name)
    }

    expect_later_report(options, 0, "tool A: 1 pass, 0 fail\nverdicts: 1, findings: 0")
    expect_later_report("", 1, """
      tool A: 1 pass, 0 fail
      waiting: in/Thumbs.db
      waiting: in/st1/run.lock
      waiting: in/st1/status.log
      verdicts: 1, findings: 3
      """)
  })
}

test "a pattern has to match the whole name, with its case, and ? is no wildcard" {
  with_empty_log(() => {
    listed = ["a.LOG", "a.log.1", "aba", "alog", "s1"]
    for name in listed[..] + [".log", "a.log", "a.log.log", "s?", "abba"] {
      write_file("in/{name}", "junk")
    }

    options = "--ignore '*.log' --ignore 's?' --ignore 'ab*ba'"
    waiting = listed.map(name => "waiting: in/{name}\n").join("")
    expect_later_report(options, 1, "{waiting}verdicts: 0, findings: 5")
    watcher = start_watching(options)
    wait(1m)
    expect complaints_of(watcher) == listed.map(name => "warn: incomplete file file=in/{name}")
  })
}

test "no pattern matches a folder, or anything in the archive" {
  is_there_at_start = each(true, false)
  with_empty_log(() => {
    options = "--ignore '*.log' --ignore '*.curve'"
    watcher = start_watching(options)
    if not is_there_at_start { wait(1s) }
    write_file("in/old.log/2.csv", curve_file(2, torque: 2399))
    write_file("in/old.log/3.csv", unfinished(3))
    write_file("in/old.log/x.log", "junk")
    wait(1s)
    expect verdicts() == ["A 2 failed"]
    wait(1m)
    expect complaints_of(watcher) == ["warn: incomplete file file=in/old.log/3.csv"]
    expect_later_report(options, 1, """
      tool A: 0 pass, 1 fail
        2 fail: torque 2399 below 2400
      waiting: in/old.log/3.csv
      verdicts: 1, findings: 2
      """)

    path = entries()[0].archived_as
    write_file("archive/{path}", "")
    expect_later_report(options, 1, """
      tool A: 0 pass, 1 fail
        2 fail: torque 2399 below 2400
        2 doesn't match: {path}
      waiting: in/old.log/3.csv
      verdicts: 1, findings: 3
      """)
  })
}

test "a file that's renamed out of a pattern is no longer ignored" {
  with_empty_log(() => {
    write_file("in/trace.log", "x".repeat(2000))
    write_file("in/4.log", unfinished(4))
    watcher = start_watching("--ignore '*.log' --max-bytes 1000")
    wait(1m)
    expect complaints_of(watcher).is_empty()
    on_disk(() => io.rename("in/4.log", "in/4.csv"))
    wait(1s)
    expect complaints_of(watcher) == ["warn: incomplete file file=in/4.csv"]
    on_disk(() => {
      writer = io.open_to_write("in/4.csv")
      writer.add("samples,2\n")
      writer.close()
    })

    wait(1s)
    expect verdicts() == ["A 4 pass"] and files_in("archive") == [curve_file(4)]
    on_disk(() => io.rename("in/trace.log", "in/trace.txt"))
    wait(1s)
    expect complaints_of(watcher)
      == ["warn: file too large file=in/trace.txt", "warn: incomplete file file=in/4.csv"]
  })
}

test "a curve that's renamed into a pattern before it settles is judged" {
  with_empty_log(() => {
    watcher = start_watching("--ignore '*.log'")
    wait(1s)
    write_file("in/a.csv", curve_file(1))
    wait(400ms)
    on_disk(() => io.rename("in/a.csv", "in/a.log"))
    wait(1s)
    expect verdicts() == ["A 1 pass"] and complaints_of(watcher).is_empty()
    expect files_in("in").is_empty()
  })
}

test "an ignored file that doesn't answer is reported by both programs, and hides no other" {
  with_empty_log(() => {
    for name in ["a", "b", "c"] { write_file("in/{name}.log", "a shopping list\n") }
    age_files()
    set_disk_fault(:stalled("in/b.log"))
    report = start_report("{log_and_archive} --ignore '*.log' in")
    expect report.wait_for_exit(11s) == 1
    expect report.stdout() == "waiting: in/b.log\nverdicts: 0, findings: 1\n"

    set_disk_fault(:ok)
    watcher = start_watching("--ignore '*.log'")
    wait(100ms)
    set_disk_fault(:stalled("in/b.log"))
    wait(15s)
    expect complaints_of(watcher) == ["warn: not answering path=in/b.log"]
  })
}

test "another user's file that was begun under an ignored name still waits for its close" {
  with_empty_log(() => {
    main_host().edit_disk(disk => { disk.user = 1000 })
    watcher = start_watching("--ignore '*.tmp'")
    wait(1s)
    main_host().edit_disk(disk => { disk.user = 2000 })
    var writer: io.File? = on_disk(() => {
      file = io.Folder.open_to_edit("in").open_to_write("a.tmp", durable: false)
      file.add(curve_file(1))
      file
    })

    main_host().edit_disk(disk => { disk.user = 1000 })
    wait(15s)
    expect complaints_of(watcher).size == 1
    expect watcher.stderr().contains("can't tell if files are open")
    on_disk(() => io.rename("in/a.tmp", "in/a.csv"))
    wait(30s)
    expect verdicts().is_empty()
    on_disk(() => if writer.take() is some(file) { file.close() })
    wait(1s)
    expect verdicts() == ["A 1 pass"]
  })
}

test "a pattern may begin with a dash" {
  with_empty_log(() => {
    for name in ["-a", "--b", "c"] { write_file("in/{name}", "junk") }
    expect_later_report(
      "--ignore '-a' --ignore '--*'",
      1,
      "waiting: in/c\nverdicts: 0, findings: 1",
    )
  })
}

test "a pattern that's empty or has a slash is refused, and no file changes" {
  bad = each("--ignore ''", "--ignore 'st1/*.log'", "--ignore a --ignore / --ignore b")
  with_empty_log(() => {
    write_file("in/1.csv", curve_file(1))
    files = main_host().edit_disk(disk => copy disk.files)
    for result in [
      run_report("{log_and_archive} {bad} in"),
      run_command("--tools tools.json --results new-log --archive new-archive {bad} in"),
    ] {
      expect_refusal(result, "--ignore: a pattern can't be empty, or have a /")
    }

    expect main_host().edit_disk(disk => copy disk.files) == files
    expect not on_disk(() => io.exists("new-archive"))
  })
}

test "no pattern hides a dead share" {
  with_empty_log(() => {
    write_file("in/Thumbs.db", "junk")
    expect_later_report("--ignore '*'", 0, "verdicts: 0, findings: 0")
    on_disk(() => io.make_folders("two"))
    set_disk_fault(:stalled("two"))
    report = start_report("{log_and_archive} --ignore '*' two in")
    expect report.wait_for_exit(15s) == 1
    expect report.stdout() == "can't list: two\nverdicts: 0, findings: 1\n"
  })
}

test "wherever the watcher is killed, a pattern for hidden files hides no curve" {
  set_time_limit(120s)
  call = each_file_call(:watcher)
  with_empty_log(() => {
    watcher = start_watching("--ignore '.*'")
    wait(1s)
    write_file("in/a.csv", curve_file(1))
    wait(100ms)
    (_, killed) = call.interrupt(() => wait(2s), () => watcher.signal(:kill))

    watcher.signal(:kill)
    _ = start_watching("--ignore '.*'")
    wait(2s)
    expect verdicts() == ["A 1 pass"] and files_in("in").is_empty()
  })
}

test "a file that the watcher set aside is reported, and judged or warned of, whatever the patterns" {
  with_empty_log(() => {
    aside = ".curvewatch-0123456789abcdef"
    write_file("in/st1/{aside}", curve_file(1))
    for name in [".curvewatch-notes", "{aside}0", ".curvewatch-0123456789ABCDEF", "x{aside}"] {
      write_file("in/{name}", unfinished(2))
    }

    write_file("in/{aside}", unfinished(2))
    expect_later_report("--ignore '*'", 1, """
      waiting: in/{aside}
      waiting: in/st1/{aside}
      verdicts: 0, findings: 2
      """)

    watcher = start_watching("--ignore '*'")
    wait(1m)
    expect verdicts() == ["A 1 pass"] and files_in("in").size == 5
    expect complaints_of(watcher) == ["warn: incomplete file file=in/{aside}"]
  })
}

type Holding =
  | curve
  | long_curve
  | unknown_tool
  | no_trailer
  | miscounted
  | no_samples
  | junk
  | empty

data Left { holding: Holding, is_ignored: Bool, is_readable: Bool }
type Leftovers = List<Left> where it.size <= 6

fn Holding.contents(self, cycle: Int) -> Text {
  header = "tool,A\ncycle,{cycle}\ntorque,angle\n"
  match self {
    :curve => curve_file(cycle)
    :long_curve => "{header}{"2500,9000\n".repeat(500)}samples,500\n"
    :unknown_tool => curve_file(cycle, "Z")
    :no_trailer => unfinished(cycle)
    :miscounted => "{header}{"2500,9000\n".repeat(500)}samples,501\n"
    :no_samples => "{header}samples,0\n"
    :junk => "a shopping list\n"
    :empty => ""
  }
}

test "a report only leaves out an ignored file that it knows isn't a curve" (files: Leftovers) {
  with_empty_log(() => {
    var expected = List<Text>()
    for cycle, file in files {
      name = "{cycle}.{if file.is_ignored { "tmp" } else { "csv" }}"
      write_file("in/{name}", file.holding.contents(cycle))
      set_age("in/{name}", 1h)
      if not file.is_readable { on_disk(() => file_details.chmod("in/{name}", 0)) }
      is_curve = file.holding is :curve | :long_curve | :unknown_tool
      can_tell = file.is_readable or file.holding is :empty
      if is_curve or not file.is_ignored or not can_tell { expected.push("waiting: in/{name}") }
    }

    expected.push("verdicts: 0, findings: {expected.size}\n")
    expect run_report("{log_and_archive} --ignore '*.tmp' in").stdout == expected.join("\n")
  })
}
