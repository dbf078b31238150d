// The real main's reports, on what the real watcher has left.
import codec
import file_details
import io
import sha256
import time
import server/scenarios {
  main_host, move_clock, read_file, remove_file, run_command, set_disk_fault, start_command, wait,
  write_file,
}
import ../examples { curve_file, tools_json }
import ../file_calls { each_file_call }
import ../line {
  expect_refusal, expect_report, log_and_archive, on_disk, on_line, run_reading, run_report,
  set_age, start_report, start_watcher, verdicts,
}

with scenarios

// Has a watcher take the curves, one after another, and then stops it.
fn judge(files: [Text]) {
  watcher = start_watcher()
  wait(100ms)
  for file in files {
    write_file("in1/a", file)
    wait(1s)
  }

  watcher.signal(:kill)
}

fn set_clock(time_of_day: Str) {
  moment = time.parse("2027-01-07T{time_of_day}:00Z") else panic("that isn't a time")
  move_clock(moment - on_disk(() => Clock.now()))
}

fn digest(file: Str) -> Text { codec.hex(sha256.sha256(file)[..8]) }

// Where the watcher archives one of tool A's curves.
fn path_of(cycle: Int, file: Str) -> Text { "A/{cycle}-{digest(file)}.curve" }

fn edit_log(f: fn(List<Text>) -> List<Text>) {
  lines = (read_file("log") else "").lines().map(line => "{line}\n")
  write_file("log", f(lines).join(""))
}

test "passes on the limits are no findings, and a torn last line is ignored and left" {
  on_line(() => {
    judge([curve_file(1, "A", 2400, 8000), curve_file(2, "A", 2600, 10000), curve_file(3)])
    edit_log(lines => lines + [`{"time":"20`])
    expect_report("", 0, "tool A: 3 pass, 0 fail\nverdicts: 3, findings: 0")
    expect_report("--from 2099-01-01T00:00:00Z", 0, "verdicts: 0, findings: 0")
  })
}

test "fails are explained by their own windows, and skipped numbers are given as runs" {
  on_line(() => {
    first_of_b = curve_file(0, "B", -500)
    judge([first_of_b, first_of_b.replace("cycle,0", "cycle,18446744073709551615")])
    judge([curve_file(8), curve_file(10, "A", 2399, 10001), curve_file(14)])
    write_file("tools.json", tools_json.replace("2400", "2550"))
    judge([curve_file(15)])
    expect_report("", 1, """
      tool A: 2 pass, 2 fail
        9 no verdict
        10 fail: torque 2399 below 2400, angle 10001 above 10000
        11-13 no verdict
        15 fail: torque 2500 below 2550
      tool B: 2 pass, 0 fail
        1-18446744073709551614 no verdict
      verdicts: 6, findings: 5
      """)
  })
}

test "a period includes its start and not its end, and a run goes with the verdict above it" {
  on_line(() => {
    judge([curve_file(1), curve_file(5), curve_file(7, torque: 2601), curve_file(2)])
    hours = [13, 13, 14, 15]
    edit_log(lines => List.filled_by(4, at => {
      "\{\"time\":\"2027-01-07T{hours[at]}:00:00Z\",{lines[at].cut(',').1 else ""}"
    }))

    expect_report("--to 2027-01-07T14:00:00Z", 1, """
      tool A: 2 pass, 0 fail
        3-4 no verdict
      verdicts: 2, findings: 1
      """)

    expect_report("--from 2027-01-07T15:00:00+01:00", 1, """
      tool A: 1 pass, 1 fail
        6 no verdict
        7 fail: torque 2601 above 2600
      verdicts: 2, findings: 2
      """)
  })
}

test "bad options and a log or archive that can't be trusted are refused, with no output" {
  on_line(() => {
    judge([curve_file(1), curve_file(2)])
    six = "2027-01-07T06:00:00"
    expect_refusal(run_reading("{log_and_archive} --from {six}"), "--from has to be a time")
    expect_refusal(
      run_reading("{log_and_archive} --from {six}Z --to {six}Z"),
      "--from isn't before --to",
    )
    expect_refusal(
      run_reading("{log_and_archive} --from {six}Z --to {six}+01:00"),
      "--from isn't before --to",
    )
    expect_refusal(run_reading("--results log"), "--archive")
    expect_refusal(run_reading("--results nothing --archive archive"), "no such file")
    expect_refusal(run_reading("--results in1 --archive archive"), "folder")
    expect_refusal(run_reading("--results log --archive nothing"), "no such file")
    expect_refusal(run_reading("--results log --archive log"), "folder")

    // The fault needn't be in the period.
    edit_log(lines => [lines[0], "junk\n", lines[1]])
    expect_refusal(run_reading("{log_and_archive} --from 2099-01-01T00:00:00Z"), "isn't a verdict")
    edit_log(lines => [lines[0], lines[2], lines[0]])
    expect_refusal(
      run_reading("{log_and_archive} --from 2099-01-01T00:00:00Z"),
      "two verdicts for cycle 1 of A",
    )
  })
}

test "the watcher makes no report" {
  on_line(() => {
    judge([])
    result = run_command("report {log_and_archive}")
    expect result.exit_code == 2 and result.stdout.is_empty()
  })
}

test "an export folder can still be called report" {
  on_line(() => {
    write_file("report/a", curve_file(1))
    _ = start_command("--tools tools.json --results log --archive archive report")
    wait(1s)
    expect_report("", 0, "tool A: 1 pass, 0 fail\nverdicts: 1, findings: 0")
  })
}

test "cycles that come again show in the period that made them, if their final sample differs" {
  on_line(() => {
    set_clock("07:00")
    judge([curve_file(1), curve_file(2, torque: 2399), curve_file(3)])
    set_clock("15:00")
    again = [curve_file(1, torque: 900), curve_file(2), curve_file(3).replace("\n", "\r\n")]
    judge(again)
    expect_report("--from 2027-01-07T14:00:00Z", 1, """
      tool A: 0 pass, 0 fail
        1 came again: {path_of(1, again[0])}, torque 900, angle 9000, outside the windows
        2 came again: {path_of(2, again[1])}, torque 2500, angle 9000, inside the windows
      verdicts: 0, findings: 2
      """)

    expect_report("--to 2027-01-07T14:00:00Z", 1, """
      tool A: 2 pass, 1 fail
        2 fail: torque 2399 below 2400
      verdicts: 3, findings: 1
      """)
  })
}

test "lost and altered curves and lines are found, and a stray file isn't" {
  on_line(() => {
    files = List.filled_by(5, at => curve_file(at + 1, torque: if at == 2 { 2399 } else { 2500 }))
    paths = List.filled_by(5, at => path_of(at + 1, files[at]))
    judge(files)
    remove_file("archive/{paths[0]}")
    write_file("archive/{paths[1]}", files[1].replace("10,20", "11,20"))
    edit_log(lines => [lines[0], lines[1], lines[2].replace("fail", "pass"), lines[4]])
    write_file("archive/A/notes.txt", "notes")
    expect_report("", 1, """
      tool A: 4 pass, 0 fail
        1 not archived: {paths[0]}
        2 doesn't match: {paths[1]}
        3 doesn't match: {paths[2]}
        4 no verdict
        4 archived with no verdict: {paths[3]}
      verdicts: 4, findings: 5
      """)
  })
}

test "a line that's edited in any one field doesn't match its curve" {
  (field, edited, heading, cycle) = each(
    (`"tool":"A"`, `"tool":"C"`, "C: 1 pass, 0 fail", 1),
    (`"cycle":1`, `"cycle":2`, "A: 1 pass, 0 fail", 2),
    (`"torque":2500`, `"torque":2501`, "A: 1 pass, 0 fail", 1),
    (`"angle":9000`, `"angle":9001`, "A: 1 pass, 0 fail", 1),
    (`"pass"`, `"fail"`, "A: 0 pass, 1 fail", 1),
    (`"max":2600`, `"max":2499`, "A: 1 pass, 0 fail", 1),
  )

  on_line(() => {
    judge([curve_file(1)])
    edit_log(lines => [lines[0].replace(field, edited)])
    expect_report("", 1, """
      tool {heading}
        {cycle} doesn't match: {path_of(1, curve_file(1))}
      verdicts: 1, findings: 1
      """)
  })
}

test "a line can't lead the report out of the archive, or forge a line of it" {
  on_line(() => {
    judge([curve_file(1)])
    path = path_of(1, curve_file(1))
    edit_log(lines => [lines[0].replace(path, "../in1/a\\nverdicts: 1")])
    write_file("in1/a\nverdicts: 1", curve_file(1))
    remove_file("archive/{path}")
    expect_report("", 1, """
      tool A: 1 pass, 0 fail
        1 not archived: ../in1/a\u{fffd}verdicts: 1
      verdicts: 1, findings: 1
      """)
  })
}

test "only regular files with the watcher's kind of name count as archived curves" {
  on_line(() => {
    judge([curve_file(1)])
    (file, sum) = (curve_file(2), "0123456789abcdef")
    for name in [
      "2-{sum}.curve",
      "A/02-{sum}.curve",
      "A/2-{sum}0.curve",
      "A/2-{sum.upper_ascii()}.curve",
      "A/2-{sum}.curve.bak",
      "A/old/2-{sum}.curve",
      "A/2-{sum}.curve/x",
      "A /2-{sum}.curve",
      "A/18446744073709551616-{sum}.curve",
      "lost+found/x",
    ] {
      write_file("archive/{name}", file)
    }

    on_disk(() => file_details.make_symlink("../in1", "archive/exports"))
    main_host().edit_disk(disk => disk.denied = ["archive/lost+found"])
    expect_report("", 0, "tool A: 1 pass, 0 fail\nverdicts: 1, findings: 0")
  })
}

test "an archive that can only be read in part is refused" {
  on_line(() => {
    judge([curve_file(1)])
    on_disk(() => io.make_folders("archive/B"))
    denied = each("archive", "archive/B", "archive/{path_of(1, curve_file(1))}")
    main_host().edit_disk(disk => disk.denied = [denied])
    expect_refusal(run_reading(log_and_archive), "denied")
  })
}

test "a curve is waited for until 5 seconds after its verdict" {
  (delay, exit_code) = each((4990ms, 0), (6s, 1))
  on_line(() => {
    judge([curve_file(1)])
    path = "archive/{path_of(1, curve_file(1))}"
    remove_file(path)
    report = start_report(log_and_archive)
    wait(delay)
    write_file(path, curve_file(1))
    expect report.wait_for_exit(1s) == exit_code
  })
}

test "a verdict that the watcher takes back isn't reported" {
  is_judged_again = each(false, true)
  on_line(() => {
    judge([curve_file(1), curve_file(2)])
    remove_file("archive/{path_of(2, curve_file(2))}")
    report = start_report(log_and_archive)
    wait(1s)
    edit_log(lines => [lines[0]])
    if is_judged_again { judge([curve_file(2, torque: 2501)]) }
    expect report.wait_for_exit(5s) == 0
    expect report.stdout() == "tool A: 1 pass, 0 fail\nverdicts: 1, findings: 0\n"
  })
}

test "a report doesn't wait for a watcher that has the log locked" {
  on_line(() => {
    judge([curve_file(1)])
    _lock = on_disk(() => io.lock("log"))
    expect_report("", 0, "tool A: 1 pass, 0 fail\nverdicts: 1, findings: 0")
  })
}

test "wherever a report is suspended, a watcher can mend the log and judge, and nothing is found" {
  set_time_limit(120s)
  call = each_file_call(:report)
  on_line(() => {
    judge([curve_file(1), curve_file(2)])
    edit_log(lines => lines + [`{"time":"20`])
    (result, paused) = call.interrupt(
      () => run_report(log_and_archive),
      () => {
        judge([curve_file(3), curve_file(4)])
        expect verdicts().size == 4
      },
    )

    expect result.exit_code == 0
  })
}

test "reports that run beside a watcher on a slow disk find nothing" {
  on_line(() => {
    _ = start_watcher()
    wait(1s)
    set_disk_fault(:slow(100ms))
    var reports = List<scenarios.HostProcess>()
    for cycle in 1..=5 {
      write_file("in1/{cycle}", curve_file(cycle))
      for _ in 0..8 {
        reports.push(start_report(log_and_archive))
        wait(130ms)
      }
    }

    expect reports.all(report => report.wait_for_exit(10s) == 0)
    wait(10s)
    expect verdicts().size == 5
  })
}

fn leave_file(path: Path, age: Duration, contents: Str = "notes") {
  write_file(path.display(), contents)
  set_age(path, age)
}

test "files that wait and folders that can't be listed follow, in the order that they're named" {
  on_line(() => {
    judge([curve_file(1)])
    leave_file("one/z.csv", 1h, curve_file(2).replace("samples,2\n", ""))
    leave_file("one/sub/b.csv", 1h, curve_file(1, "C"))
    leave_file("one/new.csv", 5s, curve_file(3)[..20])
    leave_file("two/a.csv", 1h)
    set_disk_fault(:stalled("two"))
    report = start_report("{log_and_archive} two one three")
    expect report.wait_for_exit(11s) == 1
    expect report.stdout() == """
      tool A: 1 pass, 0 fail
      can't list: two
      waiting: one/sub/b.csv
      waiting: one/z.csv
      can't list: three
      verdicts: 1, findings: 4

      """
  })
}

test "a regular file waits if its time is over a minute from now, whatever the period" {
  on_line(() => {
    judge([])
    leave_file("in1/a/x", 61s)
    leave_file("in1/a.csv", -61s)
    leave_file("in1/.hidden", 1h)
    leave_file("in1/recent", 59s)
    leave_file("in1/soon", -59s)
    leave_file("in2/x", 1h)
    on_disk(() => file_details.make_symlink("../in2", "in1/link"))
    expect_report("--to 2000-01-01T00:00:00Z in1/", 1, """
      waiting: in1/.hidden
      waiting: in1/a.csv
      waiting: in1/a/x
      verdicts: 0, findings: 3
      """)
  })
}

test "a folder that can only be listed in part gives no files, and dead ones share their wait" {
  is_stalled = each(false, true)
  on_line(() => {
    judge([])
    leave_file("in1/a", 1h)
    leave_file("in1/station/a", 1h)
    leave_file("in2/a", 1h)
    if is_stalled {
      set_disk_fault(:stalled("in1/station"))
    } else {
      main_host().edit_disk(disk => disk.denied = ["in1/station"])
    }

    report = start_report("{log_and_archive} in1 in1/station in2 log")
    expect report.wait_for_exit(11s) == 1
    expect report.stdout() == """
      can't list: in1
      can't list: in1/station
      waiting: in2/a
      can't list: log
      verdicts: 0, findings: 4

      """
  })
}

test "a share that's silent for less than 10 seconds is listed" {
  on_line(() => {
    judge([])
    leave_file("in1/a", 1h)
    set_disk_fault(:stalled("in1"))
    report = start_report("{log_and_archive} in1")
    wait(9900ms)
    set_disk_fault(:ok)
    expect report.wait_for_exit(1s) == 1
    expect report.stdout() == "waiting: in1/a\nverdicts: 0, findings: 1\n"
  })
}

// The fake disk doesn't stall a folder that's already open, so slow/shares.py stops one at each
// call.
test "at whichever call a subfolder goes away, the rest of its folder is listed" {
  set_time_limit(120s)
  call = each_file_call(:report)
  on_line(() => {
    judge([])
    write_file("in1/station/new", "notes")
    leave_file("in1/z", 1h)
    (result, paused) = call.interrupt(
      () => run_report("{log_and_archive} in1"),
      () => on_disk(() => io.remove_tree("in1/station")),
    )

    expect result.stdout == "waiting: in1/z\nverdicts: 0, findings: 1\n"
  })
}

test "at whichever call a verdict's curve goes away, it's read or it's not archived" {
  set_time_limit(120s)
  call = each_file_call(:report)
  on_line(() => {
    judge([curve_file(1)])
    path = path_of(1, curve_file(1))
    (result, _) =
      call.interrupt(() => run_report(log_and_archive), () => { remove_file("archive/{path}") })

    finding = if result.exit_code == 0 { "" } else { "  1 not archived: {path}\n" }
    expect result.stdout
      == "tool A: 1 pass, 0 fail\n{finding}verdicts: 1, findings: {result.exit_code}\n"
  })
}
