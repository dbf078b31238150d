// The real main's reports, on what the real watcher has left.
import server/scenarios {
  CommandResult, main_host, read_file, run_command, start_command, wait, write_file,
}
import ./examples { curve_file, tools_json }
import ./line { on_line, start_watcher }

with scenarios

const command = "report --results log --archive archive"

// Has a watcher take the curves, one after another, and then stops it.
fn judge(files: [Text]) {
  watcher = start_watcher()
  for file in files {
    write_file("in1/a", file)
    wait(1s)
  }

  watcher.signal(:kill)
}

fn edit_log(f: fn(List<Text>) -> List<Text>) {
  lines = (read_file("log") else "").lines().map(line => "{line}\n")
  write_file("log", f(lines).join(""))
}

// Runs the program, which mustn't change any file.
fn run_reading(arguments: Str) -> CommandResult {
  files = main_host().edit_disk(disk => copy disk.files)
  result = run_command(arguments.trim())
  expect main_host().edit_disk(disk => copy disk.files) == files
  result
}

fn expect_report(options: Str, exit_code: Int, text: Str) {
  expect run_reading("{command} {options}") == CommandResult { exit_code, stdout: "{text}\n" }
}

fn expect_refusal(arguments: Str, reason: Str) {
  result = run_reading(arguments)
  expect result.exit_code == 2 and result.stdout.is_empty() and result.stderr.contains(reason)
}

test "passes on the limits are no findings, and a torn last line is ignored and left" {
  on_line(() => {
    judge([curve_file(1, "A", 2400, 8000), curve_file(2, "A", 2600, 10000), curve_file(3)])
    edit_log(lines => lines + [`{"time":"20`])
    expect_report("", 0, "tool A: 3 pass, 0 fail\nverdicts: 3, findings: 0")
    expect_report("--from 2099-01-01T00:00:00Z", 0, "verdicts: 0, findings: 0")
  })
}

test "fails are explained by their own windows, and skipped numbers are given as runs" {
  on_line(() => {
    first_of_b = curve_file(0, "B", -500)
    judge([first_of_b, first_of_b.replace("cycle,0", "cycle,18446744073709551615")])
    judge([curve_file(8), curve_file(10, "A", 2399, 10001), curve_file(14)])
    write_file("tools.json", tools_json.replace("2400", "2550"))
    judge([curve_file(15)])
    expect_report("", 1, """
      tool A: 2 pass, 2 fail
        9 no verdict
        10 fail: torque 2399 below 2400, angle 10001 above 10000
        11-13 no verdict
        15 fail: torque 2500 below 2550
      tool B: 2 pass, 0 fail
        1-18446744073709551614 no verdict
      verdicts: 6, findings: 5
      """)
  })
}

test "a period includes its start and not its end, and a run goes with the verdict above it" {
  on_line(() => {
    judge([curve_file(1), curve_file(5), curve_file(7, torque: 2601), curve_file(2)])
    hours = [13, 13, 14, 15]
    edit_log(lines => List.filled_by(4, at => {
      "\{\"time\":\"2027-01-07T{hours[at]}:00:00Z\",{lines[at].cut(',').1 else ""}"
    }))

    expect_report("--to 2027-01-07T14:00:00Z", 1, """
      tool A: 2 pass, 0 fail
        3-4 no verdict
      verdicts: 2, findings: 1
      """)

    expect_report("--from 2027-01-07T15:00:00+01:00", 1, """
      tool A: 1 pass, 1 fail
        6 no verdict
        7 fail: torque 2601 above 2600
      verdicts: 2, findings: 2
      """)
  })
}

test "bad options and a log that can't be trusted are refused, with no output" {
  on_line(() => {
    judge([curve_file(1), curve_file(2)])
    six = "2027-01-07T06:00:00"
    expect_refusal("{command} --from {six}", "--from has to be a time")
    expect_refusal("{command} --from {six}Z --to {six}Z", "--from isn't before --to")
    expect_refusal("{command} --from {six}Z --to {six}+01:00", "--from isn't before --to")
    expect_refusal("report --results log", "--archive")
    expect_refusal("report --results nothing --archive archive", "no such file")
    expect_refusal("report --results in1 --archive archive", "folder")

    // The fault needn't be in the period.
    edit_log(lines => [lines[0], "junk\n", lines[1]])
    expect_refusal("{command} --from 2099-01-01T00:00:00Z", "isn't a verdict")
    edit_log(lines => [lines[0], lines[2], lines[0]])
    expect_refusal("{command} --from 2099-01-01T00:00:00Z", "two verdicts for cycle 1 of A")
  })
}

test "an export folder can still be called report" {
  on_line(() => {
    write_file("report/a", curve_file(1))
    _ = start_command("--tools tools.json --results log --archive archive report")
    wait(1s)
    expect_report("", 0, "tool A: 1 pass, 0 fail\nverdicts: 1, findings: 0")
  })
}
