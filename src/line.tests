// A simulated assembly line for tests of both programs: two export folders, a log and an archive.
import file_details
import io
import json
import system { FileTime }
import server/scenarios {
  CommandResult, HostProcess, main_host, read_file, run_command, start_command, wait, write_file,
}
import ./curvewatch-report/main as report
import ./examples { curve_file, read_tree, tools_json }
import ./main
import ./results { Entry }

pub const log_and_archive = "--results log --archive archive"
pub const arguments = "--tools tools.json {log_and_archive} in1 in2"

pub fn on_line(scene: fn()) {
  files: [(Str, [u8])] = [("tools.json", tools_json)]
  scenarios.run(
    main.main,
    autostart: false,
    files: files,
    other_programs: _ => report.main(),
    () => {
      on_disk(() => for folder in ["in1", "in2"] { io.make_folders("./{folder}") })
      scene()
    },
  )
}

pub fn start_watcher() -> HostProcess { start_command(arguments) }

pub fn start_report(options: Str) -> HostProcess {
  start_command(options, program: "curvewatch-report")
}

pub fn run_report(options: Str) -> CommandResult {
  run_command(options.trim(), program: "curvewatch-report")
}

// Runs a report, which mustn't change any file.
pub fn run_reading(options: Str) -> CommandResult {
  files = main_host().edit_disk(disk => copy disk.files)
  result = run_report(options)
  expect main_host().edit_disk(disk => copy disk.files) == files
  result
}

pub fn expect_report(options: Str, exit_code: Int, text: Str) {
  result = run_reading("{log_and_archive} {options}")
  expect result == CommandResult { exit_code, stdout: "{text}\n" }
}

pub fn expect_refusal(result: CommandResult, reason: Str) {
  expect result.exit_code == 2 and result.stdout.is_empty() and result.stderr.contains(reason)
}

// Acts on the machine's files, as a controller or an operator would.
pub fn on_disk<R>(f: fn() -> R fails io.Error) -> R {
  main_host().run_function(() => f() catch e { panic("the test's own file call failed: {e}") })
}

// A controller closes each cycle in turn under one name, 2 seconds apart. Only cycle 2 fails.
pub fn send(name: Str, last_cycle: Int) {
  for cycle in 1..=last_cycle {
    write_file(name, curve_file(cycle, torque: if cycle == 2 { 900 } else { 2500 }))
    wait(2s)
  }
}

// The verdicts that `send` should lead to.
pub fn sent(last_cycle: Int) -> List<Text> {
  List.filled_by(last_cycle, at => "A {at + 1} {if at == 1 { "failed" } else { "pass" }}")
}

pub fn entries() -> List<Entry> {
  (read_file("log") else "").lines().map(line => {
    json.try_decode<Entry>(line) else panic("the log has a damaged line")
  })
}

// Each verdict in the log, as in "A 7 pass".
pub fn verdicts() -> List<Text> {
  entries().map(entry => "{entry.tool} {entry.cycle} {entry.verdict}")
}

pub fn files_in(folder: Path) -> List<Text> { on_disk(() => read_tree(folder)) }

pub fn expect_exports_empty() {
  expect files_in("in1").is_empty() and files_in("in2").is_empty()
}

// A kill can leave a save's temporary file in the archive, so this only asks what it includes.
pub fn expect_archived(files: [Text]) {
  archived = files_in("archive")
  expect files.all(file => archived.has(file))
}

pub fn set_modified(path: Path, time: Moment) {
  on_disk(() => file_details.set_times(path, FileTime.of(time), FileTime.of(time)))
}

pub fn set_age(path: Path, age: Duration) { set_modified(path, on_disk(() => Clock.now()) - age) }
