// The real main's reports against a plain model of the rules, on generated logs and archives.
import codec
import io
import json
import sha256
import server/scenarios { write_file }
import ../examples { curve_file, tools }
import ../line { log_and_archive, on_disk, on_line, run_report, set_modified }
import ../results { Entry }

with scenarios

// These are in byte order, which isn't the order of their paths.
table Tool | serial: Str {
  first    | "A"
  second   | "A-1"
}

table Reading | torque: Int | angle: Int | broken: Str {
  middle      | 2500        | 9000       | ""
  on_limits   | 2600        | 8000       | ""
  short       | 2500        | 7999       | "angle 7999 below 8000"
  both        | 2601        | 10001      | "torque 2601 above 2600, angle 10001 above 10000"
}

type Cycle = Int where 7 <= it <= 11
type Hour = Int where 0 <= it <= 2
type State = intact | deleted | altered | of_another_cycle | unfinished

// A version of a cycle. If it's the first to be `is_logged`, it has that cycle's verdict.
data Version {
  tool: Tool,
  cycle: Cycle,
  reading: Reading,
  state: State,
  modified: Hour,
  is_logged: Bool,
  time: Hour,
  is_verdict_flipped: Bool,
}

type Versions = List<Version> where it.size <= 12

fn at_hour(hour: Int) -> Moment { Moment.epoch() + 1h * hour }

// The bytes that the curve's name was made from. The padding tells the versions apart.
fn Version.original(self, index: Int) -> Text {
  cycle = if @state is :of_another_cycle { @cycle + 1 } else { @cycle }
  file = curve_file(cycle, @tool.serial, @reading.torque, @reading.angle) + "\n".repeat(index)
  if @state is :unfinished { file.replace("samples,2", "") } else { file }
}

fn Version.path(self, index: Int) -> Text {
  "{@tool.serial}/{@cycle}-{codec.hex(sha256.sha256(@original(index))[..8])}.curve"
}

fn Version.says_pass(self) -> Bool { @reading.broken.is_empty() != @is_verdict_flipped }

fn verdict_of(versions: [Version], tool: Tool, cycle: Int) -> Int? {
  versions.find_where(one => one.is_logged and one.tool == tool and one.cycle == cycle)
}

fn write_out(versions: [Version]) {
  on_disk(() => io.make_folders("archive"))
  var log = ""
  for index, version in versions {
    (path, file) = (version.path(index), version.original(index))
    if verdict_of(versions, version.tool, version.cycle) == index {
      entry = Entry {
        time: at_hour(version.time),
        tool: version.tool.serial,
        cycle: u64(version.cycle),
        verdict: if version.says_pass() { :pass } else { :failed },
        torque: version.reading.torque,
        angle: version.reading.angle,
        windows: tools()["A"],
        file: "in1/a",
        archived_as: path,
      }

      log.add("{json.encode(entry)}\n")
    }

    if version.state is :deleted { continue }
    write_file("archive/{path}", if version.state is :altered { "{file} \n" } else { file })
    (folder, name) = path.cut('/')
    set_modified("archive/{folder}/{name else ""}", at_hour(version.modified))
  }

  write_file("log", log)
}

// The findings that begin with this cycle's number, each with its hour.
fn model_findings(versions: [Version], tool: Tool, cycle: Int) -> List<(Int, Text)> {
  var found = List<(Int, Text, Int, Text)>()
  judged = verdict_of(versions, tool, cycle)
  if judged is none and verdict_of(versions, tool, cycle - 1) is not none {
    for above in cycle + 1..=11 {
      index = verdict_of(versions, tool, above) else continue
      run = if above == cycle + 1 { "" } else { "-{above - 1}" }
      found.push((2, "", versions[index].time, "{run} no verdict"))
      break
    }
  }

  for index, version in versions {
    if version.tool != tool or version.cycle != cycle { continue }
    (path, reading, is_verdict) = (version.path(index), version.reading, judged == index)
    hour = if is_verdict { version.time } else { version.modified }
    if is_verdict and not version.says_pass() and not reading.broken.is_empty() {
      found.push((1, "", hour, " fail: {reading.broken}"))
    }

    if version.state is :deleted {
      if is_verdict { found.push((3, path, hour, " not archived: {path}")) }
    } else if version.state is not :intact or (is_verdict and version.is_verdict_flipped) {
      found.push((4, path, hour, " doesn't match: {path}"))
    } else if judged is none {
      found.push((6, path, hour, " archived with no verdict: {path}"))
    } else if judged is some(first) and versions[first].reading != reading {
      side = if reading.broken.is_empty() { "inside" } else { "outside" }
      sample = "torque {reading.torque}, angle {reading.angle}"
      found.push((5, path, hour, " came again: {path}, {sample}, {side} the windows"))
    }
  }

  found.sorted().map(((_, _, hour, words)) => (hour, "  {cycle}{words}"))
}

fn model_report(versions: [Version], from: Int, to: Int) -> List<Text> {
  var lines = List<Text>(), verdict_count = 0, finding_count = 0
  for tool in Tool.all {
    var passes = 0, failures = 0, found = List<Text>()
    for cycle in 7..=11 {
      if verdict_of(versions, tool, cycle) is some(at) and from <= versions[at].time < to {
        if versions[at].says_pass() { passes += 1 } else { failures += 1 }
      }

      for (hour, words) in model_findings(versions, tool, cycle) {
        if from <= hour < to { found.push(words) }
      }
    }

    if passes + failures + found.size == 0 { continue }
    lines += ["tool {tool.serial}: {passes} pass, {failures} fail"] + found
    verdict_count += passes + failures
    finding_count += found.size
  }

  lines + ["verdicts: {verdict_count}, findings: {finding_count}"]
}

fn real_report(period: Str) -> List<Text> {
  result = run_report("{log_and_archive} {period}")
  expect result.exit_code == if result.stdout.ends_with("findings: 0\n") { 0 } else { 1 }
  result.stdout.lines().map(line => copy line)
}

// Each finding, with its tool's name in front.
fn findings_in(lines: [Text]) -> List<Text> {
  var tool = "", found = List<Text>()
  for line in lines {
    if line.starts_with("  ") { found.push(tool + line) } else { tool = line.cut(':').0 }
  }

  found
}

test "reports agree with a plain model, and a period's halves add up" (
  versions: Versions,
  split: Hour,
) {
  set_time_limit(120s)
  on_line(() => {
    write_out(versions)
    whole = real_report("")
    early = real_report("--to {at_hour(split)}")
    late = real_report("--from {at_hour(split)}")
    middle = real_report("--from {at_hour(1)} --to {at_hour(2)}")
    expect findings_in(early + late).sorted() == findings_in(whole).sorted()
    expect whole == model_report(versions, 0, 3) and middle == model_report(versions, 1, 2)
    expect early == model_report(versions, 0, split) and late == model_report(versions, split, 3)
  })
}
