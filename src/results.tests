import system { FakeDisk, FakeLog }
import ./curves
import ./curvewatch-report/snapshot { Snapshot }
import ./examples { curve_file, tools }

with Fs, Disk, FileInfo, FileControl = FakeDisk.new(), Log = FakeLog.new()

fn open_log() -> Results {
  Results.open("log", _ => {})
}

fn Results.judge(edit self, file: Str) -> verdicts.Verdict? {
  @record(curves.parse(file), tools(), "in/x", "A/x")?.verdict
}

fn logged_cycles() -> List<u64> {
  io.read_text("log").lines().map(line => json.decode<Entry>(line).cycle)
}

fn log_with(cycles: [Int]) -> Results {
  var results = open_log()
  for cycle in cycles { expect results.judge(curve_file(cycle)) == :pass }
  results
}

test "a verdict is one line, with all that it was based on" {
  expect log_with([]).judge(curve_file(7, torque: 2601)) == :failed
  expect io.read_text("log").cut(',').1
    == `"tool":"A","cycle":7,"verdict":"fail","torque":2601,"angle":9000,`
      + `"windows":{"torque":{"min":2400,"max":2600},"angle":{"min":8000,"max":10000}},`
      + `"file":"in/x","archived_as":"A/x"}`
      + "\n"
}

test "a cycle gets one verdict, even after a restart, and another tool's gets its own" {
  var results = log_with([7])
  expect results.judge(curve_file(7, torque: 0)) is none
  expect open_log().judge(curve_file(7)) is none
  expect results.judge(curve_file(7, "B")) == :failed
  expect logged_cycles() == [7, 7]
}

test "any verdict reads back after a restart" (id: CurveId, torque: Int, file: Text) {
  curve = curves.parse("tool,{id.tool}\ncycle,{id.cycle}\ntorque,angle\n{torque},9000\nsamples,1\n")

  configured = Map.of_pairs([(id.tool, tools()["A"])])
  var first = open_log()
  expect first.record(curve, configured, "{file}\n\0", "x") is not none
  var second = open_log()
  expect second.record(curve, configured, "y", "y") is none
}

test "a cycle is still a repeat once its tool has left the configuration" {
  var results = log_with([7])
  expect results.record(curves.parse(curve_file(7)), Map(), "x", "x") is none
  expect results.judge(curve_file(7, "C")) fails verdicts.UnknownTool { .. }
}

test "two copies that share a log see each other's verdicts" {
  var first = log_with([]), second = log_with([1])
  expect first.judge(curve_file(1)) is none and first.judge(curve_file(2)) == :pass
  expect second.judge(curve_file(2)) is none
}

type Watcher = first | second

type Step =
  | judge(Watcher, is_tool_a: Bool, cycle: Cycle)
  | restart(Watcher)
  | tear_log
  | replace_log

type Cycle = Int where 0 <= it <= 3

// These stay apart only if no digits or bits are dropped.
const cycle_numbers = [7, 1_000_007, (1 << 32) + 7, (1 << 62) + 7]

test "two copies that restart and share a log agree with a plain list" (steps: List<Step>) {
  var copies = [open_log(), open_log()], model = List<Text>()
  for step in steps {
    match step {
      :judge(which, is_tool_a, index) => {
        (tool, cycle) = (if is_tool_a { "A" } else { "B" }, cycle_numbers[index])
        is_new = not model.has("{tool} {cycle}")
        if is_new { model.push("{tool} {cycle}") }
        expect (copies[Int(which)].judge(curve_file(cycle, tool)) is not none) == is_new
      }
      :restart(which) => copies[Int(which)] = open_log()
      :tear_log => io.open_to_write("log").add(`{"time":"20`)
      :replace_log => io.save("log", io.read("log"))
    }
  }

  _ = open_log()
  logged = io.read_text("log").lines().map(line => json.decode<Entry>(line))
  expect logged.map(entry => "{entry.tool} {entry.cycle}") == model
}

test "a line that's cut short anywhere is judged again, unless only its ending is missing" {
  _ = log_with([1, 2])
  whole = io.read("log")
  for size in whole.size / 2..whole.size {
    io.save("log", whole[..size])
    var results = open_log()
    expect (results.judge(curve_file(2)) is none) == (size == whole.size - 1)
    expect results.judge(curve_file(3)) == :pass and logged_cycles() == [1, 2, 3]
  }
}

test "zeros that a power cut left are removed" {
  _ = log_with([1])
  io.save("log", io.read("log") + each("\0\0\0", "\0\0\"A/x\"}\n").bytes)
  _ = log_with([2])
  expect logged_cycles() == [1, 2]
}

test "any other damage is refused, and the log is left as it was" {
  _ = log_with([1])
  line = io.read_text("log")
  damaged = each("\0\n{line}", "\{\n{line}", "{line}\{}\n", "somebody's notes")
  io.save("log", damaged)
  expect open_log() fails Untrusted.damaged(_)
  expect io.read_text("log") == damaged
}

test "a log that's rotated away is refused until it's put back" {
  var results = log_with([1])
  io.rename("log", "log.1")
  expect results.judge(curve_file(1)) fails Untrusted.lost_verdicts
  io.rename("log.1", "log")
  expect results.judge(curve_file(1)) is none
}

test "a running watcher that refuses a damaged last verdict leaves it in the log" {
  var results = log_with([1, 2])
  damaged = io.read_text("log").replace(`"cycle":2`, "\"cycle\":\0")
  io.save("log", damaged)
  expect results.judge(curve_file(3)) fails Untrusted.lost_verdicts
  expect io.read_text("log") == damaged
}

test "a verdict whose sync failed is never trusted, even if it can't be removed at first" {
  var results = log_with([1])
  Fs.failing_syncs = 1
  for _ in 0..each(1, 3) { Disk.truncate_and_reopen.answer_next(:failed(:other)) }
  expect results.judge(curve_file(2)) fails io.Error { .. }
  if each(false, true) { results = open_log() }
  expect results.judge(curve_file(2)) == :pass
  Disk.restart(each(0..5))
  expect logged_cycles() == [1, 2]
}

test "a verdict that a killed run never synced is synced before it counts" {
  _ = log_with([1])
  line = io.read_text("log").replace(`"cycle":1`, `"cycle":2`)
  io.open_to_write("log").add(line)
  expect open_log().judge(curve_file(2)) is none
  Disk.restart(each(0..5))
  expect logged_cycles() == [1, 2]
}

test "a verdict that the disk didn't take is recorded at the next try" {
  var results = log_with([1])
  if each(true, false) { Fs.free_bytes = 10 } else { Fs.failing_syncs = 1 }
  expect results.judge(curve_file(2)) fails io.Error { .. }
  Fs.free_bytes = 1_000_000
  expect results.judge(curve_file(2)) == :pass
  Disk.restart(each(0..5))
  expect logged_cycles() == [1, 2]
}

test "whichever call fails, a start changes nothing or goes ahead, and the log is mended" {
  _ = log_with([1])
  line = io.read_text("log")
  left = each(line.trim_end(), line + `{"time":"20`)
  io.save("log", left)
  Fs.failing_calls = [each(0..40)]
  var results = open_log() catch _ {
    expect Fs.files["log"] == left.bytes
    return
  }

  Fs.failing_calls = []
  expect results.judge(curve_file(2)) == :pass and logged_cycles() == [1, 2]
}

test "a file that's named as the log by mistake isn't emptied" {
  other = each(`{"A": {"torque": {"min": 2400, "max": 2600}}}`, "PK\u{3}\u{4}\0\0report")
  io.save("log", other)
  expect open_log() fails Untrusted.damaged(0)
  expect io.read_text("log") == other
}

type Piece = verdict | long_verdict | torn | zeros | junk | line_ending

test "a report reads a log as a start would, and leaves it as it was" (pieces: List<Piece>) {
  _ = log_with([1])
  line = io.read_text("log").trim()
  contents = pieces
    .map(piece => match piece {
      :verdict => "{line}\n"
      :long_verdict => line.replace("in/x", "x".repeat(9000))
      :torn => `{"time":"20`
      :zeros => "\0\0"
      :junk => "junk"
      :line_ending => "\n"
    })
    .join("")

  io.save("log", contents)
  entries = Snapshot.of("log").confirm() catch Untrusted.damaged(at) {
    expect open_log() fails Untrusted.damaged(found) and found == at
    return
  }

  expect io.read_text("log") == contents
  _ = open_log()
  expect entries == io.read_text("log").lines().map(kept => json.decode<Entry>(kept))
}

test "a report counts a line that's cut short only if just its ending is missing" {
  _ = log_with([1, 2])
  whole = io.read("log")
  for size in 0..=whole.size {
    io.save("log", whole[..size])
    expect Snapshot.of("log").confirm().size == (size + 1) / (whole.size / 2)
  }
}
