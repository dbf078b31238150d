import clock { FakeRandom }
import json
import system { FakeDisk, FakeLog }
import ./curves { Flaw }
import ./examples { curve_file, read_tree, tools }
import ./ledger { Ledger, Shelf }

type Unheard {}

Unheard is Progress {
  fn wait_for_folder(self) {}
  fn wait_for_ledger(self) {}
  fn set_aside(self, _name: Str) {}
  fn cant_tell_if_open(self) {}
}

with Fs, Disk, FileInfo, FileControl = FakeDisk.new(),
  Log = FakeLog.new(),
  Random = FakeRandom.new(),
  Progress = Unheard {}

fn export(name: Str, contents: Str) -> io.Stat {
  Fs.write_file("in/{name}", contents)
  io.Folder.open_to_read("in").stat(name) else panic("it was just written")
}

fn take_seen(name: Str, seen: io.Stat) {
  intake = Intake { tools: tools(), archive: "archive" }
  with Ledger = Shelf.new(Results.open("log", _ => {})) {
    intake.take_file(io.Folder.open_to_edit("in"), name, seen)
  }
}

fn deliver(name: Str, contents: Str) { take_seen(name, export(name, contents)) }
fn verdict_count() -> Size { io.read_text("log").lines().size }

test "a curve is logged and archived by what's inside it, whatever its name" {
  deliver(each("B-99.curve", ".tmp", "line 2/deep/x"), curve_file(7))
  entry = json.decode<results.Entry>(io.read("log"))
  expect entry.tool == "A" and entry.cycle == 7
  expect entry.archived_as == "A/7-7d061858187a4707.curve"  // This digest is from Python's hashlib.
  expect Fs.files["archive/{entry.archived_as}"] == curve_file(7).bytes
  expect read_tree("in").is_empty()
  expect Log.lines.any(line => line.contains(`verdict tool="A" cycle=7 verdict=pass`))
}

test "a failed joint is reported as one" {
  deliver("a", curve_file(7, torque: 0))
  expect Log.lines.any(line => line.contains(`verdict tool="A" cycle=7 verdict=fail`))
}

test "a curve is taken from a subfolder that's on another disk" {
  io.make_folders("in/station")
  Fs.mount("in/station")
  deliver("station/a", curve_file(7))
  expect read_tree("archive") == [curve_file(7)] and read_tree("in").is_empty()
}

test "a curve with a byte-order mark, padding or CR LF is judged, and archived as it is" {
  start = each("", "\u{feff}") + each("", " ", "\t   ", " ".repeat(20))
  file = start + curve_file(7).replace("\n", each("\n", " \r\n")) + each("", "\r\n\n")
  deliver("a", file)
  expect verdict_count() == 1 and read_tree("archive") == [file]
}

test "a rewritten cycle is archived beside the one that was judged, and a copy of it only once" {
  deliver("a", curve_file(7))
  deliver("b", curve_file(7))
  deliver("a", curve_file(7, torque: 1))
  expect verdict_count() == 1 and read_tree("in").is_empty()
  expect read_tree("archive") == [curve_file(7, torque: 1), curve_file(7)]
  expect Log.lines.count(line => line.contains("repeated cycle")) == 2
}

test "a rewrite doesn't replace the judged curve, even if their digests begin alike" {
  files = [curve_file(7, angle: 1_180_109), curve_file(7, angle: 2_396_235)]
  expect sha256.sha256(files[0])[..5] == sha256.sha256(files[1])[..5]
  for file in files { deliver("a", file) }
  entry = json.decode<results.Entry>(io.read("log"))
  expect Fs.files["archive/{entry.archived_as}"] == files[0].bytes
  expect read_tree("archive") == files.sorted()
}

test "a file that can't be judged stays where it is" {
  expect deliver("a", curve_file(7).replace("samples,2", "samples,3")) fails Flaw.miscounted(3, 2)
  expect deliver("b", curve_file(7, "C")) fails verdicts.UnknownTool { tool: "C" }
  expect deliver("c", "a shopping list\n") fails Flaw.not_a_curve
  expect io.list_names("in") == ["a", "b", "c"] and verdict_count() == 0
  expect not io.exists("archive")
}

test "a long curve is judged, wherever the look at its last bytes begins" {
  body = "tool,A\ncycle,7\ntorque,angle\n" + "2500,9000\n".repeat(500)
  padding = " ".repeat(each(0, 4084, 4085, 4086, 4090, 4096))
  trailer = each("{padding}samples,500\n", "samples,500{padding}\r\n", "samples,500\n{padding}\n")
  deliver("a", body + trailer)
  expect verdict_count() == 1
}

test "a long file with no trailer isn't read whole" {
  filler = each("\0", "2500,9000\n", "tool,A,cycle,7,pass\n").repeat(5000)
  cycle = each("7", "x")  // If it reached the parser, the second would be a malformed line.
  expect deliver("a", "tool,A\ncycle,{cycle}\ntorque,angle\n{filler}") fails Flaw.unfinished
}

test "a file that's open for writing, or has just changed, isn't judged" {
  seen = export("a", curve_file(7))
  writer = io.open_to_write("in/a")
  expect take_seen("a", seen) fails Busy.open
  writer.close()
  _ = export("a", curve_file(77))
  expect take_seen("a", seen) fails Busy.changed
  expect verdict_count() == 0
}

test "a file whose bytes aren't the archived ones is put back" {
  seen = export("a", curve_file(8))
  io.save("copy", curve_file(7))
  folder = io.Folder.open_to_edit("in")
  expect remove_if_unchanged(folder, "a", seen, curve_file(7), "copy") fails Busy.changed
  expect io.list_names("in") == ["a"] and io.read_text("in/a") == curve_file(8)
}

test "a file that turns out to be its own archived copy is put back" {
  seen = export("a", curve_file(7))
  folder = io.Folder.open_to_edit("in")
  expect remove_if_unchanged(folder, "a", seen, curve_file(7), "in/a") fails io.Error { .. }
  expect io.list_names("in") == ["a"] and io.read_text("in/a") == curve_file(7)
}

// Only the results log is appended to, and only the archive is published to.
test "the verdict is logged and synced, then the curve is archived, and then its file is moved" {
  deliver("a", curve_file(7))
  expect Disk.publish.calls.size == 1 and FileControl.rename_new_in.calls.size == 1
  expect before Disk.publish(_, _, _) {
    FileControl.append returned :done
      and after FileControl.append(_, _) returned _ { Disk.sync_yielding returned :done }
  }

  expect before FileControl.rename_new_in(_, _, _, _) { Disk.publish returned :done }
}

test "nothing is archived if the log can't take the verdict" {
  FileControl.append.answer_next(:failed(:full))
  expect deliver("a", curve_file(7)) fails io.Error { reason: :full, .. }
  expect Disk.publish never called
  expect io.list_names("in") == ["a"]
}

test "a file stays if the archive can't take it, and is archived later with no second verdict" {
  Disk.publish.answer_next(:failed(:full))
  expect deliver("a", curve_file(7)) fails io.Error { reason: :full, .. }
  expect io.list_names("in") == ["a"]
  deliver("a", curve_file(7))
  expect verdict_count() == 1 and read_tree("archive") == [curve_file(7)]
}
