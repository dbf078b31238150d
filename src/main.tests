// These tests run the real main on a simulated machine.
import io
import json
import unix
import server/scenarios { HostProcess, set_disk_fault, start_command, wait, write_file }
import ./examples { curve_file, tools }
import ./line { arguments, files_in, on_disk, on_line, start_watcher, verdicts }

with scenarios

test "curves that were waiting and curves that arrive are judged and archived" {
  on_line(() => {
    write_file("in1/early", curve_file(1))
    watcher = start_watcher()
    wait(1s)
    write_file("in2/station 4/late", curve_file(2, angle: 0))
    wait(1s)
    expect verdicts() == ["A 1 pass", "A 2 failed"]
    expect files_in("archive") == [curve_file(1), curve_file(2, angle: 0)]
    expect files_in("in1").is_empty() and files_in("in2").is_empty()
    watcher.signal(:term)
    expect watcher.wait_for_exit(1s) == 143
  })
}

test "a file that's written slowly and renamed on the way is judged once it's whole" {
  on_line(() => {
    watcher = start_watcher()
    file = curve_file(1)
    for size in 0..file.size by 7 {
      write_file("in1/a.tmp", file[..size])
      wait(1s)
    }

    on_disk(() => io.rename("in1/a.tmp", "in1/a.csv"))
    wait(1s)
    expect verdicts().is_empty()
    expect watcher.stderr().count("incomplete file") == 2  // It's logged once under each name.
    write_file("in1/a.csv", file)
    wait(1s)
    expect verdicts() == ["A 1 pass"]
  })
}

test "a cycle that comes again gets no second verdict, in any folder or after a restart" {
  on_line(() => {
    first = start_watcher()
    write_file("in1/a", curve_file(1, torque: 0))
    wait(1s)
    write_file("in2/b", curve_file(1))
    wait(1s)
    first.signal(:kill)
    second = start_watcher()
    write_file("in1/a", curve_file(1))
    wait(1s)
    expect verdicts() == ["A 1 failed"]
    expect [first, second].all(watcher => watcher.stderr().count("repeated cycle") == 1)
    expect files_in("archive") == [curve_file(1, torque: 0), curve_file(1)]
  })
}

test "a name that's used for every cycle gets a verdict for each" {
  on_line(() => {
    _ = start_watcher()
    for cycle in 1..=3 {
      write_file("in1/latest", curve_file(cycle))
      wait(1s)
    }

    expect verdicts() == ["A 1 pass", "A 2 pass", "A 3 pass"]
  })
}

test "a file is left alone for --settle, or 500ms, after its latest change" {
  (option, settle) = each(("", 500ms), ("--settle 100ms", 100ms), ("--settle 45s", 45s))
  on_line(() => {
    _ = start_command("{option} {arguments}".trim())
    wait(1s)
    write_file("in1/a", curve_file(1, torque: 0))
    wait(settle / 2)
    write_file("in1/a", curve_file(1))
    wait(settle - 20ms)
    expect verdicts().is_empty()
    wait(70ms)
    expect verdicts() == ["A 1 pass"]
  })
}

test "a file that's there at the start is left alone for --settle too" {
  on_line(() => {
    write_file("in1/a", curve_file(1))
    _ = start_command("--settle 45s {arguments}")
    wait(44s)
    expect verdicts().is_empty()
    wait(2s)
    expect verdicts() == ["A 1 pass"]
  })
}

test "a file over --max-bytes is reported and left, and judged once the limit allows it" {
  on_line(() => {
    write_file("in1/long", curve_file(10))
    write_file("in1/short", curve_file(1))
    first = start_command("--max-bytes {curve_file(1).size} {arguments}")
    wait(1m)
    expect verdicts() == ["A 1 pass"] and files_in("in1") == [curve_file(10)]
    expect first.stderr().count("file too large") == 1
    first.signal(:kill)
    _ = start_command("--max-bytes {curve_file(10).size} {arguments}")
    wait(1s)
    expect verdicts() == ["A 1 pass", "A 10 pass"]
  })
}

test "each of many tools is judged by its own windows in the tools file" {
  on_line(() => {
    var tools = List<Text>(), expected = List<Text>()
    for tool in 10..30 {
      (torque, angle) = (tool * 100, tool * 300)
      tools.push("""
        "T{tool}": \{"torque": \{"min": {torque}, "max": {torque + 1}},
                     "angle": \{"min": {angle - 1}, "max": {angle}}}
        """)

      write_file("in1/{tool}-on", curve_file(1, "T{tool}", torque, angle))
      write_file("in1/{tool}-off", curve_file(2, "T{tool}", torque, angle + 1))
      expected += ["T{tool} 1 pass", "T{tool} 2 failed"]
    }

    write_file("tools.json", "\{{tools.join(",")}}")
    _ = start_watcher()
    wait(2s)
    expect verdicts().sorted() == expected
  })
}

test "a tool that's added to the tools file is unknown until a restart" {
  on_line(() => {
    first = start_watcher()
    wait(1s)
    var configured = tools()
    configured["Z"] = configured["A"]
    write_file("tools.json", json.encode(configured))
    write_file("in1/z.csv", curve_file(1, "Z"))
    wait(1m)
    expect verdicts().is_empty() and files_in("in1") == [curve_file(1, "Z")]
    expect first.stderr().count("unknown tool") == 1
    first.signal(:kill)
    _ = start_watcher()
    wait(1s)
    expect verdicts() == ["Z 1 pass"] and files_in("archive") == [curve_file(1, "Z")]
    expect files_in("in1").is_empty()
  })
}

test "cycles 007 and 7 are the same, in the log and in the archive" {
  on_line(() => {
    watcher = start_watcher()
    files = [curve_file(7, torque: 900).replace("cycle,7", "cycle,007"), curve_file(7)]
    for file in files {
      write_file("in1/a", file)
      wait(1s)
    }

    expect verdicts() == ["A 7 failed"] and watcher.stderr().count("repeated cycle") == 1
    expect files_in("archive/A") == files
    expect on_disk(() => io.list_names("archive/A")).all(name => name.starts_with("7-"))
  })
}

const backlog = 40

// On this disk, the backlog takes far longer than any of the waits that the tests allow.
fn start_on_backlog(folder: Str) -> HostProcess {
  for cycle in 1..=backlog { write_file("{folder}/{cycle}", curve_file(cycle)) }
  watcher = start_watcher()
  wait(100ms)
  set_disk_fault(:slow(100ms))
  wait(2s)
  watcher
}

test "one folder's backlog doesn't hold up another folder" {
  (busy, other) = each(("in1", "in2"), ("in2", "in1"))
  on_line(() => {
    _ = start_on_backlog(busy)
    write_file("{other}/urgent", curve_file(1, "B"))
    wait(5s)
    expect verdicts().has("B 1 failed") and verdicts().size < backlog / 2
    wait(2m)
    expect verdicts().size == backlog + 1
  })
}

test "a signal lets the file in hand finish, and leaves the rest of a backlog" {
  (signal, exit_code) = each((unix.SignalKind.term, 143), (:int, 130), (:hup, 129))
  on_line(() => {
    watcher = start_on_backlog("in1")
    earlier = verdicts().size
    watcher.signal(signal)
    expect watcher.wait_for_exit(1s) == exit_code
    judged = verdicts().size
    expect not watcher.stderr().contains("unfinished")
    expect 0 < judged <= earlier + 1 < backlog
    expect files_in("archive").size == judged and files_in("in1").size == backlog - judged
  })
}
