// The real main, while a file or a share doesn't answer.
import io
import sim
import unix
import server/scenarios {
  HostProcess, becomes_true, main_host, read_file, set_disk_fault, start_command, wait, write_file,
}
import ./examples { curve_file }
import ./file_calls { FileCall, each_file_call }
import ./line { arguments, files_in, on_disk, on_line, start_watcher, verdicts }

with scenarios

// What each "not answering" warning names.
fn stalls_of(watcher: HostProcess) -> List<Text> {
  warnings = watcher.stderr().lines().filter_map(line => line.cut_text("not answering ").1)
  warnings.map(fields => copy (fields.split('"').get(1) else ""))
}

test "a controller that reuses a name loses no joint to a stuck file in another folder" {
  on_line(() => {
    write_file("in1/note", "notes")
    _ = start_watcher()
    wait(100ms)
    set_disk_fault(:stalled("in1/note"))
    for cycle in 0..20 {
      write_file("in2/last.csv", curve_file(cycle))
      wait(2s)
    }

    expect verdicts().size == 20 and files_in("archive").size == 20
  })
}

test "a cycle that's judged elsewhere while its share is away is a repeat when the share is back" {
  on_line(() => {
    watcher = start_watcher()
    wait(1s)
    write_file("in1/a", curve_file(5))
    wait(100ms)
    set_disk_fault(:stalled("in1"))
    write_file("in2/a", curve_file(5, torque: 2601))
    wait(2s)
    expect verdicts() == ["A 5 failed"]
    wait(10m)
    set_disk_fault(:ok)
    wait(1s)
    expect verdicts() == ["A 5 failed"] and watcher.stderr().count("repeated cycle") == 1
    expect files_in("archive") == [curve_file(5), curve_file(5, torque: 2601)]
    expect files_in("in1").is_empty() and files_in("in2").is_empty()
  })
}

test "a share that stops between a verdict and its file's removal doesn't stop a signal" {
  on_line(() => {
    first = start_watcher()
    write_file("in1/a", curve_file(6))
    wait(100ms)
    set_disk_fault(:slow(100ms))
    expect becomes_true(2s, () => first.stderr().contains("verdict"))
    set_disk_fault(:stalled("in1"))
    wait(1s)
    write_file("in2/a", curve_file(7))
    wait(2s)
    expect verdicts() == ["A 6 pass", "A 7 pass"]
    first.signal(:term)
    expect first.wait_for_exit(15s) == 143

    set_disk_fault(:ok)
    expect files_in("in1") == [curve_file(6)]
    _ = start_watcher()
    wait(1s)
    expect verdicts() == ["A 6 pass", "A 7 pass"] and files_in("in1").is_empty()
    expect files_in("archive") == [curve_file(6), curve_file(7)]
  })
}

test "whatever is stuck, each signal ends the program in 10 seconds, with one plain line" {
  (signal, exit_code) = each((unix.SignalKind.term, 143), (:int, 130), (:hup, 129))
  place = each("in1", "in1/station", "in1/station/a", "log", "archive")
  is_stuck_at_start = each(false, true)
  on_line(() => {
    write_file("in1/station/a", curve_file(1))
    write_file("log", "")
    on_disk(() => io.make_folders("archive"))
    if is_stuck_at_start { set_disk_fault(:stalled(place)) }
    watcher = start_watcher()
    wait(100ms)
    if not is_stuck_at_start { set_disk_fault(:stalled(place)) }
    wait(20s)
    earlier = watcher.stderr()
    watcher.signal(signal)
    expect watcher.wait_for_exit(10100ms) == exit_code
    expect watcher.stderr() == "{earlier}curvewatch: stopped with work unfinished\n"
  })
}

test "a curve beside a stuck file is judged, and so is that file once it answers" {
  on_line(() => {
    write_file("in1/held", curve_file(1))
    watcher = start_watcher()
    wait(100ms)
    set_disk_fault(:stalled("in1/held"))
    wait(2s)
    write_file("in1/a", curve_file(2, torque: 2399))
    wait(6s)
    expect verdicts() == ["A 2 failed"]
    wait(7s)
    expect stalls_of(watcher) == ["in1/held"]
    wait(15s)
    set_disk_fault(:ok)
    wait(1s)
    expect verdicts() == ["A 2 failed", "A 1 pass"] and files_in("in1").is_empty()
    expect files_in("archive") == [curve_file(1), curve_file(2, torque: 2399)]
    expect stalls_of(watcher) == ["in1/held"]
  })
}

// Writes cycle 1 to in1/station/a, and stalls `place` just before this file call.
// Returns false if the program makes fewer calls, or there's nothing at `place` by then.
fn stall_at(call: FileCall, place: Str) -> Bool {
  (_, stalled) = call.interrupt(
    () => {
      write_file("in1/station/a", curve_file(1))
      wait(1s)
    },
    () => {
      is_there = main_host().edit_disk(disk => disk.files.has(place) or disk.is_folder(place))
      if is_there { set_disk_fault(:stalled(place), optional: true) }
      is_there
    },
  )

  if call.number == 1 { expect stalled == true }
  stalled == true
}

// The subfolder is new, so the calls that add a watch are among those tried.
test "at whichever call a share stops, other folders go on, and no joint is lost or judged twice" {
  set_time_limit(120s)
  call = each_file_call(:watcher)
  on_line(() => {
    watcher = start_watcher()
    wait(1s)
    if not stall_at(call, "in1") { return }
    rival = curve_file(1, torque: 0)
    write_file("in2/a", rival)
    write_file("in2/b", curve_file(2))
    wait(1s)
    judged = verdicts()
    expect judged.size == 2 and judged.has("A 2 pass") and files_in("in2").is_empty()

    wait(13s)
    expect stalls_of(watcher) == ["in1"]
    wait(7s)
    set_disk_fault(:ok)
    wait(2s)
    expect stalls_of(watcher) == ["in1"]
    expect verdicts() == judged and files_in("in1").is_empty()
    expect files_in("archive") == [rival, curve_file(1), curve_file(2)]
  })
}

test "at whichever call a file or a subfolder stops, the curves beside it wait 5 seconds at most" {
  set_time_limit(120s)
  place = each("in1/station/a", "in1/station")
  call = each_file_call(:watcher)
  on_line(() => {
    on_disk(() => io.make_folders("in1/station"))
    watcher = start_watcher()
    wait(9s)  // The calls of a scan are among those tried.
    if not stall_at(call, place) { return }

    // The stuck version is older, but it doesn't count. The later curves meet scans on the way.
    files = [curve_file(1, torque: 0), curve_file(2), curve_file(3), curve_file(4)]
    for index, file in files {
      write_file("in1/b", file)
      wait(5500ms)
      expect verdicts().size == index + 1 and read_file("in1/b") is none
    }

    judged = verdicts()
    set_disk_fault(:ok)
    wait(11s)
    expect stalls_of(watcher) == [place]
    expect verdicts() == judged and files_in("in1").is_empty()
    expect files_in("archive") == (files[..] + [curve_file(1)]).sorted()
  })
}

table Spot  | path: Str {
  share     | "in1"
  subfolder | "in1/station"
  file      | "in1/station/note"
}

table Length | time: Duration {
  short      | 15s
  long       | 2m
}

type Outages = List<(Spot, Length)> where it.size <= 4

test "each stall is reported once, within 15 seconds, however soon it follows" (outages: Outages) {
  set_time_limit(120s)
  sim.set_max_delay(0ms)  // Otherwise, waits in a long run end seconds late.
  on_line(() => {
    write_file("in1/station/note", "notes")
    watcher = start_watcher()
    wait(1s)
    var expected = List<Text>()
    for (spot, length) in outages {
      // The fake disk only stalls a file's own calls when it's opened, so this has it read again.
      if spot is :file {
        write_file(spot.path, "notes")
        wait(100ms)
      }

      set_disk_fault(:stalled(spot.path))
      expected.push(spot.path)
      wait(length.time)
      expect stalls_of(watcher) == expected
      set_disk_fault(:ok)
      wait(1s)
    }

    wait(1m)
    expect stalls_of(watcher) == expected and not watcher.stderr().contains("error")
    expect watcher.stderr().count("incomplete file") == 1
  })
}

test "a stall that lasts for days opens no more files, and is reported no more" {
  set_time_limit(120s)
  sim.set_max_delay(0ms)

  // The simulator ends any program whose listing of a subfolder has stalled for 1,000 seconds.
  (spot, time) = each((Spot.share, 72h), (Spot.file, 72h), (Spot.subfolder, 15m))
  on_line(() => {
    write_file("in1/station/note", "notes")
    watcher = start_watcher()
    wait(100ms)
    set_disk_fault(:stalled(spot.path))
    wait(65s)
    open_files = main_host().edit_disk(disk => disk.open_count())
    wait(time, jumps: 1000)
    expect main_host().edit_disk(disk => disk.open_count()) == open_files
    expect stalls_of(watcher) == [spot.path]
    set_disk_fault(:ok)
    write_file("in1/a", curve_file(1))
    wait(2s)
    expect verdicts() == ["A 1 pass"]
  })
}

// Lets in1 answer until the program's nth file call. A stalled call takes most of a second to see
// that it may go on, and meanwhile the program looks up its folders' paths, so n has to vary.
fn answer_briefly(operation: Int) {
  _ = sim.pause_at_file_operation(
    operation,
    1m,
    () => {
      set_disk_fault(:ok)
      wait(1s)
    },
    _ => set_disk_fault(:stalled("in1"), optional: true),
  )

  set_disk_fault(:stalled("in1"), optional: true)
}

test "a share that only answers every 6 seconds has its curves judged, oldest first" {
  set_time_limit(120s)
  sim.set_max_delay(0ms)
  on_line(() => {
    _ = start_watcher()
    wait(1s)
    long = "tool,A\ncycle,1\ntorque,angle\n{"2600,9000\n".repeat(500)}samples,500\n"
    write_file("in1/older", long)
    wait(10ms)
    write_file("in1/newer", curve_file(1, torque: 0))
    wait(100ms)
    set_disk_fault(:stalled("in1"))
    for round in 0..300 {
      wait(6s)
      answer_briefly(1 + round % 9)
      if round == 4 { expect verdicts().is_empty() }  // So it really is slow.
    }

    expect verdicts() == ["A 1 pass"]
    expect files_in("archive") == [curve_file(1, torque: 0), long].sorted()
    expect main_host().edit_disk(disk => not disk.files.any((name, _) => name.starts_with("in1/")))
  })
}

test "a stuck log is blamed on no file, and its curves keep their order" {
  on_line(() => {
    watcher = start_watcher()
    wait(1s)
    set_disk_fault(:stalled("log"))
    for torque in [0, 2500] {
      write_file("in1/{torque}", curve_file(1, torque: torque))
      wait(1m)
    }

    set_disk_fault(:ok)
    wait(2s)
    expect verdicts() == ["A 1 failed"] and files_in("in1").is_empty()
    expect stalls_of(watcher).is_empty()
  })
}

test "at whichever call a file stops, the next curves that take its name aren't held up" {
  set_time_limit(120s)
  call = each_file_call(:watcher)
  on_line(() => {
    on_disk(() => io.make_folders("in1/station"))
    watcher = start_watcher()
    wait(1s)
    if not stall_at(call, "in1/station/a") { return }
    for cycle in 2..=4 {
      on_disk(() => {
        io.save("in1/new", curve_file(cycle))
        io.rename("in1/new", "in1/station/a")
      })

      wait(5500ms)
      expect verdicts().has("A {cycle} pass")
    }

    set_disk_fault(:ok)
    wait(11s)
    expect files_in("in1").is_empty() and not watcher.stderr().contains("error")
    expect files_in("archive").size == verdicts().size
  })
}

test "a log that loses verdicts still stops the program during a stall" {
  on_line(() => {
    watcher = start_watcher()
    write_file("in2/a", curve_file(1))
    wait(1s)
    set_disk_fault(:stalled("in1"))
    wait(15s)
    write_file("log", "")
    write_file("in2/a", curve_file(1))
    expect watcher.wait_for_exit(2s) == 1
  })
}

test "with more export folders than threads, each is still watched, and a stall stops no other" {
  set_time_limit(120s)
  on_line(() => {
    folders = List.filled_by(300, index => "line{index}")
    on_disk(() => for folder in folders { io.make_folders("./{folder}") })
    watcher = start_command("{arguments} {folders.join(" ")}")
    wait(2s)
    write_file("in1/a", curve_file(1000))
    wait(100ms)
    set_disk_fault(:stalled("in1"))
    for cycle in 0..300 by 13 { write_file("{folders[cycle]}/a", curve_file(cycle)) }
    wait(2s)
    expect verdicts().size == 24 and not watcher.stderr().contains("error")
  })
}

test "when the watch gets stuck on a subfolder, the curves beside it are still found" {
  on_line(() => {
    write_file("in1/station/a", curve_file(0))
    set_disk_fault(:stalled("in1/station"))
    _ = start_watcher()
    for cycle in 1..=5 {
      write_file("in1/a", curve_file(cycle))
      wait(5500ms)
      expect verdicts().size == cycle
    }

    set_disk_fault(:ok)
    wait(11s)
    expect verdicts().size == 6 and files_in("in1").is_empty()
  })
}
