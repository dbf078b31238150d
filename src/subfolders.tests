// The real main, while one subfolder has more to do than the rest of its export folder.
import io
import sim
import server/scenarios { main_host, set_disk_fault, wait, write_file }
import ./examples { curve_file }
import ./line { files_in, on_disk, on_line, send, sent, start_watcher, verdicts }

with scenarios

table Folder | path: Str {
  top        | "in1"
  station    | "in1/a"
  neighbor   | "in1/b"
  inner      | "in1/a/inner"
  deep       | "in1/b/2027/01"
}

// Where a backlog's files lie: in the busy folder, in a subfolder each, or in a folder each beside
// the station's.
type Spread = together | below | beside

const backlog = 30

test "wherever a backlog lies, a station in another folder loses no curve" {
  set_time_limit(120s)
  (station, busy, spread) = (each(Folder.all), each(Folder.all), each(Spread.all))
  if station == busy and spread is :together { return }
  on_line(() => {
    on_disk(() => io.Folder.open_to_edit(".").make_folders(station.path))
    for cycle in 1..=backlog {
      name = match spread {
        :together => "{busy.path}/{cycle}.csv"
        :below => "{busy.path}/{cycle % 3}/{cycle}.csv"
        :beside => "in1/other{cycle % 6}/{cycle}.csv"
      }

      write_file(name, curve_file(cycle, "B"))
    }

    _ = start_watcher()
    wait(100ms)
    set_disk_fault(:slow(100ms))
    wait(3s)
    send("{station.path}/curve.csv", 3)
    expect verdicts().size < backlog  // So it was a backlog all along.
    wait(1m)
    expect verdicts().filter(verdict => verdict.starts_with("A")) == sent(3)
    expect verdicts().size == backlog + 3
  })
}

// A share that's slow keeps the watch busy in the same way, for as long as it takes to walk.
test "a station loses no curve while the watch is held up by a subfolder" {
  sim.set_max_delay(0ms)
  station = each(Folder.all)
  is_there_at_start = each(true, false)
  on_line(() => {
    on_disk(() => io.Folder.open_to_edit(".").make_folders(station.path))
    if not is_there_at_start {
      _ = start_watcher()
      wait(1s)
    }

    write_file("in1/share/notes", "notes")
    set_disk_fault(:stalled("in1/share"))
    if is_there_at_start { _ = start_watcher() }
    wait(3s)
    send("{station.path}/curve.csv", 8)
    expect verdicts() == sent(8)
  })
}

test "of a cycle's versions in one subfolder, the oldest is judged, while other folders are busy" {
  on_line(() => {
    for version in 0..4 {
      for cycle in 1..=12 {
        torque = if version == 0 { 2500 } else { version }
        write_file("in1/{cycle}/{9 - version}", curve_file(cycle, torque: torque))
      }

      wait(1s)
    }

    watcher = start_watcher()
    wait(20s)
    expect verdicts().size == 12 and verdicts().all(verdict => verdict.ends_with("pass"))
    expect files_in("archive").size == 48 and not watcher.stderr().contains("error")
  })
}

test "a dead share with many subfolders is one stall, and they're all scanned when it's back" {
  share = each("in1", "in1/share")
  on_line(() => {
    for count in 0..60 { write_file("{share}/{count}/notes", "notes") }
    watcher = start_watcher()
    wait(5s)
    set_disk_fault(:stalled(share))
    wait(30s)
    send(if share == "in1" { "in2/curve.csv" } else { "in1/curve.csv" }, 3)
    expect verdicts() == sent(3) and watcher.stderr().count("not answering") == 1
    main_host().edit_disk(
      disk => for count in 0..60 {
        disk.files["{share}/{count}/unseen"] = curve_file(count, "B").bytes
      }
    )

    set_disk_fault(:ok)
    wait(20s)
    expect verdicts().size == 63 and watcher.stderr().count("not answering") == 1
  })
}

test "a subfolder that's removed, made a file and made again is followed with no events" {
  on_line(() => {
    main_host().edit_disk(disk => { disk.max_watches = 0 })
    _ = start_watcher()
    for cycle, name in ["in1/a/b/curve.csv", "in1/a/b", "in1/a", "in1/a/b/curve.csv"] {
      on_disk(() => io.remove_tree("in1/a"))
      write_file(name, curve_file(cycle))
      wait(22s)
      expect verdicts().size == cycle + 1
    }
  })
}
