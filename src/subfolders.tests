// The real main, while one subfolder has more to do than the rest of its export folder.
import io
import sim
import server/scenarios { set_disk_fault, wait, write_file }
import ./examples { curve_file }
import ./line { on_disk, on_line, send, sent, start_watcher, verdicts }

with scenarios

table Folder | path: Str {
  top        | "in1"
  station    | "in1/a"
  neighbor   | "in1/b"
  inner      | "in1/a/inner"
  deep       | "in1/b/2027/01"
}

// Where a backlog's files lie: in the busy folder, in a subfolder each, or in a folder each beside
// the station's.
type Spread = together | below | beside

const backlog = 30

test "wherever a backlog lies, a station in another folder loses no curve" {
  set_time_limit(120s)
  (station, busy, spread) = (each(Folder.all), each(Folder.all), each(Spread.all))
  if station == busy and spread is :together { return }
  on_line(() => {
    on_disk(() => io.Folder.open_to_edit(".").make_folders(station.path))
    for cycle in 1..=backlog {
      name = match spread {
        :together => "{busy.path}/{cycle}.csv"
        :below => "{busy.path}/{cycle % 3}/{cycle}.csv"
        :beside => "in1/other{cycle % 6}/{cycle}.csv"
      }

      write_file(name, curve_file(cycle, "B"))
    }

    _ = start_watcher()
    wait(100ms)
    set_disk_fault(:slow(100ms))
    wait(3s)
    send("{station.path}/curve.csv", 3)
    expect verdicts().size < backlog  // So it was a backlog all along.
    wait(1m)
    expect verdicts().filter(verdict => verdict.starts_with("A")) == sent(3)
    expect verdicts().size == backlog + 3
  })
}

// A share that's slow keeps the watch busy in the same way, for as long as it takes to walk.
test "a station loses no curve while the watch is held up by a subfolder" {
  sim.set_max_delay(0ms)
  station = each(Folder.all)
  is_there_at_start = each(true, false)
  on_line(() => {
    on_disk(() => io.Folder.open_to_edit(".").make_folders(station.path))
    if not is_there_at_start {
      _ = start_watcher()
      wait(1s)
    }

    write_file("in1/share/notes", "notes")
    set_disk_fault(:stalled("in1/share"))
    if is_there_at_start { _ = start_watcher() }
    wait(3s)
    send("{station.path}/curve.csv", 8)
    expect verdicts() == sent(8)
  })
}
