// The real main, with a controller that keeps its file open.
import io
import sim
import server/scenarios { HostProcess, wait }
import ./examples { curve_file }
import ./line { files_in, on_disk, on_line, start_watcher, verdicts }

with scenarios

fn warnings_of(watcher: HostProcess) -> Int {
  watcher.stderr().lines().count(line => {
    line.starts_with("warn: incomplete file") and line.contains("it's still open for writing")
  })
}

fn rewrite(writer: io.File, contents: Str) {
  on_disk(() => {
    writer.resize(0)
    writer.write_at(0, contents)
  })
}

test "a file that's rewritten for a minute with no close is warned of once, and waits" {
  sim.set_max_delay(0ms)
  on_line(() => {
    watcher = start_watcher()
    wait(1s)
    writer = on_disk(() => io.Folder.open_to_edit("in1").open_to_write("curve.csv", durable: false))
    for cycle in 1..=15 {
      rewrite(writer, curve_file(cycle))
      wait(4900ms)
      expect warnings_of(watcher) == if cycle <= 12 { 0 } else { 1 }
      wait(100ms)
    }

    wait(5m)
    expect verdicts().is_empty() and warnings_of(watcher) == 1
    writer.close()
    wait(1s)
    expect verdicts() == ["A 15 pass"] and files_in("archive") == [curve_file(15)]
  })
}
