// The real main, with a controller that keeps its file open.
import io
import sim
import server/scenarios { HostProcess, main_host, start_command, wait }
import ./examples { curve_file }
import ./line { arguments, files_in, on_disk, on_line, start_watcher, verdicts }

with scenarios

fn warnings_of(watcher: HostProcess) -> Int {
  watcher.stderr().lines().count(line => {
    line.starts_with("warn: incomplete file") and line.contains("it's still open for writing")
  })
}

fn rewrite(writer: io.File, contents: Str) {
  on_disk(() => {
    writer.resize(0)
    writer.write_at(0, contents)
  })
}

test "a file that's rewritten for a minute with no close is warned of once, and waits" {
  sim.set_max_delay(0ms)
  on_line(() => {
    watcher = start_watcher()
    wait(1s)
    writer = on_disk(() => io.Folder.open_to_edit("in1").open_to_write("curve.csv", durable: false))
    for cycle in 1..=15 {
      rewrite(writer, curve_file(cycle))
      wait(4900ms)
      expect warnings_of(watcher) == if cycle <= 12 { 0 } else { 1 }
      wait(100ms)
    }

    wait(5m)
    expect verdicts().is_empty() and warnings_of(watcher) == 1
    writer.close()
    wait(1s)
    expect verdicts() == ["A 15 pass"] and files_in("archive") == [curve_file(15)]
  })
}

type Act = write | write_and_pause | rename | reopen
type Acts = List<Act> where 1 <= it.size <= 8

// The acts repeat, a few seconds apart, and each ends in a write.
test "however it's written, a file is warned of when it has gone a minute unclosed" (acts: Acts) {
  set_time_limit(120s)
  sim.set_max_delay(0ms)
  (options, user) = each(("", 0), ("", 1000), ("--settle 5m ", 0), ("--ignore '*' ", 0))
  on_line(() => {
    watcher = start_command("{options}{arguments}")
    wait(1s)
    folder = on_disk(() => io.Folder.open_to_edit("in1"))
    var name = "a", writer = on_disk(() => folder.open_to_write(name, durable: false))
    main_host().edit_disk(disk => { disk.user = user })
    var unclosed_for = 0s
    for step in 0..25 {
      act = acts[step % acts.size]
      if act is :rename {
        on_disk(() => folder.rename(name, "{name}a", durable: false))
        name += "a"
      } else if act is :reopen {
        writer.close()
        writer = on_disk(() => folder.open_to_write(name, durable: false))
        unclosed_for = 0s
      }

      rewrite(writer, "tool,A\ncycle,{step}\n")
      pause = if act is :write_and_pause { 35s } else { 7s }
      wait(pause)
      unclosed_for += pause
      is_due = unclosed_for > 1m and not options.starts_with("--ignore")
      expect warnings_of(watcher) == if is_due { 1 } else { 0 }
      if unclosed_for > 1m and acts.has(:reopen) { return }
    }
  })
}
