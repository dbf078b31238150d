// The real main, on files that Linux won't say are open or closed.
import server/scenarios { HostProcess, main_host, wait, write_file }
import ./examples { curve_file }
import ./line { files_in, on_disk, on_line, start_watcher, verdicts }

with scenarios

const program_user = 1000

// The fake disk has one user at a time, who owns each new file. No time passes in between.
fn as_user(user: Int, f: fn()) {
  main_host().edit_disk(disk => { disk.user = user })
  f()
  main_host().edit_disk(disk => { disk.user = program_user })
}

// The folder that each of those warnings names.
fn doubts_of(watcher: HostProcess) -> List<Text> {
  lines = watcher.stderr().lines().filter(line => line.contains("can't tell if files are open"))
  expect lines.all(line => line.contains("controllers must give each curve a new name"))
  lines.map(line => copy (line.split('"').get(1) else ""))
}

test "another user's curves are judged, with one warning for their export folder" {
  on_line(() => {
    as_user(program_user, () => {})
    watcher = start_watcher()
    wait(1s)
    for cycle, name in ["a", "left/b", "right/deep/c"] {
      as_user(2000, () => write_file("in1/{name}", curve_file(cycle)))
      write_file("in2/{name}", curve_file(cycle + 3))
      wait(1s)
    }

    expect verdicts().size == 6 and files_in("in1").is_empty() and files_in("in2").is_empty()
    expect doubts_of(watcher) == ["in1"]
  })
}
