// The real main, on files that Linux won't say are open or closed.
import io
import server/scenarios { HostProcess, main_host, wait, write_file }
import ./examples { curve_file }
import ./line { files_in, on_disk, on_line, start_watcher, verdicts }

with scenarios

const program_user = 1000

// The fake disk has one user at a time, who owns each new file. No time passes in between.
fn as_user(user: Int, f: fn()) {
  main_host().edit_disk(disk => { disk.user = user })
  f()
  main_host().edit_disk(disk => { disk.user = program_user })
}

// The folder that each of those warnings names.
fn doubts_of(watcher: HostProcess) -> List<Text> {
  lines = watcher.stderr().lines().filter(line => line.contains("can't tell if files are open"))
  expect lines.all(line => line.contains("controllers must give each curve a new name"))
  lines.map(line => copy (line.split('"').get(1) else ""))
}

test "another user's curves are judged, with one warning for their export folder" {
  on_line(() => {
    as_user(program_user, () => {})
    watcher = start_watcher()
    wait(1s)
    for cycle, name in ["a", "left/b", "right/deep/c"] {
      as_user(2000, () => write_file("in1/{name}", curve_file(cycle)))
      write_file("in2/{name}", curve_file(cycle + 3))
      wait(1s)
    }

    expect verdicts().size == 6 and files_in("in1").is_empty() and files_in("in2").is_empty()
    expect doubts_of(watcher) == ["in1"]
  })
}

table Folder | name: Str {
  one        | "in1"
  two        | "in2"
}

type Habit = closes | keeps_open | stops_short | is_there_at_start
data Arrival { folder: Folder, is_own: Bool, habit: Habit }
type Arrivals = List<Arrival> where it.size <= 6

// A file that stays open, or keeps being written, may never be read. It can still lose joints.
test "each run warns once of each folder with such files, however written" (arrivals: Arrivals) {
  set_time_limit(120s)
  on_line(() => {
    as_user(program_user, () => {})
    var watcher = start_watcher(), writers = List<io.File>(), expected = Set<Text>()
    wait(1s)
    for cycle, Arrival { folder, is_own, habit } in arrivals {
      if habit is :is_there_at_start {
        watcher.signal(:kill)
        expected.clear()
        on_disk(
          () => for name in ["in1", "in2"] {
            io.remove_tree("./{name}")
            io.make_folders("./{name}")
          }
        )
      }

      (name, file) = ("{cycle}.csv", curve_file(cycle))
      as_user(if is_own { program_user } else { 2000 }, () => on_disk(() => {
        writer = io.Folder.open_to_edit("./{folder.name}").open_to_write(name, durable: false)
        writer.add(if habit is :stops_short { file[..20] } else { file[..] })
        if habit is :keeps_open { writers.push(writer) }
      }))

      if not is_own { expected.add(folder.name) }
      if habit is :is_there_at_start { watcher = start_watcher() }
      wait(1s)
      expect doubts_of(watcher).sorted() == expected.keys().sorted()
    }
  })
}
