// The real main, on files that Linux won't say are open or closed.
import io
import server/scenarios { HostProcess, main_host, wait, write_file }
import ./examples { curve_file }
import ./file_calls { each_file_call }
import ./line {
  expect_archived, expect_exports_empty, files_in, on_disk, on_line, start_watcher, verdicts,
}

with scenarios

const program_user = 1000

// The fake disk has one user at a time, who owns each new file. No time passes in between.
fn as_user(user: Int, f: fn()) {
  main_host().edit_disk(disk => { disk.user = user })
  f()
  main_host().edit_disk(disk => { disk.user = program_user })
}

// The folder that each of those warnings names.
fn doubts_of(watcher: HostProcess) -> List<Text> {
  lines = watcher.stderr().lines().filter(line => line.contains("can't tell if files are open"))
  expect lines.all(line => line.contains("controllers must give each curve a new name"))
  lines.map(line => copy (line.split('"').get(1) else ""))
}

test "another user's curves are judged, with one warning for their export folder" {
  on_line(() => {
    as_user(program_user, () => {})
    watcher = start_watcher()
    wait(1s)
    for cycle, name in ["a", "left/b", "right/deep/c"] {
      as_user(2000, () => write_file("in1/{name}", curve_file(cycle)))
      write_file("in2/{name}", curve_file(cycle + 3))
      wait(1s)
    }

    expect verdicts().size == 6 and files_in("in1").is_empty() and files_in("in2").is_empty()
    expect doubts_of(watcher) == ["in1"]
  })
}

table Folder | name: Str {
  one        | "in1"
  two        | "in2"
}

type Habit = closes | keeps_open | stops_short | is_there_at_start
data Arrival { folder: Folder, is_own: Bool, habit: Habit }
type Arrivals = List<Arrival> where it.size <= 6

// A file that stays open, or keeps being written, may never be read. It can still lose joints.
test "each run warns once of each folder with such files, however written" (arrivals: Arrivals) {
  set_time_limit(120s)
  on_line(() => {
    as_user(program_user, () => {})
    var watcher = start_watcher(), writers = List<io.File>(), expected = Set<Text>()
    wait(1s)
    for cycle, Arrival { folder, is_own, habit } in arrivals {
      if habit is :is_there_at_start {
        watcher.signal(:kill)
        expected.clear()
        on_disk(
          () => for name in ["in1", "in2"] {
            io.remove_tree("./{name}")
            io.make_folders("./{name}")
          }
        )
      }

      (name, file) = ("{cycle}.csv", curve_file(cycle))
      as_user(if is_own { program_user } else { 2000 }, () => on_disk(() => {
        writer = io.Folder.open_to_edit("./{folder.name}").open_to_write(name, durable: false)
        writer.add(if habit is :stops_short { file[..20] } else { file[..] })
        if habit is :keeps_open { writers.push(writer) }
      }))

      if not is_own { expected.add(folder.name) }
      if habit is :is_there_at_start { watcher = start_watcher() }
      wait(1s)
      expect doubts_of(watcher).sorted() == expected.keys().sorted()
    }
  })
}

test "another user's file, which Linux won't say is open, is left until it's closed" {
  on_line(() => {
    _ = start_watcher()
    wait(1s)
    write_file("in1/a", curve_file(1))
    main_host().edit_disk(disk => { disk.user = 1000 })
    next = curve_file(2, torque: 1111)
    on_disk(() => {
      writer = io.open_to_write("in1/a")
      expect io.is_open_for_writing("in1/a") is none
      writer.write_at(0, next[..20])
      io.rename("in1/a", "in1/b")
      wait(50s)
      writer.write_at(20, next[20..])
    })

    wait(1s)
    expect verdicts() == ["A 2 failed"]
  })
}

fn finish_writing(take writer: io.File, file: Str, from: Size) {
  var held: io.File? = writer
  on_disk(() => {
    open = held.take() else panic("this only runs once")
    open.write_at(from, file[from..])
    open.close()
  })
}

// Until the rest is written, cycle 2 has the samples of cycle 1, which pass.
fn overwrite_as_another_user(path: Path, meanwhile: fn()) {
  on_disk(() => io.make_folders("in1/line/station"))
  _ = start_watcher()
  wait(1s)
  write_file(path.display(), curve_file(1))
  main_host().edit_disk(disk => { disk.user = 1000 })
  next = curve_file(2, torque: 1111)
  writer = on_disk(() => io.open_to_write(path))
  on_disk(() => writer.write_at(0, next[..20]))
  meanwhile()
  wait(11s)
  finish_writing(writer, next, from: 20)
  wait(1s)
  expect verdicts() == ["A 2 failed"]
}

test "another user's open file is still left when its folder is renamed" {
  on_line(() => overwrite_as_another_user("in1/line/a", () => {
    wait(1s)
    on_disk(() => io.rename("in1/line", "in1/other"))
  }))
}

test "another user's open file is still left when it's renamed during a scan" {
  set_time_limit(120s)
  call = each_file_call(:watcher)
  on_line(() => overwrite_as_another_user("in1/a", () => {
    wait(1s)
    (_, renamed) = call.interrupt(() => wait(10s), () => on_disk(() => io.rename("in1/a", "in1/b")))
  }))
}

type Upheaval = rename_file | rename_station | rename_line | hide_from_scan | pause
type Upheavals = List<Upheaval> where it.size <= 4  // They have to fit in a file's minute.

test "nothing but its close ends the wait for another user's file" (upheavals: Upheavals) {
  set_time_limit(120s)
  on_line(() => overwrite_as_another_user("in1/line/station/a", () => {
    var line = "line", station = "station", file = "a"
    for upheaval in upheavals {
      wait(100ms)
      match upheaval {
        :rename_file => rename_in("{line}/{station}/", edit file)
        :rename_station => rename_in("{line}/", edit station)
        :rename_line => rename_in("", edit line)
        :hide_from_scan => {
          main_host().edit_disk(disk => { disk.denied = ["in1/{line}"] })
          wait(11s)
          main_host().edit_disk(disk => { disk.denied = [] })
        }
        :pause => wait(11s)
      }
    }
  }))
}

fn rename_in(parent: Str, edit name: Text) {
  on_disk(() => io.Folder.open_to_edit("in1").rename("{parent}{name}", "{parent}{name}2"))
  name += "2"
}

test "another user's overwrite isn't lost while its first bytes are the same as the last curve's" {
  set_time_limit(120s)
  call = each_file_call(:watcher)
  on_line(() => {
    _ = start_watcher()
    wait(1s)
    write_file("in1/a", curve_file(1))
    main_host().edit_disk(disk => { disk.user = 1000 })
    wait(100ms)
    next = curve_file(2, torque: 1111)
    (_, began) = call.interrupt(
      () => wait(600ms),
      () => on_disk(() => {
        writer = io.open_to_write("in1/a")
        writer.write_at(0, "tool,A\n")
        writer
      }),
    )

    writer = take began else return
    wait(5s)
    finish_writing(writer, next, from: "tool,A\n".size)
    wait(1s)
    expect verdicts() == ["A 1 pass", "A 2 failed"] or verdicts() == ["A 2 failed"]
    expect_archived([next])
    expect_exports_empty()
  })
}
