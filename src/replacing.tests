// The real main, while an export folder's path comes to name another folder.
import file_details
import io
import sim
import server/scenarios {
  HostProcess, main_host, read_file, set_disk_fault, start_command, wait, write_file,
}
import ./examples { curve_file }
import ./line { on_disk, on_line, send, sent, start_watcher, verdicts }

with scenarios

fn start_on(folder: Str) -> HostProcess {
  watcher = start_command("--tools tools.json --results log --archive archive {folder}")
  wait(1s)
  watcher
}

test "when the folder above is replaced, the new export folder is watched, and not the old" {
  on_line(() => {
    on_disk(() => io.make_folders("line/exports"))
    _ = start_on("line/exports")
    on_disk(() => {
      io.rename("line", "line.old")
      io.make_folders("line/exports")
    })

    wait(1s)
    send("line/exports/curve.csv", 20)
    write_file("line.old/exports/curve.csv", curve_file(21))
    wait(20s)
    expect verdicts() == sent(20) and read_file("line.old/exports/curve.csv") == curve_file(21)
  })
}

test "an export folder that was away for a moment loses no curve" {
  on_line(() => {
    _ = start_watcher()
    wait(1s)
    on_disk(() => io.rename("in1", "in1.old"))
    wait(each(1s, 0s))
    on_disk(() => io.make_folders("in1"))
    send("in1/curve.csv", 10)
    expect verdicts() == sent(10)
  })
}

type Way = move_it | remove_it | move_above | remove_above | repoint_link | move_and_return

table Absence | time: Duration {
  instant     | 0s
  blink       | 100ms
  second      | 1s
  long        | 13s
}

type Replacements = List<(Way, Absence)> where it.size <= 4

// The export folder is line/exports, where line is a link. A process stays in each old folder.
fn replace_folder(way: Way, absence: Duration, number: Int) {
  old_path: Path = "old{number}"
  on_disk(() => match way {
    :move_it | :move_and_return => io.rename("line/exports", old_path)
    :remove_it => io.remove("line/exports")
    :move_above => io.rename("lines", old_path)
    :remove_above => io.remove_tree("lines")
    :repoint_link => io.remove("line")
  })

  wait(absence)
  on_disk(() => match way {
    :move_and_return => io.rename(old_path, "line/exports")
    :move_it | :remove_it => io.make_folders("line/exports")
    :move_above | :remove_above | :repoint_link => {
      io.make_folders("lines/{number}/exports")
      if way is not :repoint_link { io.remove("line") }
      file_details.make_symlink_below(io.Folder.open_to_edit("."), "line", "lines/{number}")
    }
  })
}

test "however a path comes to name a folder, it's watched in a second" (changes: Replacements) {
  set_time_limit(120s)
  sim.set_max_delay(0ms)
  on_line(() => {
    on_disk(() => {
      io.make_folders("lines/first/exports")
      file_details.make_symlink("lines/first", "line")
    })

    _ = start_on("line/exports")
    for cycle, (way, absence) in changes {
      _held = on_disk(() => io.Folder.open_to_read("line/exports"))
      replace_folder(way, absence.time, cycle)
      wait(1s)
      on_disk(() => io.save("line/exports/curve.csv", curve_file(cycle)))
      wait(800ms)
      expect verdicts().size == cycle + 1
    }
  })
}

test "a file that's stuck or open in the old folder doesn't hold its name in the new one" {
  is_stuck = each(true, false)
  on_line(() => {
    _ = start_watcher()
    wait(1s)
    writer = on_disk(() => io.open_to_write("in1/curve.csv"))
    on_disk(() => writer.add("tool,A\n"))
    if is_stuck {
      writer.close()
      wait(100ms)
      set_disk_fault(:stalled("in1/curve.csv"))
    }

    wait(5s)
    write_file("new/curve.csv", curve_file(1))
    main_host().edit_disk(disk => { disk.user = 1000 })
    on_disk(() => {
      io.rename("in1", "in1.old")
      io.rename("new", "in1")
    })

    wait(2s)
    expect verdicts() == ["A 1 pass"]
  })
}
