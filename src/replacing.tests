// The real main, while an export folder's path comes to name another folder.
import io
import server/scenarios { HostProcess, read_file, start_command, wait, write_file }
import ./examples { curve_file }
import ./line { on_disk, on_line, send, sent, start_watcher, verdicts }

with scenarios

fn start_on(folder: Str) -> HostProcess {
  watcher = start_command("--tools tools.json --results log --archive archive {folder}")
  wait(1s)
  watcher
}

test "when the folder above is replaced, the new export folder is watched, and not the old" {
  on_line(() => {
    on_disk(() => io.make_folders("line/exports"))
    _ = start_on("line/exports")
    on_disk(() => {
      io.rename("line", "line.old")
      io.make_folders("line/exports")
    })

    wait(1s)
    send("line/exports/curve.csv", 20)
    write_file("line.old/exports/curve.csv", curve_file(21))
    wait(20s)
    expect verdicts() == sent(20) and read_file("line.old/exports/curve.csv") == curve_file(21)
  })
}

test "an export folder that was away for a moment loses no curve" {
  on_line(() => {
    _ = start_watcher()
    wait(1s)
    on_disk(() => io.rename("in1", "in1.old"))
    wait(each(1s, 0s))
    on_disk(() => io.make_folders("in1"))
    send("in1/curve.csv", 10)
    expect verdicts() == sent(10)
  })
}
