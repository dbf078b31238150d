// The real main, while a file or a share doesn't answer.
import sim
import server/scenarios { becomes_true, read_file, set_disk_fault, wait, write_file }
import ./examples { curve_file }
import ./line { files_in, on_line, start_watcher, verdicts }

with scenarios

test "a controller that reuses a name loses no joint to a stuck file in another folder" {
  on_line(() => {
    write_file("in1/note", "notes")
    _ = start_watcher()
    wait(100ms)
    set_disk_fault(:stalled("in1/note"))
    for cycle in 0..20 {
      write_file("in2/last.csv", curve_file(cycle))
      wait(2s)
    }

    expect verdicts().size == 20 and files_in("archive").size == 20
  })
}

test "a cycle that's judged elsewhere while its share is away is a repeat when the share is back" {
  on_line(() => {
    watcher = start_watcher()
    wait(1s)
    write_file("in1/a", curve_file(5))
    wait(100ms)
    set_disk_fault(:stalled("in1"))
    write_file("in2/a", curve_file(5, torque: 2601))
    wait(2s)
    expect verdicts() == ["A 5 failed"]
    wait(10m)
    set_disk_fault(:ok)
    wait(1s)
    expect verdicts() == ["A 5 failed"] and watcher.stderr().count("repeated cycle") == 1
    expect files_in("archive") == [curve_file(5), curve_file(5, torque: 2601)]
    expect files_in("in1").is_empty() and files_in("in2").is_empty()
  })
}

test "a share that stops between a verdict and its file's removal doesn't stop a signal" {
  on_line(() => {
    first = start_watcher()
    write_file("in1/a", curve_file(6))
    wait(100ms)
    set_disk_fault(:slow(100ms))
    expect becomes_true(2s, () => first.stderr().contains("verdict"))
    set_disk_fault(:stalled("in1"))
    wait(1s)
    write_file("in2/a", curve_file(7))
    wait(2s)
    expect verdicts() == ["A 6 pass", "A 7 pass"]
    first.signal(:term)
    expect first.wait_for_exit(15s) == 143

    set_disk_fault(:ok)
    expect files_in("in1") == [curve_file(6)]
    _ = start_watcher()
    wait(1s)
    expect verdicts() == ["A 6 pass", "A 7 pass"] and files_in("in1").is_empty()
    expect files_in("archive") == [curve_file(6), curve_file(7)]
  })
}
