// The real main, while the machine fails and controllers act at the worst moments.
import file_details
import io
import sim
import server/scenarios { main_host, power_loss, read_file, set_disk_fault, wait, write_file }
import ./examples { curve_file }
import ./file_calls { each_file_call }
import ./line {
  entries, expect_archived, expect_exports_empty, files_in, on_disk, on_line, start_watcher,
  verdicts,
}

with scenarios

fn export_durably(path: Path, contents: Str) { on_disk(() => io.save(path, contents)) }

test "whatever fails, each cycle gets one verdict and each curve is archived" {
  set_time_limit(120s)
  on_line(() => {
    files = [curve_file(1), curve_file(2, torque: 0), curve_file(1, angle: 9001)]
    on_disk(() => io.sync_tree("."))
    export_durably("in1/a", files[0])
    export_durably("in1/b", files[1])
    export_durably("in2/c", files[2])
    simulate(() => {
      _ = start_watcher()
      wait(2s)
    })

    // What was archived by now has its verdict, even if the power fails.
    power_loss()
    log = read_file("log") else ""
    for cycle in 1..=2 {
      if files_in_archive().any(file => file.contains("cycle,{cycle}")) {
        expect log.contains("\"cycle\":{cycle},")
      }
    }

    _ = start_watcher()
    wait(2s)
    expect verdicts().sorted() == ["A 1 pass", "A 2 failed"]
    expect entries().all(entry => read_file("archive/{entry.archived_as}") is not none)
    expect_archived(files)
    expect_exports_empty()
  })
}

fn files_in_archive() -> List<Text> {
  if on_disk(() => io.exists("archive")) { files_in("archive") } else { [] }
}

type Meddling = rename | rewrite_same_cycle | overwrite_with_next | replace_with_next | begin_next

test "a controller can rename or rewrite a file between any two of the program's file calls" {
  set_time_limit(120s)
  meddling = each(Meddling.all)
  call = each_file_call(:watcher)
  on_line(() => {
    watcher = start_watcher()
    wait(1s)
    write_file("in1/a", curve_file(1))
    wait(100ms)
    other = if meddling is :rewrite_same_cycle { curve_file(1, angle: 9001) } else { curve_file(2) }
    (_, meddled) = call.interrupt(
      () => wait(2s),
      () => match meddling {
        :rename =>
          on_disk(() => io.rename("in1/a", "in1/b") catch io.Error { reason: :missing, .. } {})
        :rewrite_same_cycle | :overwrite_with_next => write_file("in1/a", other)
        :replace_with_next => export_durably("in1/a", other)
        :begin_next => write_file("in1/a", other[..20])
      },
    )

    if meddled is none { return }
    wait(5s)
    if meddling is :begin_next {
      expect files_in("in1") == [other[..20]] and read_file("in1/a") == other[..20]
      write_file("in1/a", other)
      wait(1s)
    }

    if meddling is :rename | :rewrite_same_cycle {
      expect verdicts() == ["A 1 pass"]
    } else {
      // Cycle 1 has no verdict if the controller destroyed it before it was read.
      expect verdicts() == ["A 1 pass", "A 2 pass"] or verdicts() == ["A 2 pass"]
    }

    expect not watcher.stderr().contains("error")
    expect_archived([if meddling is :rename { curve_file(1) } else { other }])
    expect entries().all(entry => read_file("archive/{entry.archived_as}") is not none)
    expect_exports_empty()
  })
}

test "an overwrite in place can begin between any two file calls, and the mixture is never judged" {
  set_time_limit(120s)
  call = each_file_call(:watcher)
  on_line(() => {
    _ = start_watcher()
    wait(1s)
    write_file("in1/a", curve_file(1))
    wait(100ms)

    // Between its two writes, cycle 2 has the samples of cycle 1, which pass.
    next = curve_file(2, torque: 1111)
    (_, began) = call.interrupt(
      () => wait(600ms),
      () => on_disk(() => io.open_to_write("in1/a").write_at(0, next[..20])),
    )

    if began is none { return }
    on_disk(() => io.open_to_write("in1/a").write_at(20, next[20..]))
    wait(5s)
    expect verdicts() == ["A 1 pass", "A 2 failed"] or verdicts() == ["A 2 failed"]
    expect_archived([next])
    expect_exports_empty()
  })
}

test "two copies of the program that race for the same files give each cycle one verdict" {
  set_time_limit(120s)
  on_line(() => {
    for folder in ["in1", "in2"] {
      for cycle in 1..=2 { write_file("{folder}/{cycle}", curve_file(cycle)) }
    }

    simulate(only: [], () => {
      for _ in 0..2 { _ = start_watcher() }
      wait(2s)
    })

    wait(30s)
    expect verdicts().sorted() == ["A 1 pass", "A 2 pass"]
    expect files_in("archive") == [curve_file(1), curve_file(2)]
    expect_exports_empty()
  })
}

test "a file that's being overwritten in place isn't judged, though it looks complete" {
  on_line(() => {
    _ = start_watcher()
    write_file("in1/a", curve_file(1))
    next = curve_file(2, torque: 1111)
    on_disk(() => {
      writer = io.open_to_write("in1/a")
      writer.write_at(0, next[..20])  // Cycle 2 now has the samples of cycle 1, which pass.
      wait(5m)
      writer.write_at(20, next[20..])
    })

    wait(1s)
    expect verdicts() == ["A 2 failed"]
  })
}

test "curves wait while the disk is full, and are taken once there's room" {
  on_line(() => {
    watcher = start_watcher()
    write_file("in1/a", curve_file(1))
    wait(100ms)
    set_disk_fault(:full)
    wait(1m)
    expect verdicts().is_empty() and watcher.stderr().count("will try again") == 1
    set_disk_fault(:ok)
    wait(2m)
    expect verdicts() == ["A 1 pass"]
    expect_exports_empty()
  })
}

test "a verdict that could be neither synced nor removed doesn't let its curve be archived" {
  on_line(() => {
    on_disk(() => io.sync_tree("."))
    export_durably("in1/a", curve_file(1))
    faults = "error(Disk.sync_yielding, 4, failed(other)), "
      + "error(Disk.truncate_and_reopen, 1, failed(other))"

    simulate(replay: faults, () => {
      watcher = start_watcher()
      wait(10s)
      expect watcher.stderr().contains("will try again")
    })

    power_loss()
    expect verdicts() == ["A 1 pass"] and files_in("archive") == [curve_file(1)]
  })
}

test "a signal ends the program while the disk keeps failing" {
  on_line(() => {
    watcher = start_watcher()
    write_file("in1/a", curve_file(1))
    wait(100ms)
    set_disk_fault(:error_after(each(0..4)))  // Taking this file makes four syncs.
    wait(1m)
    watcher.signal(:term)
    expect watcher.wait_for_exit(11s) is not none
  })
}

test "a file that no event reports is found by the next scan" {
  on_line(() => {
    _ = start_watcher()
    wait(1s)
    main_host().edit_disk(disk => { disk.files["in1/a"] = curve_file(1).bytes })
    wait(5s)
    expect verdicts().is_empty()
    wait(6s)
    expect verdicts() == ["A 1 pass"]
  })
}

test "a file that's completed with no event, and no change of size or time, is still judged" {
  file = curve_file(1)
  earlier = each(file[..20].pad_end(file.size, '\0'), curve_file(1, "C"))
  on_line(() => {
    _ = start_watcher()
    main_host().edit_disk(disk => { disk.files["in1/a"] = earlier.bytes })
    wait(each(12s, 10m))
    seen = on_disk(() => io.stat("in1/a"))
    main_host().edit_disk(disk => { disk.files["in1/a"] = file.bytes })
    expect on_disk(() => io.stat("in1/a")) == seen
    wait(10m)
    expect verdicts() == ["A 1 pass"]
  })
}

test "a file or a subfolder that can't be looked up holds up no other file" {
  (unreadable, bad_file) =
    each(("in1/bad", "in1/bad"), ("in1/bad", "in1/bad/a"), ("in1/sub/bad", "in1/sub/bad"))
  on_line(() => {
    write_file(bad_file, curve_file(1))
    write_file("in1/good", curve_file(2))
    write_file("in1/sub/good", curve_file(3))
    main_host().edit_disk(disk => { disk.denied = [unreadable] })
    watcher = start_watcher()
    wait(1s)
    expect verdicts().sorted() == ["A 2 pass", "A 3 pass"]
    expect watcher.stderr().contains("{unreadable}: access is denied")
    main_host().edit_disk(disk => { disk.denied = [] })
    wait(11s)
    expect verdicts().sorted() == ["A 1 pass", "A 2 pass", "A 3 pass"]
  })
}

test "a subfolder that can't be listed holds up no other file" {
  on_line(() => {
    for cycle in 1..=3 { write_file("in1/{cycle}/a", curve_file(cycle)) }
    on_disk(() => file_details.chmod("in1/2", 0))
    _ = start_watcher()
    wait(1s)
    expect verdicts().sorted() == ["A 1 pass", "A 3 pass"]
  })
}

test "with no watches to be had, a file that was open is still taken after it's closed" {
  on_line(() => {
    main_host().edit_disk(disk => { disk.max_watches = 0 })
    _ = start_watcher()
    on_disk(() => {
      writer = io.open_to_write("in1/a")
      writer.add(curve_file(1))
      wait(30s)
      writer.close()
    })

    expect verdicts().is_empty()
    wait(1m)
    expect verdicts() == ["A 1 pass"]
  })
}

// The oldest file goes first, so one that was always due would use up its folder's turns.
test "a file that can't be taken isn't tried again and again" {
  file = each("tool,A\n", curve_file(1, "C"), curve_file(1))
  on_line(() => {
    _ = start_watcher()
    write_file("in1/a", file)
    wait(100ms)
    set_disk_fault(:full, optional: true)
    wait(1m)
    (_, busy) = sim.pause_at_file_operation(200, 1m, () => wait(10s), _ => true)
    expect busy is none and files_in("in1") == [file]
  })
}

test "bad files and a missing folder hold up nothing else, and the folder may come back" {
  on_line(() => {
    watcher = start_watcher()
    wait(1s)
    on_disk(() => io.remove("in2"))
    bad = ["", "a shopping list\n", curve_file(1, "C")]
    for index, file in bad { write_file("in1/{index}", file) }
    write_file("in1/good", curve_file(1))
    wait(1m)
    expect verdicts() == ["A 1 pass"] and files_in("in1") == bad
    for message in ["incomplete file", "invalid file", "unknown tool", "can't watch a folder"] {
      expect watcher.stderr().count(message) == 1
    }

    write_file("in2/back", curve_file(2))
    wait(11s)
    expect verdicts() == ["A 1 pass", "A 2 pass"]

    // It's watched again, so these don't wait for a scan.
    for cycle in 3..=4 {
      write_file("in2/next", curve_file(cycle))
      wait(1s)
      expect verdicts().size == cycle
    }
  })
}
