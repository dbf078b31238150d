// Keeps a watch on whichever folder an export folder's path names. Linux doesn't say when that
// changes, as when a folder above it is replaced or a link is repointed, so this keeps asking.
import file_watch
import io
import logging
import tasks
import ./exports { Exports }
import ./lanes { scan_interval }
import ./stalls { check_interval }

// A watch waits this long between reports, or a busy writer would cause a turn for each write.
const gather_time = 10ms

// Returns once the task is canceled.
pub fn watch(export_index: Int, path: Path) {
  var last_named: io.Stat? = none
  while not tasks.is_canceled() {
    named = named_by(path)
    if named is not none {
      if last_named is not none and not is_same(named, last_named) {
        Exports.start_over(export_index)
      }

      last_named = named
    }

    tasks.cancel_when(
      () => { _ = tasks.sleep(watch_until_lost(export_index, path)) },
      () => wait_for_another(export_index, path, named),
    )
  }
}

// This shares the watch's thread, so it falls silent while any of the watch's calls is slow.
fn wait_for_another(export_index: Int, path: Path, named: io.Stat?) {
  while tasks.sleep(check_interval) is :woke and is_same(named_by(path), named) {
    Exports.hear_from_watch(export_index)
  }
}

fn named_by(path: Path) -> io.Stat? {
  tasks.uncanceled(forever, () => io.stat(path)) catch _ { none }
}

fn is_same(one: io.Stat?, other: io.Stat?) -> Bool {
  one?.device == other?.device and one?.inode == other?.inode
}

// Returns how long to wait before trying the same folder again.
fn watch_until_lost(export_index: Int, path: Path) -> Duration {
  var tree = tasks.uncanceled(forever, () => file_watch.watch_tree(path, [])) catch e {
    Exports.note_watch(export_index, e.unquoted())

    // Any other fault may take a walk of the whole tree to find.
    return if e.reason is :missing | :not_folder | :denied { check_interval } else { scan_interval }
  }

  Exports.note_watch(export_index, none)
  loop {
    changes = tree.next() catch e {
      logging.error("lost the watch on a folder", [("reason", "{e}")])
      return scan_interval
    } else return 0s

    has_ended = changes.any(change => change.kind is :watch_ended)
    Exports.notice(export_index, changes)
    if has_ended { return 0s }
    _ = tasks.sleep(gather_time)
  }
}
