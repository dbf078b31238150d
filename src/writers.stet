// Follows which of an export folder's files were written to and not closed since. Linux only tells
// a file's owner whether it's open, so for another user's files this is all there is to go on. It
// goes by events alone, since a listing can miss a file that's being renamed.
import system
import unix

pub type Writers { unclosed: Map<Text, Writing> = Map(), last_move: Move? = none }

// `since` is its first write.
data Writing { since: MonotonicTime, is_reported: Bool = false }

// A rename that's carrying unclosed files. Each tail is what follows the renamed name in a file's
// path, so it's empty if the file itself was renamed.
data Move { id: Int, tails: List<(Text, Writing)> }

pub fn Writers.new() -> Writers { Writers {} }

pub fn Writers.notice(edit self, change: unix.Change, now: MonotonicTime) {
  // When a folder arrives, the watch makes up a write and a close for each of its files.
  if change.was_listed { return }
  name = system.decode_file_name(change.name)
  match change.kind {
    :written => _ = @unclosed.get_or_insert(name, Writing { since: now })
    :created | :closed_after_write | :removed => @forget(name)
    :moved_away => @move_away(name, change)
    :moved_here => {
      @forget(name)
      if @last_move is some(move) and move.id == change.move_id {
        for (tail, writing) in move.tails { @unclosed["{name}{tail}"] = writing }
      }
    }
    :metadata_changed | :watch_ended | :events_lost | :unreadable => {}
  }
}

fn Writers.move_away(edit self, name: Str, change: unix.Change) {
  var tails = List<(Text, Writing)>()
  if @unclosed.get(name) is some(writing) { tails.push(("", writing)) }
  if change.is_folder {
    for file, writing in @unclosed {
      if file.strip_prefix("{name}/") is some(below) { tails.push(("/{below}", writing)) }
    }
  }

  for (tail, _) in tails { @forget("{name}{tail}") }
  if not tails.is_empty() { @last_move = Move { id: change.move_id, tails } }
}

pub fn Writers.awaits_close(self, name: Str) -> Bool { @unclosed.has(name) }

pub fn Writers.forget(edit self, name: Str) { _ = @unclosed.swap_remove(name) }

// The files that have had no close since a write at or before `time`, and haven't been reported.
pub fn Writers.unclosed_since(self, time: MonotonicTime) -> List<Text> {
  @unclosed.filter_map((name, writing) => {
    if writing.since <= time and not writing.is_reported { name } else { none }
  })
}

pub fn Writers.mark_reported(edit self, name: Str) { @unclosed[name].is_reported = true }
