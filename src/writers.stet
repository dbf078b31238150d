// Follows which of an export folder's files were written to and not closed since. Linux only tells
// a file's owner whether it's open, so for another user's files this is all there is to go on. It
// goes by events alone, since a listing can miss a file that's being renamed.
import system
import unix

pub type Writers { unclosed: Set<Text> = Set(), last_move: Move? = none }

// A rename that's carrying unclosed files. Each tail is what follows the renamed name in a file's
// path, so it's empty if the file itself was renamed.
data Move { id: Int, tails: List<Text> }

pub fn Writers.new() -> Writers { Writers {} }

pub fn Writers.notice(edit self, change: unix.Change) {
  // When a folder arrives, the watch makes up a write and a close for each of its files.
  if change.was_listed { return }
  name = system.decode_file_name(change.name)
  match change.kind {
    :written => @unclosed.add(name)
    :created | :closed_after_write | :removed => @forget(name)
    :moved_away => @move_away(name, change)
    :moved_here => {
      @forget(name)
      if @last_move is some(move) and move.id == change.move_id {
        for tail in move.tails { @unclosed.add("{name}{tail}") }
      }
    }
    :metadata_changed | :watch_ended | :events_lost | :unreadable => {}
  }
}

fn Writers.move_away(edit self, name: Str, change: unix.Change) {
  var tails = List<Text>()
  if @unclosed.has(name) { tails.push("") }
  if change.is_folder {
    for file in @unclosed {
      if file.strip_prefix("{name}/") is some(below) { tails.push("/{below}") }
    }
  }

  for tail in tails { @forget("{name}{tail}") }
  if not tails.is_empty() { @last_move = Move { id: change.move_id, tails } }
}

pub fn Writers.awaits_close(self, name: Str) -> Bool { @unclosed.has(name) }

pub fn Writers.forget(edit self, name: Str) { _ = @unclosed.swap_remove(name) }
