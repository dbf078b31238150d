// Reads the results log for a report, while a watcher may be adding to it.
import file_details
import io
import ../results { Entry, Untrusted, is_torn, read_entry }

// The log as a report found it. If its last line is a verdict, `last` has that line's place and
// bytes.
pub type Snapshot { pub readonly entries: List<Entry>, file: io.File, last: (Size, List<u8>)? }

// This takes no lock, so a report can't hold up a verdict even if it's suspended. That's safe
// because a watcher only ever changes the last line, which is read all at once.
pub fn Snapshot.of(path: Path) -> Snapshot {
  file = file_details.open_regular_file(path)
  (last_at, last) = read_last_line(file)
  var reader = file.reader(max_bytes: last_at), entries = List<Entry>(), at = 0
  while reader.read_until('\n') is some(line) {
    entries.push(read_entry(line) else fail Untrusted.damaged(at))
    at += line.size + 1
  }

  if at != last_at { fail file.error(:changed) }
  (line, ending) = last.cut('\n')
  if read_entry(line) is some(entry) {
    entries.push(entry)
    return Snapshot { entries, file, last: (last_at, last) }
  }

  if not is_torn(line, has_ending: ending is not none) { fail Untrusted.damaged(at) }
  Snapshot { entries, file, last: none }
}

// Returns the entries, without the last if a watcher has since failed to sync it and taken it back.
pub fn Snapshot.confirm(take self) -> List<Entry> {
  Snapshot { entries, file, last } = take self
  var kept = entries
  if last is some((at, line)) and file.read_exact(at, line.size) != line { _ = kept.pop() }
  kept
}

// Returns where the line begins, and its bytes with any line ending.
fn read_last_line(file: io.File) -> (Size, List<u8>) {
  var reach = 4096
  loop {
    size = file.size()
    from = max(size - reach, 0)
    tail = file.read_exact(from, size - from) else continue  // A watcher has just cut it.
    if (tail.strip_suffix("\n") else tail).find_last('\n') is some(at) {
      return (from + at + 1, tail[at + 1..])
    }

    if from == 0 { return (0, tail) }
    reach *= 2
  }
}
