// A queue of one export folder's folders. Each folder shares its turns evenly among its subfolders
// and itself, so a subfolder gets no more by having many folders below it.
import ./names { parent }

// For each folder with any waiting at or below it, its own name if it's waiting, and those
// subfolders that have any.
pub type Turns { queues: Map<Text, Deque<Text>> = Map() }

pub fn Turns.new() -> Turns { Turns {} }

// The folder mustn't be waiting already.
pub fn Turns.add(edit self, name: Str) {
  var entry = name, folder = name
  loop {
    was_waiting = @queues.has(folder)
    @queues.get_or_insert(folder, Deque.of([])).push_back(entry)
    if was_waiting { return }
    entry = folder
    folder = parent(folder) else return
  }
}

// The folder whose turn it is. If a folder isn't open, all that's below it is passed over too.
pub fn Turns.first(self, is_open: fn(Str) -> Bool) -> Text? {
  if not @queues.has("") or not is_open("") { return none }
  var trail: List<(Str, Int)> = [("", 0)]  // Each folder on the way down, and its next entry.
  while trail.pop() is some((folder, at)) {
    entry = @queues[folder].get(at) else continue
    if entry == folder { return entry }
    trail.push((folder, at + 1))
    if is_open(entry) { trail.push((entry, 0)) }
  }

  none
}

// The folder has had its turn, and so has each one above it.
pub fn Turns.remove(edit self, name: Str) {
  var entry = name, folder = name, has_more = false
  loop {
    edit queue = @queues[folder]
    var at = 0
    while queue[at] != entry { at += 1 }
    moved = queue.remove(at)
    if has_more { queue.push_back(moved) }
    has_more = not queue.is_empty()
    if not has_more { _ = @queues.swap_remove(folder) }
    entry = folder
    folder = parent(folder) else return
  }
}
