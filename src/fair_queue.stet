// A queue of one export folder's folders. Each folder serves its subfolders and itself in rotation,
// so a subfolder isn't served more often for having many folders below it.
import ./names { parent }

// For each folder with any waiting at or below it, its own name if it's waiting, and those
// subfolders that have any.
pub type FairQueue { queues: Map<Text, Deque<Text>> = Map() }

pub fn FairQueue.new() -> FairQueue { FairQueue {} }

// The folder mustn't be waiting already.
pub fn FairQueue.add(edit self, name: Str) {
  var entry = name, folder = name
  loop {
    was_waiting = @queues.has(folder)
    @queues.get_or_insert(folder, Deque.of([])).push_back(entry)
    if was_waiting { return }
    entry = folder
    folder = parent(folder) else return
  }
}

// The folder to serve next. If a folder can't be served, all that's below it is skipped too.
pub fn FairQueue.first(self, can_serve: fn(Str) -> Bool) -> Text? {
  if not @queues.has("") or not can_serve("") { return none }
  var trail: List<(Str, Int)> = [("", 0)]  // Each folder on the way down, and its next entry.
  while trail.pop() is some((folder, at)) {
    entry = @queues[folder].get(at) else continue
    if entry == folder { return entry }
    trail.push((folder, at + 1))
    if can_serve(entry) { trail.push((entry, 0)) }
  }

  none
}

// The folder has been served, and so has each one above it.
pub fn FairQueue.remove(edit self, name: Str) {
  var entry = name, folder = name, has_more = false
  loop {
    edit queue = @queues[folder]
    var at = 0
    while queue[at] != entry { at += 1 }
    moved = queue.remove(at)
    if has_more { queue.push_back(moved) }
    has_more = not queue.is_empty()
    if not has_more { _ = @queues.swap_remove(folder) }
    entry = folder
    folder = parent(folder) else return
  }
}
