// A name is a path below an export folder, whose own name is "".

pub fn is_below(name: Str, folder: Str) -> Bool {
  if folder.is_empty() { return not name.is_empty() }
  name.starts_with(folder) and name.get(folder.size) == '/'
}

pub fn is_within(name: Str, folder: Str) -> Bool { name == folder or is_below(name, folder) }

pub fn parent(name: Str) -> Str? {
  if name.is_empty() { return none }
  (folder, last) = name.cut_last('/')
  if last is none { "" } else { folder }
}

// How many subfolders hold both of these folders, or are them.
pub fn shared_depth(one: Str, other: Str) -> Int {
  var folder = one
  while not is_within(other, folder) { folder = parent(folder) else "" }
  if folder.is_empty() { 0 } else { folder.count("/") + 1 }
}
