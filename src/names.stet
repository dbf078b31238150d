// A name is a path below an export folder, whose own name is "".
import codec

pub fn is_below(name: Str, folder: Str) -> Bool {
  if folder.is_empty() { return not name.is_empty() }
  name.starts_with(folder) and name.get(folder.size) == '/'
}

pub fn is_within(name: Str, folder: Str) -> Bool { name == folder or is_below(name, folder) }

// Returns the folder that a name is in, and its last part.
pub fn split(name: Str) -> (Str, Str) {
  (before_slash, after_slash) = name.cut_last('/')
  if after_slash is some(last) { (before_slash, last) } else { ("", name) }
}

pub fn join(folder: Str, last: Str) -> Text {
  if folder.is_empty() { last } else { "{folder}/{last}" }
}

pub fn parent(name: Str) -> Str? {
  if name.is_empty() { none } else { split(name).0 }
}

// How many subfolders hold both of these folders, or are them.
pub fn shared_depth(one: Str, other: Str) -> Int {
  var folder = one
  while not is_within(other, folder) { folder = parent(folder) else "" }
  if folder.is_empty() { 0 } else { folder.count("/") + 1 }
}

const aside_prefix = ".curvewatch-"

// A new name in the same folder, for a file that the watcher is about to remove.
pub fn aside_from(name: Str) -> Text {
  join(split(name).0, "{aside_prefix}{codec.hex(Random.bytes(8))}")
}

// Whether a name from `aside_from` could have this last part.
pub fn is_aside(last: Str) -> Bool {
  digits = last.strip_prefix(aside_prefix) else return false
  digits.size == 16 and digits.bytes.all(digit => digit is '0'..='9' | 'a'..='f')
}
