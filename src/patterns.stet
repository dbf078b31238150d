// Which files in the export folders `--ignore` covers. Neither program mentions such a file if it
// isn't a complete curve.
import cli
import ./names

// The option's values.
pub type Patterns = List<cli.AnyText>
  where it.all(pattern => not pattern.text().is_empty() and not pattern.text().has('/')),
    "a pattern can't be empty, or have a /"

pub type Ignored { patterns: List<Text> }

pub fn Ignored.of(patterns: Patterns) -> Ignored {
  Ignored { patterns: patterns.map(pattern => pattern.text()) }
}

// `path` is a file's, below its export folder.
pub fn Ignored.has(self, path: Str) -> Bool {
  claim every at in 0..=path.size {
    name = path.bytes[at..]
    if (at == 0 or path[at - 1] == '/') and not name.has('/') {
      result == (not is_watchers_own(name) and any pattern in @patterns { fits(pattern, name) })
    }
  }

  (_, name) = names.split(path)

  // The watcher may have moved a curve there from a name that no pattern matches.
  not names.is_aside(name) and @patterns.any(pattern => matches(pattern, name))
}

spec fn is_watchers_own(name: [u8]) -> Bool {
  name.size == 28
    and name.starts_with(".curvewatch-")
    and every byte in name[12..] { '0' <= byte <= '9' or 'a' <= byte <= 'f' }
}

// What a pattern means: a star stands for any run of bytes, and any other byte for itself.
spec fn fits(pattern: [u8], name: [u8]) -> Bool {
  (literal, after_star) = pattern.cut('*')
  rest = after_star else return name == literal
  name.starts_with(literal) and any at in literal.size..=name.size { fits(rest, name[at..]) }
}

fn matches(pattern: [u8], name: [u8]) -> Bool {
  claim result == fits(pattern, name)

  (start, after_star) = pattern.cut('*')
  var parts = after_star else return name == start
  var rest = name.strip_prefix(start) else return false
  loop {
    invariant fits(pattern, name) == any at in 0..=rest.size { fits(parts, rest[at..]) }

    (part, later) = parts.cut('*')
    parts = later else return rest.ends_with(part)

    // The first place leaves the most for the later parts.
    at = rest.find_bytes(part) else return false
    rest = rest[at + part.size..]
  }
}
