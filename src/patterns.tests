table Symbol | text: Str {
  star       | "*"
  letter     | "a"
  capital    | "A"
  accented   | "é"
  dot        | "."
  question   | "?"
  backslash  | "\\"
}

type Word = List<Symbol> where it.size <= 7

fn spell(word: [Symbol]) -> Text { word.map(symbol => symbol.text).join("") }

// A star stands for any run of characters, even none, and every other character for itself.
fn model_matches(pattern: [Symbol], name: [Symbol]) -> Bool {
  first = pattern.first() else return name.is_empty()
  if first is not :star {
    return name.first() == first and model_matches(pattern[1..], name[1..])
  }

  model_matches(pattern[1..], name) or (not name.is_empty() and model_matches(pattern, name[1..]))
}

fn ignores(pattern: Str, path: Str) -> Bool { Ignored { patterns: [pattern] }.has(path) }

test "matching agrees with a plain model" (pattern: Word, name: Word, run: Word) {
  // Few names match by chance, so the second is made to.
  for tried in [
    name[..],
    pattern.flat_map(symbol => if symbol is :star { run } else { [symbol] }),
  ] {
    expect ignores(spell(pattern), spell(tried)) == model_matches(pattern, tried)
  }
}

test "only a star is special" {
  expect ignores("[ab]\{c,d}\\?", "[ab]\{c,d}\\?")
  expect not ignores("[ab]", "a") and not ignores("\{c,d}", "c") and not ignores("\\*", "*")
}

test "the parts between stars can't overlap, or change places" {
  expect ignores("a*ab*ba*a", "aabbaa") and ignores("**", ".")
  expect not ignores("a*ab*ba*a", "aabaa") and not ignores("*a*b*", "ba")
}

test "only the last name in a path counts" {
  expect ignores("a*", "x/y/a.csv")
  expect not ignores("a*", "a/b.csv") and not ignores("*.log", "old.log/2.csv")
}

test "many stars cost little on a name that almost matches" {
  expect not ignores("{"*a".repeat(100)}*b*", "a".repeat(255))
}
