import ./names { is_within, shared_depth }

table Folder | name: Str {
  top        | ""
  a          | "a"
  ab         | "ab"
  a_x        | "a/x"
  a_y        | "a/y"
  b_x_y      | "b/x/y"
}

fn Turns.take_first(edit self) -> Text {
  name = @first(_ => true) else panic("one is waiting")
  @remove(name)
  name
}

test "a subfolder with many folders below it gets no more turns than its neighbor" {
  var turns = Turns.new(), order = List<Text>()
  for name in ["line/busy/1", "line/busy/2", "line/busy/3", "line/station"] { turns.add(name) }
  for _ in 0..5 {
    name = turns.take_first()
    turns.add(name)
    order.push(name.trim_prefix("line/"))
  }

  expect order == ["busy/1", "station", "busy/2", "station", "busy/3"]
}

test "a turn is found exactly when an open folder is waiting" (steps: List<Folder?>, shut: Folder) {
  var turns = Turns.new(), waiting = Set<Text>()
  for step in steps {
    if step is some(folder) {
      if waiting.add(folder.name) { turns.add(folder.name) }
    } else if turns.first(name => name != shut.name) is some(name) {
      expect waiting.swap_remove(name) and not is_within(name, shut.name)
      turns.remove(name)
    } else {
      expect waiting.all(name => is_within(name, shut.name))
    }
  }

  while not waiting.is_empty() { expect waiting.swap_remove(turns.take_first()) }
  expect turns.queues.is_empty()
}

expect shared_depth("", "a") == 0 and shared_depth("a", "ab") == 0 and shared_depth("a", "a") == 1
expect shared_depth("a/x", "a/y/z") == 1 and shared_depth("a/x/y", "a/x") == 2
