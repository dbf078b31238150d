import ./names { is_within, shared_depth }

table Folder | name: Str {
  top        | ""
  a          | "a"
  ab         | "ab"
  a_x        | "a/x"
  a_y        | "a/y"
  b_x_y      | "b/x/y"
}

fn FairQueue.take_first(edit self) -> Text {
  name = @first(_ => true) else panic("one is waiting")
  @remove(name)
  name
}

test "a subfolder with many folders below it is served no more often than its neighbor" {
  var queue = FairQueue.new(), order = List<Text>()
  for name in ["line/busy/1", "line/busy/2", "line/busy/3", "line/station"] { queue.add(name) }
  for _ in 0..5 {
    name = queue.take_first()
    queue.add(name)
    order.push(name.trim_prefix("line/"))
  }

  expect order == ["busy/1", "station", "busy/2", "station", "busy/3"]
}

test "one is served exactly when an open folder is waiting" (steps: List<Folder?>, shut: Folder) {
  var queue = FairQueue.new(), waiting = Set<Text>()
  for step in steps {
    if step is some(folder) {
      if waiting.add(folder.name) { queue.add(folder.name) }
    } else if queue.first(name => name != shut.name) is some(name) {
      expect waiting.swap_remove(name) and not is_within(name, shut.name)
      queue.remove(name)
    } else {
      expect waiting.all(name => is_within(name, shut.name))
    }
  }

  while not waiting.is_empty() { expect waiting.swap_remove(queue.take_first()) }
  expect queue.queues.is_empty()
}

expect shared_depth("", "a") == 0 and shared_depth("a", "ab") == 0 and shared_depth("a", "a") == 1
expect shared_depth("a/x", "a/y/z") == 1 and shared_depth("a/x/y", "a/x") == 2
