const start = MonotonicTime.distant_past()

fn queue_up(light: [Str], heavy: [Str]) -> Visits {
  var visits = Visits.new(Capacity.among(1))
  for folder in heavy { visits.enqueue(folder, :heavy) }
  for folder in light { visits.enqueue(folder, :light) }
  visits
}

// Begins as many visits as it may, while this many jobs wait for the log.
fn order_of(take visits: Visits, queueing: Int) -> List<Text> {
  var stalls = Stalls.new(), order = List<Text>()
  for other in 0..queueing {
    _ = stalls.begin("{other}/a", :for_lane("{other}", :light, :survey))
  }

  while visits.begin_next(stalls, start) is some(folder) {
    visits.note_used(folder)
    order.push(folder)
  }

  order
}

test "light and heavy lanes alternate, and backlogs leave a place in the log's queue" {
  visits = queue_up(light: ["a", "b"], heavy: ["x", "y", "z"])
  expect order_of(visits, queueing: 1) == ["a", "x", "b", "y", "z"]
  expect order_of(visits, queueing: 2) == ["a", "x", "b"]
  expect order_of(visits, queueing: 3).is_empty()
}
