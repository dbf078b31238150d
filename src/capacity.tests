import ./stalls { patience }

const eight = Capacity { max_busy: 8 }

// Has the job be late, and then has the export folder answer a probe.
fn pass_over(edit stalls: Stalls, id: Int) {
  began = MonotonicTime.distant_past()
  stalls.time_from(id, began)
  stalls.end(stalls.begin("", :probe), began + patience)
}

type Depth = Int where 1 <= it <= 5

test "however many jobs a slow subfolder is given, one outside it may begin" (depth: Depth) {
  are_passed_over = each(false, true)
  above = "a/".repeat(depth - 1)
  var stalls = Stalls.new()
  loop {
    folder = "{above}slow/{stalls.jobs.size}"
    if not eight.has_room(stalls, folder, :light) { break }
    id = stalls.begin("{folder}/file", :for_lane(folder, :light, :survey))
    if are_passed_over { pass_over(edit stalls, id) }
  }

  expect stalls.jobs.size == (if are_passed_over { max_jobs } else { 8 }) - depth
  for folder in ["{above}station", ""] { expect eight.has_room(stalls, folder, each(Load.all)) }
}

test "however many folders have a backlog, one that has none may begin" {
  var stalls = Stalls.new()
  while eight.has_room(stalls, "{stalls.jobs.size}", :heavy) {
    _ = stalls.begin("{stalls.jobs.size}/a", :for_lane("{stalls.jobs.size}", :heavy, :survey))
  }

  expect stalls.jobs.size == 4 and eight.has_room(stalls, "station", :light)
}
