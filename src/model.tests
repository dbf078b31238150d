// The real main against a plain model of SPEC.md, on generated shifts at the line.
import io
import server/scenarios { HostProcess, read_file, start_command, wait, write_file }
import ./examples { curve_file }
import ./line { arguments, entries, files_in, on_disk, on_line }
import ./results { Entry }

with scenarios

table Place | path: Path {
  plain     | "in1/a.csv"
  hidden    | "in1/.b.tmp"
  nested    | "in1/station/A-1.curve"
}

table Joint    | tool: Str | cycle: Int {
  first        | "A"       | 1
  much_later   | "A"       | 1_000_001
  other_tool   | "B"       | 1
  unknown_tool | "C"       | 1
}

table Reading  | torque: Int | angle: Int {
  lowest_for_a | 2400        | 8000
  too_tight    | 2601        | 9000
  exact_for_b  | -500        | 9000
}

type State = whole | cut_short | miscounted
data Written { joint: Joint, reading: Reading, state: State }
type Step = write(Place, Written) | rename(Place, Place) | delete(Place) | kill_or_start
type Steps = List<Step> where it.size <= 16

fn Written.text(self) -> Text {
  file = curve_file(@joint.cycle, @joint.tool, @reading.torque, @reading.angle)
  match @state {
    :whole => file
    :cut_short => file[..file.size - 1]
    :miscounted => file.replace("samples,2", "samples,3")
  }
}

// Of all the places, these only match the hidden one's own name. The model takes no notice of them.
const patterns = "--ignore '*.tmp' --ignore 'station*' --ignore in1 --ignore a --ignore '*.CSV'"

data Judged { is_nested: Bool, verdict: Text, curve: Text }

fn is_nested(entry: Entry) -> Bool { entry.file.starts_with("in1/station/") }

type Model {
  joints: Set<Joint> = Set(),
  waiting: List<(Place, Written)> = [],  // oldest first
  judged: List<Judged> = [],
  archive: Set<Text> = Set(),
}

fn Model.delete(edit self, place: Place) { @waiting.retain(file => file.0 != place) }

// The oldest version in a folder wins there. Either folder may be first, so the log says which was.
fn Model.take_all(edit self, logged: [Entry]) {
  for (place, written) in copy @waiting {
    joint = written.joint
    if written.state != :whole or joint == :unknown_tool { continue }
    entry = logged.first_where(line => line.tool == joint.tool and line.cycle == u64(joint.cycle))
      else panic("a complete curve has no verdict")

    if is_nested(entry) == (place is :nested) and @joints.add(joint) {
      passes = (joint.tool == "A" and written.reading == :lowest_for_a)
        or (joint.tool == "B" and written.reading == :exact_for_b)

      verdict = "{joint.tool} {joint.cycle} {if passes { "pass" } else { "failed" }}"
      @judged.push(Judged { is_nested: place is :nested, verdict, curve: written.text() })
    }

    @archive.add(written.text())
    @delete(place)
  }
}

test "the log, the archive and the exports agree with a plain model" (steps: Steps) {
  set_time_limit(120s)
  command = each("", "{patterns} ", "--ignore '*' ") + arguments
  on_line(() => {
    on_disk(() => io.make_folders("in1/station"))
    var model = Model {}, watcher: HostProcess? = start_command(command)
    wait(1s)
    for step in steps {
      match step {
        :write(place, written) => {
          write_file(place.path.display(), written.text())
          model.delete(place)
          model.waiting.push((place, written))
        }
        :rename(from, to) => if from != to and model.waiting.any(file => file.0 == from) {
          on_disk(() => io.rename(from.path, to.path))
          model.delete(to)
          for edit file in model.waiting {
            if file.0 == from { file.0 = to }
          }
        }
        :delete(place) => {
          on_disk(() => io.remove(place.path))
          model.delete(place)
        }
        :kill_or_start => if watcher.take() is some(running) {
          running.signal(:kill)
        } else {
          watcher = start_command(command)
        }
      }

      wait(1s)
      if watcher is not none { model.take_all(entries()) }
      judged = entries().map(entry => Judged {
        is_nested: is_nested(entry),
        verdict: "{entry.tool} {entry.cycle} {entry.verdict}",
        curve: read_file("archive/{entry.archived_as}") else "",
      })

      expect judged.sorted_by(one => one.is_nested) == model.judged.sorted_by(one => one.is_nested)
      expect files_in("archive") == model.archive.keys().sorted()
      expect files_in("in1") == model.waiting.map(file => file.1.text()).sorted()
    }
  })
}
