// Tools and curves that the tests share, and a way to read them back.
import io
import json
import ./verdicts { Tools }

pub const tools_json = """
  \{"A": \{"torque": \{"min": 2400, "max": 2600}, "angle": \{"min": 8000, "max": 10000}},
   "B": \{"torque": \{"min": -500, "max": -500}, "angle": \{"min": 0, "max": 9000}}}
  """

pub fn tools() -> Tools { json.decode<Tools>(tools_json) }

// By default, it's a curve that tool A passes.
pub fn curve_file(cycle: Int, tool: Str = "A", torque: Int = 2500, angle: Int = 9000) -> Text {
  "tool,{tool}\ncycle,{cycle}\ntorque,angle\n10,20\n{torque},{angle}\nsamples,2\n"
}

// The contents of every file below a folder, sorted.
pub fn read_tree(folder: Path) -> List<Text> {
  files = io.walk(folder, _ => true).filter(entry => entry.stat.kind is :file)
  files.map(file => io.read_text(file.path)).sorted()
}
