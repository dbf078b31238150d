// The calls that a worker is asked to make in an export folder, and what it can answer.
import io
import ./warnings { Complaint }

// `export_index` is the export folder's place on the command line.
pub data Job { export_index: Int, id: Int, name: Text, purpose: Purpose }

pub type Purpose =
  | for_lane(folder: Text, load: Load, action: Action)
  | probe  // to see whether the folder of this name answers

// A heavy lane is one with a backlog.
pub type Load = light | heavy

pub type Action =
  | look(awaits_close: Bool)  // at a name that has changed
  | list                      // a folder, to begin its scan
  | survey                    // one name of a scan
  | judge(seen: io.Stat)

pub type Answer =
  | looked(file: io.Stat, is_closed: Bool)
  | gone
  | listed(names: List<Text>)
  | no_folder
  | cant_list(Text)
  | found_file(io.Stat)
  | found_folder
  | found_fault(Text)
  | nothing
  | taken
  | changed
  | turned_down(Complaint)
  | put_off(Complaint)
