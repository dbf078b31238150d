// Lets a test act just before each of a program's file calls, in one run for each.
import sim

// No test has the program make as many calls as this. `interrupt` fails if one does.
pub table Program | max_calls: Int {
  watcher         | 200
  report          | 30
}

pub data FileCall { program: Program, number: Int }

pub fn each_file_call(program: Program) -> FileCall {
  FileCall { program, number: each(1..=program.max_calls) }
}

// Runs `scene`, and pauses the program for `act` just before this call. The second result is none
// if the scene ends sooner.
pub fn FileCall.interrupt<A, B>(
  self,
  scene: concurrent fn() -> A,
  act: concurrent fn() -> B,
) -> (A, B?) {
  (outcome, acted) = sim.pause_at_file_operation(@number, 1m, scene, _ => act())
  if @number == 1 { expect acted is not none }
  if @number == @program.max_calls { expect acted is none }  // So no call was left out.
  (outcome, acted)
}
