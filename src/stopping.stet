// Ends the watcher at a signal. The files in hand may finish first, but one that's stuck can't be
// waited for.
import io
import sockets
import tasks
import unix

const stop_signals: List<unix.SignalKind> = [:int, :term, :hup]

// How long a signal waits for the files in hand.
const grace = 10s

// The runtime has a grace of its own, which ends in a dump of its stacks, so ours has to end first.
const runtime_grace = grace + 500ms

const run_ended = tasks.Notify.new()

// A signal cancels `run`, and the program then ends by that signal once main returns.
pub fn run_until_signal(run: fn() -> u8) -> u8 {
  (exit_code, received) =
    sockets.until_signal(stop_signals, runtime_grace, () => run_within_grace(run))

  if received is some(signal) { Signals.exit_with_signal(signal) }
  exit_code
}

// `until_signal` only says which signal came once the run has ended, so this listens as well.
fn run_within_grace(run: fn() -> u8) -> u8 {
  sockets.receive_signals(
    stop_signals,
    signals => tasks.cancel_when(
      () => {
        exit_code = run()
        run_ended.wake_all()
        exit_code
      },
      () => enforce_grace(signals),
    ),
  )
}

// Ends the program if the run outlasts a signal's grace.
fn enforce_grace(signals: sockets.SignalQueue) {
  run_ended.watch(ended => {
    _ = tasks.sleep(forever)  // A signal cancels this, and so does the end of the run.
    tasks.uncanceled(forever, () => {
      signal = latest_of(signals) else return
      if ended.wait(grace) is not :woke { give_up(signal) }
    })
  })
}

// The queue also has any earlier signal that the program was started to ignore.
fn latest_of(signals: sockets.SignalQueue) -> unix.SignalKind? {
  var latest = try signals.next(wait: 0s)
  while signals.next(wait: 0s) is some(later) { latest = later }
  latest
}

fn give_up(signal: unix.SignalKind) {
  // Despite its name, this returns. It only has the quit end by the signal, and not with its code.
  Signals.exit_with_signal(signal)
  tasks.quit(report_unfinished())
}

pub fn report_unfinished() -> u8 { io.report(1, "curvewatch: stopped with work unfinished") }
