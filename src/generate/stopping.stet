// Lets work clean up after itself when the program is asked to stop.
import error
import sockets
import tasks
import unix { SignalKind }

// How long the program has to exit if a signal comes while `not_ignored` holds it. Nothing has been
// written by then, so any short time would do, and this is the runtime's own default.
const grace_period = 5s

pub data Stopped { signal: SignalKind }

// Cancels the work at Ctrl-C, a request to terminate or a closed terminal, and fails once it has
// cleaned up. Work only notices at a wait, so keep long computations out of it.
//
// This isn't `sockets.until_signal`, which lets a second Ctrl-C cut the cleanup short.
pub fn at_signal(work: fn() fails error.Error) {
  sockets.receive_signals(not_ignored([:int, :term, :hup]), signals => {
    (failure, first) = tasks.race(() => failure_of(work), () => signals.next())
    if (first else signals.next(wait: 0s)) is some(signal) { fail Stopped { signal } }
    if failure is some(e) { fail e }
  })
}

fn failure_of(work: fn() fails error.Error) -> error.Error? {
  work() catch e { return e }
  none
}

// A run that was started to ignore a signal, as by nohup or a script's `&`, should still ignore it,
// but `receive_signals` would catch it. `Signals.catch` leaves such signals out and lists the rest,
// so this catches them just to get that list, and releases them at once.
fn not_ignored(signals: [SignalKind]) -> List<SignalKind> {
  :held(level, caught) = Signals.catch(signals, mutes: false, ms: grace_period.ms()) else return []
  if Signals.release(level, failed: false) is some(signal) { fail Stopped { signal } }
  caught
}
