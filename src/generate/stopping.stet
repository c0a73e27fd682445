// Lets work clean up after itself when the program is asked to stop.
import error
import sockets
import tasks
import unix { SignalKind }

pub data Stopped { signal: SignalKind }

// Cancels the work at Ctrl-C, a request to terminate or a closed terminal, and fails once it has
// cleaned up. Work only notices at a wait, so keep long computations out of it.
//
// This isn't `sockets.until_signal`, which lets a second Ctrl-C cut the cleanup short.
pub fn at_signal(work: fn() fails error.Error) {
  sockets.receive_signals(not_ignored([:int, :term, :hup]), signals => {
    (failure, first) = tasks.race(() => failure_of(work), () => signals.next())
    if (first else signals.next(wait: 0s)) is some(signal) { fail Stopped { signal } }
    if failure is some(e) { fail e }
  })
}

fn failure_of(work: fn() fails error.Error) -> error.Error? {
  work() catch e { return e }
  none
}

// A run that was started to ignore a signal, as by nohup or a script's `&`, still does.
fn not_ignored(signals: [SignalKind]) -> List<SignalKind> {
  :held(level, caught) = Signals.catch(signals, mutes: false, ms: 5s.ms()) else return []
  if Signals.release(level, failed: false) is some(signal) { fail Stopped { signal } }
  caught
}
