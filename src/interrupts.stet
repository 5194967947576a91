// Ctrl-C and its like cancel the work before they end the program, so that a recording can remove
// its draft.
import sockets
import tasks

// Work that takes longer than this to stop is killed.
const grace = 5s

pub data Interrupted {}

// Returns the work's exit code. If a signal came, the program ends by that, as shells expect.
pub fn run(work: fn() -> u8) -> u8 {
  (exit_code, received) = sockets.until_signal([:int, :term, :hup], grace, work)
  if received is some(signal) { Signals.exit_with_signal(signal) }
  exit_code
}

// A signal is noticed only at a wait, so a long loop has to call this now and then.
pub fn check() {
  if not tasks.yield_now() { fail Interrupted {} }
}
