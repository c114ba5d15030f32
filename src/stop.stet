// Turns a request to stop into something that a run can ask about and wait for. As a cancel, it
// would spoil the reads, saves and prints that the run still has to make.
import tasks

const requested = tasks.Notify.new()

pub shared port Stop = Request { note, time }

pub data Request { at: MonotonicTime? = none }

fn Request.note(edit self, now: MonotonicTime) {
  @at = now
  requested.wake_all()
}

fn Request.time(self) -> MonotonicTime? { @at }

// This runs in a task of its own, which takes the cancel in place of the run.
pub fn watch() {
  _ = tasks.sleep(forever)
  Stop.note(Clock.monotonic())
}

// How long ago the stop was requested, if it has been.
pub fn age() -> Duration? {
  _ = tasks.yield_now()  // A signal only arrives at a wait.
  Stop.time().map(at => Clock.monotonic() - at)
}

// Waits until the request is that old.
pub fn wait(delay: Duration = 0s) {
  _ = requested.wait_until(forever, () => Stop.time() is not none)
  if age() is some(passed) and passed < delay { _ = tasks.sleep(delay - passed) }
}
