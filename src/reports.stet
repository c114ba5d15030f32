// A run's log. It goes to standard error like the usual one, which would block the whole program
// for as long as that's full.
import exec { Exec }
import net { Net }
import system
import tasks
import unix { Stderr }

// The count waits for a reader until it has taken nothing for this long.
const patience = 1s

// How long a slow reader of the last reports may hold up the exit.
const last_grace = 3s

pub port Reports {
  // Returns the stream and the next line, unless there's none or the reader is stuck.
  awaited() -> (net.ConnId, List<u8>)?

  // The reader has taken that much of the line, and is stuck unless that's all of it.
  finish_wait(taken: Size)
}

// `lines` are those that the reader has yet to take, and it may have had the start of the first.
pub shared type Backlog { stream: net.ConnId?, lines: List<List<u8>> = [], is_stuck: Bool = false }

pub fn Backlog.of_standard_error() -> Backlog {
  Backlog { stream: if Exec.standard_stream(:error) is :ok(stream) { stream } else { none } }
}

pub Backlog is Log {
  fn line(edit self, s: LogLine) { @post(s) }

  fn record(edit self, r: system.LogRecord) { @post(r.text()) }

  fn is_enabled(self, _level: system.LogLevel) -> Bool { true }
}

pub Backlog is Reports {
  fn awaited(edit self) -> (net.ConnId, List<u8>)? {
    @send_without_waiting()
    if @is_stuck { return none }
    (try @stream, copy try @lines.first())
  }

  fn finish_wait(edit self, taken: Size) { @is_stuck = not @advance(taken) }
}

fn Backlog.post(edit self, report: LogLine) {
  line = concat([report.unquoted(), "\n"])
  if @stream is none {
    _ = Stderr.write(line)
  } else {
    @lines.push(line)
    @send_without_waiting()
  }
}

fn Backlog.send_without_waiting(edit self) {
  stream = @stream else return
  while not @lines.is_empty() {
    :sent(taken) = Net.write_some(stream, @lines[0]) else return @lines.clear()
    if taken > 0 { @is_stuck = false }
    if not @advance(taken) { break }
  }

  // A reader that comes back gets the line that was on its way, so none is torn.
  if @is_stuck { @lines.truncate(1) }
}

// Drops what the reader has taken of the first line, and returns whether that was all of it.
fn Backlog.advance(edit self, taken: Size) -> Bool {
  @lines[0].remove_range(0, taken)
  if not @lines[0].is_empty() { return false }
  _ = @lines.remove(0)
  true
}

// Returns once the reader has taken every report, is stuck or has gone.
pub fn wait() {
  while Reports.awaited() is some((stream, line)) {
    (_, taken) = net.write_counted(stream, line, patience)
    Reports.finish_wait(taken)
  }
}

// The same, at the end of a run that may have been told to stop.
pub fn wait_at_exit() { tasks.uncanceled(last_grace, () => wait()) }
