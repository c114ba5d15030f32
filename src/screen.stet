// Passes readings to the display on standard output, without letting it hold up the count. They're
// printed by a task of their own, since a write that's interrupted can leave part of a line.
import io
import tasks
import ./display { Display }

// The count waits for a display until it has taken nothing for this long.
const patience = 1s

const changed = tasks.Notify.new()

pub shared port Screen = Mailbox { post, begin, finish, mark_stuck, is_behind, is_stuck, trouble }

type Printer = idle | printing | stuck | failed(io.Error)

// It holds just the newest reading. `begun` is the last reading that the printer took.
pub type Mailbox { newest: Display? = none, begun: Display? = none, printer: Printer = :idle }

pub fn Mailbox.new() -> Mailbox { Mailbox {} }

// This replaces any reading that the printer hasn't taken.
fn Mailbox.post(edit self, reading: Display) {
  claim @newest == reading

  if @newest == reading { return }
  @newest = reading
  changed.wake_all()
}

// Returns the reading to print next, if there is one.
fn Mailbox.begin(edit self) -> Display? {
  claim result == old (if @printer is :idle and @newest != @begun { @newest } else { none })

  if @printer is not :idle or @newest == @begun { return none }
  (@begun, @printer) = (@newest, :printing)
  @begun
}

fn Mailbox.finish(edit self, take trouble: io.Error?) {
  @printer = if trouble is some(problem) { :failed(problem) } else { :idle }
  changed.wake_all()
}

fn Mailbox.mark_stuck(edit self) {
  if @printer is :printing { @printer = :stuck }
}

// Whether a display that's still there has yet to take the newest reading.
fn Mailbox.is_behind(self) -> Bool {
  match @printer {
    :idle => @newest != @begun
    :printing | :stuck => true
    :failed(_) => false
  }
}

fn Mailbox.is_stuck(self) -> Bool { @printer is :stuck }

fn Mailbox.trouble(self) -> io.Error? {
  if @printer is :failed(problem) { problem } else { none }
}

// Runs until it's canceled.
pub fn print_readings() {
  claim never uses Stdout except [io.write_stdout]
  claim before io.write_stdout(line) {
    last Screen.begin() returned some(reading) and line == "{reading.line()}\n".bytes
  }

  loop {
    if Screen.begin() is some(reading) {
      var trouble: io.Error? = none
      io.write_stdout("{reading.line()}\n") catch problem { trouble = problem }
      Screen.finish(trouble)
    } else if changed.wait() is not :woke {
      return
    }
  }
}

// Returns once the display has taken that reading, is stuck or has gone.
pub fn show(reading: Display) {
  Screen.post(reading)
  while Screen.is_behind() and not Screen.is_stuck() {
    if changed.wait(patience) is not :woke { Screen.mark_stuck() }
  }

  // The printer needs a turn to find out that the display is reading again.
  if Screen.is_stuck() { _ = tasks.yield_now() }
}

pub fn wait_while_behind() {
  _ = changed.wait_until(forever, () => not Screen.is_behind())
}

pub fn wait_until_gone() {
  _ = changed.wait_until(forever, () => Screen.trouble() is not none)
}
