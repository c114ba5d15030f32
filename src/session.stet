// One run of the keeper: events come in on standard input, and each change of the display goes out
// on standard output.
import io
import sockets
import streams
import tasks
import ./budget { Optional }
import ./display { Display }
import ./event_line
import ./keeper { Keeper }
import ./ledger

// This is far longer than any event. It keeps noise with no newline from filling memory.
const max_line_bytes = 1024

// The wheels count as stopped after this long with no pulse.
const standstill_after = 2s

pub type Session {
  pub readonly keeper: Keeper,
  lines: streams.LineReader,
  shown: Display? = none,
  last_pulse: MonotonicTime? = none,  // This is none while the car stands still.
  pub readonly skipped_lines: Int = 0,
}

pub fn Session.new(take restored: Keeper) -> Session {
  Session { keeper: restored, lines: streams.LineReader.new(max_line_bytes) }
}

// Runs until the input ends or the task is canceled, and then saves what's left if the budget
// allows. A signal in `power_warnings` asks for that save early.
pub fn Session.run(edit self, power_warnings: sockets.SignalQueue) {
  @follow_input(power_warnings) catch io.Error(e) {
    // The trouble may be with the input or the display, and the distance can still be kept.
    if e.reason is not :canceled {
      @offer_save(:power_down)
      fail e
    }
  }

  @offer_save(:power_down)
  as_cleanup(() => @refresh_display())
}

fn Session.follow_input(edit self, power_warnings: sockets.SignalQueue) {
  while not tasks.is_canceled() {
    @refresh_display()
    timeout = @until_standstill()
    (input, warning) = tasks.race(() => Stdin.read(4096), () => power_warnings.next(timeout))
    match input {
      :ok(chunk) => @handle_input(chunk, is_last: false)
      :closed => return @handle_input([], is_last: true)
      :timed_out | :canceled => {}
      :failed(reason) => fail io.error("standard input", reason)
      :malformed => fail io.error("standard input", :other)
    }

    if warning is not none { @offer_save(:power_down) }
    if @until_standstill() == 0s {
      @last_pulse = none
      @offer_save(:standstill)
    }
  }
}

fn Session.until_standstill(self) -> Duration {
  last_pulse = @last_pulse else return forever
  max(last_pulse + standstill_after - Clock.monotonic(), 0s)
}

// A signal mustn't interrupt a save, or the write would be spent for nothing.
fn Session.offer_save(edit self, why: Optional) {
  tasks.uncanceled(forever, () => @keeper.offer_save(why))
}

fn Session.handle_input(edit self, take chunk: List<u8>, is_last: Bool) {
  // Nobody can read this input again, so only a save that fails may leave any of it unhandled.
  claim last Session.next_line returned false
    or any Keeper.handle(_, _) failed problem { problem is not ledger.Full(_) }
  claim after Session.next_line returned true { Session.handle_line called }

  // Printing fails if the display has gone, and also once the run has been asked to stop.
  var display_trouble: io.Error? = none
  while @next_line(edit chunk, is_last) {
    @handle_line()
    if display_trouble is none {
      @refresh_display() catch problem { display_trouble = problem }
    }
  }

  if display_trouble is some(problem) { fail problem }
}

// Returns false once the chunk has no more whole lines.
fn Session.next_line(edit self, edit chunk: List<u8>, is_last: Bool) -> Bool {
  loop {
    return @lines.next_from_buffer(edit chunk, is_last) catch _ {
      @skip_line("it's too long to be an event")
      continue
    }
  }
}

fn Session.handle_line(edit self) {
  // The keeper gets the line's event, once.
  claim after event_line.parse(_) returned some(found) { Keeper.handle(_, found) called }
  claim Keeper.handle.calls.size <= 1

  parsed = event_line.parse(@lines.line_with_ending()) catch e { return @skip_line(e.message) }
  event = parsed else return
  if event is :pulses(count) and count > 0 { @last_pulse = Clock.monotonic() }

  tasks.uncanceled(forever, () => @keeper.handle(event)) catch ledger.Full(_) {
    @skip_line("the total can't go that high")
  }
}

// One garbled line is no reason to stop counting.
fn Session.skip_line(edit self, why: LogLine) {
  Log.line("odometer: skipped line {@lines.number}: {why}")
  @skipped_lines += 1
}

fn Session.refresh_display(edit self) {
  claim never uses Stdout except [io.write_stdout]
  claim before io.write_stdout(line) { line == "{(old @keeper).display().line()}\n".bytes }
  claim if succeeds { @shown == @keeper.display() }
  claim if succeeds and old @shown != @shown { io.write_stdout returned _ }

  current = @keeper.display()
  if @shown == current { return }
  io.write_stdout("{current.line()}\n")
  @shown = current
}
