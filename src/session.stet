// One run of the keeper: events come in on standard input, and each change of the display goes out
// on standard output.
import io
import sockets
import streams
import system
import tasks
import ./display
import ./event_line
import ./keeper { Keeper }
import ./ledger
import ./reports
import ./screen { Screen }
import ./slot_file { SlotFile }
import ./stop { Stop }
import ./wording

// This is far longer than any event. It keeps noise with no newline from filling memory.
const max_line_bytes = 1024

const chunk_bytes = 4096

// The wheels count as stopped after this long with no pulse.
const standstill_after = 2s

// A stop can only tell that no input is waiting by a read that doesn't answer, and after a signal
// any read takes a millisecond. Once one has come up short, the next gets only that long, so that a
// sensor which goes on sending can't hold the stop up.
const read_time = 20ms
const short_read_time = 1ms

// How long after a request to stop input is still read, and the display may still take a reading.
const input_grace = 3s
const display_grace = 5s

type Session {
  keeper: Keeper,
  lines: streams.LineReader,
  last_pulse: MonotonicTime? = none,  // This is none while the car stands still.
  has_warned: Bool = false,
  skipped_lines: Int = 0,
  is_overdue: Bool = false,  // Input was still waiting when a stop's time ran out.
}

fn Session.new(take restored: Keeper) -> Session {
  Session { keeper: restored, lines: streams.LineReader.new(max_line_bytes) }
}

// Makes the run and its closing reports, and returns the exit code.
pub fn follow_events(take restored: Keeper, power_warnings: sockets.SignalQueue) -> u8 {
  // An exit code of 0 means that every reset, service and tire change was saved in the end.
  claim if result == 0 {
    Session.run returned _
      and after Session.run(_, _) returned _ {
        last Keeper.unsaved(_) returned names and names.is_empty()
      }
  }

  // No save gets past the warning of wear.
  claim never uses SlotFile.write except [Session.respond_to]

  var drive = Session.new(restored)
  drive.warn_of_wear()

  // A failure is reported here, since the closing reports follow it.
  exit_code = wording.report_failure(() => {
    drive.run(power_warnings)
    if drive.skipped_lines > 0 or drive.is_overdue { 1 } else { 0 }
  })

  drive.warn_of_wear()  // A save that failed may have retired slots.
  unsaved = drive.keeper.unsaved()
  if unsaved.is_empty() { return exit_code }
  io.report(max(exit_code, 1), "odometer: not saved: {system.unquoted_line(unsaved.join(", "))}")
}

// Runs until the input ends, or until the task has been canceled and no input is waiting. It then
// saves what's left if the budget allows. A signal in `power_warnings` asks for that save early.
fn Session.run(edit self, power_warnings: sockets.SignalQueue) {
  with Stop = stop.Request {}, Screen = screen.Mailbox.new() {
    tasks.cancel_when(
      () => tasks.uncanceled(forever, () => {
        tasks.cancel_when(() => @run_to_end(power_warnings), () => screen.print_readings())
      }),
      () => stop.watch(),
    )
  }
}

fn Session.run_to_end(edit self, power_warnings: sockets.SignalQueue) {
  @follow_input(power_warnings) catch io.Error(e) {
    // The trouble may be with the input, and the distance can still be kept.
    @make_last_save()
    fail e
  }

  @make_last_save()
  @refresh_display()
  tasks.cancel_when(() => screen.wait_while_behind(), () => stop.wait(display_grace))
  if Screen.trouble() is some(problem) { fail problem }
  if Screen.is_behind() { fail io.error("standard output", :canceled) }
}

fn Session.follow_input(edit self, power_warnings: sockets.SignalQueue) {
  loop {
    @refresh_display()
    if stop.age() is not none { return @handle_waiting_input() }
    if Screen.trouble() is not none { return }

    timeout = @until_standstill()
    (_, _, warning, input) = tasks.race(
      () => stop.wait(),
      () => screen.wait_until_gone(),
      () => power_warnings.next(timeout),
      () => Stdin.read(chunk_bytes),
    )
    if input is :closed { return @handle_input([], is_last: true) }
    if take chunk_from(input) is some(chunk) { @handle_input(chunk, is_last: false) }

    if warning is not none { @respond_to(:power_warning) }
    if @until_standstill() == 0s {
      @last_pulse = none
      @respond_to(:standstill)
    }
  }
}

fn Session.handle_waiting_input(edit self) {
  // Input is only left behind if that's reported.
  claim if succeeds {
    @is_overdue or (last Stdin.read(_) returned input and input is not :ok(_))
  }

  var timeout = read_time
  while not @is_overdue {
    // A race starts the read first. A deadline could pass on a busy machine before it was tried.
    (_, input) = tasks.race(() => tasks.sleep(timeout), () => Stdin.read(chunk_bytes))
    chunk = chunk_from(input) else return @handle_input([], is_last: true)
    timeout = if chunk.size < chunk_bytes { short_read_time } else { read_time }
    @check_overdue()
    @handle_input(chunk, is_last: false)
  }
}

// Returns none if the input has ended, or if nothing came in time.
fn chunk_from(take input: Stdin.read) -> List<u8>? {
  match take input {
    :ok(chunk) => chunk
    :closed | :timed_out | :canceled => none
    :failed(reason) => fail io.error("standard input", reason)
    :malformed => fail io.error("standard input", :other)
  }
}

// This is called whenever there's input to handle.
fn Session.check_overdue(edit self) {
  if not @is_overdue and stop.age() is some(age) and age >= input_grace {
    Log.line("odometer: input was still waiting three seconds after the stop")
    @is_overdue = true
  }
}

fn Session.until_standstill(self) -> Duration {
  last_pulse = @last_pulse else return forever
  max(last_pulse + standstill_after - Clock.monotonic(), 0s)
}

fn Session.handle_input(edit self, take chunk: List<u8>, is_last: Bool) {
  // Nobody can read this input again, so only a save that fails may leave any of it unhandled.
  claim last Session.next_line returned false
    or any Keeper.handle(_, _) failed problem { problem is not ledger.Full(_) }
  claim after Session.next_line returned true { Session.handle_line called }
  claim after Keeper.enter(_, _) returned _ { Keeper.catch_up called }

  while @next_line(edit chunk, is_last) {
    invariant @is_overdue or Keeper.enter never called

    @check_overdue()
    @respond_to(:line)
    @refresh_display()
  }

  if @is_overdue { @respond_to(:overdue_lines) }
}

// Returns false once the chunk has no more whole lines.
fn Session.next_line(edit self, edit chunk: List<u8>, is_last: Bool) -> Bool {
  loop {
    return @lines.next_from_buffer(edit chunk, is_last) catch _ {
      @skip_line("it's too long to be an event")
      continue
    }
  }
}

fn Session.handle_line(edit self) {
  // The keeper gets the line's event, once.
  claim after event_line.parse(_) returned some(found) {
    if old @is_overdue { Keeper.enter(_, found) called } else { Keeper.handle(_, found) called }
  }

  claim Keeper.handle.calls.size + Keeper.enter.calls.size <= 1

  parsed = event_line.parse(@lines.line_with_ending()) catch e { return @skip_line(e.message) }
  event = parsed else return
  if event is :pulses(count) and count > 0 { @last_pulse = Clock.monotonic() }

  // A save for each line that's left could take so long that the program is killed.
  (if @is_overdue { @keeper.enter(event) } else { @keeper.handle(event) }) catch ledger.Full(_) {
    @skip_line("the total can't go that high")
  }
}

// One garbled line is no reason to stop counting.
fn Session.skip_line(edit self, why: LogLine) {
  Log.line("odometer: skipped line {@lines.number}: {why}")
  @skipped_lines += 1
  @wait_for_reports()
}

// A stop that has run out of time saves first, however slow their reader is.
fn Session.wait_for_reports(self) {
  if not @is_overdue { reports.wait() }
}

fn Session.make_last_save(edit self) {
  @respond_to(:end_of_run)
  if @keeper.has_last_part() {
    Log.line("odometer: no spare write for the last part of a step")
  }
}

// All that can lead to a save. `overdue_lines` are those that were counted without one.
type Occasion = line | overdue_lines | standstill | power_warning | end_of_run

fn Session.respond_to(edit self, occasion: Occasion) {
  match occasion {
    :line => @handle_line()
    :overdue_lines => @keeper.catch_up()
    :standstill => @keeper.offer_save(:standstill)
    :power_warning | :end_of_run => @keeper.power_down()
  }

  @warn_of_wear()
}

fn Session.warn_of_wear(edit self) {
  if @has_warned or not @keeper.plan.is_running_out(@keeper.wear) { return }
  distance = display.kilometers(@keeper.wear.writes_left(), @keeper.plan.step)
  Log.line("odometer: replace the storage within {distance} km")
  @has_warned = true
}

fn Session.refresh_display(self) {
  claim before Screen.post(reading) { reading == @keeper.display() }
  claim Screen.post called

  @wait_for_reports()  // They may share the display's stream, and came first.
  screen.show(@keeper.display())
}
