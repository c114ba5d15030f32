// One run of the keeper: events come in on standard input, and each change of the display goes out
// on standard output.
import io
import streams
import ./display { Display }
import ./event_line
import ./keeper { Keeper }
import ./ledger

// This is far longer than any event. It keeps noise with no newline from filling memory.
const max_line_bytes = 1024

pub type Session {
  keeper: Keeper,
  lines: streams.LineReader,
  shown: Display? = none,
  pub readonly skipped_lines: Int = 0,
}

pub fn Session.new(take restored: Keeper) -> Session {
  Session { keeper: restored, lines: streams.LineReader.new(max_line_bytes) }
}

// Runs until the input ends, and then saves what's left if the budget allows.
pub fn Session.run(edit self) {
  @follow_input() catch io.Error(e) {
    // The trouble may be with the input or the display, and the distance can still be kept.
    @keeper.offer_save(:power_down)
    fail e
  }

  @keeper.offer_save(:power_down)
  @refresh_display()
}

fn Session.follow_input(edit self) {
  @refresh_display()
  while io.read_stdin_chunk() is some(chunk) { @handle_input(chunk, is_last: false) }
  @handle_input([], is_last: true)
}

fn Session.handle_input(edit self, take chunk: List<u8>, is_last: Bool) {
  loop {
    has_line = @lines.next_from_buffer(edit chunk, is_last) catch _ {
      @skip_line("it's too long to be an event")
      continue
    }

    if not has_line { return }
    @handle_line()
  }
}

fn Session.handle_line(edit self) {
  parsed = event_line.parse(@lines.line_with_ending()) catch e { return @skip_line(e.message) }
  event = parsed else return
  @keeper.handle(event) catch ledger.Full(_) { return @skip_line("the total can't go that high") }
  @refresh_display()
}

// One garbled line is no reason to stop counting.
fn Session.skip_line(edit self, why: LogLine) {
  Log.line("odometer: skipped line {@lines.number}: {why}")
  @skipped_lines += 1
}

fn Session.refresh_display(edit self) {
  current = @keeper.display()
  if @shown == current { return }
  io.write_stdout("{current.line()}\n")
  @shown = current
}
