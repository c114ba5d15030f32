// What the commands say, apart from the display and a run's reports: the line about the storage's
// wear, and each failure, with its exit code.
import error
import glue
import io
import ./budget
import ./display
import ./keeper
import ./marks
import ./mover
import ./record { Record, Unrecoverable }
import ./slot_file

pub fn wear_line(saved: Record) -> Text {
  Record { plan, rotation: wear, .. } = saved
  retired = wear.retired().map(slot => "{slot}")
  var fields: List<Text> = [
    "writes_left={wear.writes_left()}",
    "reserved={plan.reserved(saved.reading())}",
    "slots={saved.slots()}",
    "retired={if retired.is_empty() { "none" } else { retired.join(",") }}",
  ]

  if plan.entered() is some(at) { fields.push("entered={display.kilometers(at, plan.step)}") }
  if plan.moved?.at is some(at) { fields.push("moved={display.kilometers(at, plan.step)}") }
  fields.join(" ")
}

// The mistakes in a command line that cli can't see.
pub table BadArgument | message: LogLine {
  path                | "the file's path has to be UTF-8"
  start_km            | "--start-km has to be digits below 10000000, with no more decimals than the display"
}

// Returns the work's exit code, or reports its failure and returns the code for that.
pub fn report_failure(
  work: fn() -> u8 fails BadArgument | budget.TooFewWrites | mover.WouldGoBack | Unrecoverable | marks.Barred | keeper.WornOut | keeper.Unfinished | slot_file.Unwritable | glue.LibraryError | io.Error | error.Error,
) -> u8 {
  work() catch e {
    message: LogLine = match e {
      BadArgument(mistake) => mistake.message
      budget.TooFewWrites { needed, available } =>
        "the display needs {needed} writes, and the slots have {available}"
      mover.WouldGoBack { last, first } =>
        "that step would turn the reading back from {km(last)} to {km(first)} km"
      Unrecoverable.no_record => "the file has no odometer record"
      Unrecoverable.may_be_stale(newest) =>
        "the newest record may have been lost, and the best that's left reads {km(newest)} km"
      marks.Barred { why: :awaited(_), .. } => "the move to this file was cut short, so repeat it"
      marks.Barred { why: :closed(seal), newest } =>
        "the odometer was moved at {display.kilometers(seal.at, newest.plan.step)} km"
      marks.Barred { why: :may_be_closed, newest } =>
        "the file is damaged, and may have been moved at {km(newest)} km"
      keeper.WornOut(_) => "the storage is worn out, so the display is held"
      keeper.Unfinished { record: last } =>
        "the storage is worn out, and can't finish saving {km(last)} km"
      slot_file.Unwritable { cause, record: last } =>
        "{cause}, and the odometer reads {km(last)} km"
      glue.LibraryError(cause) => "can't bypass the page cache: {cause}"
      io.Error(cause) => "{cause}"
      error.Error(cause) => "{cause}"
    }

    is_bad_command = e is BadArgument(_) | budget.TooFewWrites(_) | mover.WouldGoBack(_)
    io.report(if is_bad_command { 2 } else { 3 }, "odometer: {message}")
  }
}

// The record's odometer, as it's displayed.
fn km(saved: Record) -> Text { display.kilometers(saved.reading(), saved.plan.step) }
