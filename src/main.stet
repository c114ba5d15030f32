// odometer init FILE --tire-mm MM --pulses-per-turn N
// odometer run FILE
// odometer show FILE
// odometer move OLD NEW
import cli
import grants
import io
import sockets
import tasks
import ./budget { Plan }
import ./display { Display, Step }
import ./keeper { Keeper }
import ./ledger { Kilometers, Ledger, Millimeters, PulsesPerTurn }
import ./mover
import ./page_cache { PageCache }
import ./record { Record }
import ./reports { Reports }
import ./rotation { Endurance, Rotation, SlotCount }
import ./screen
import ./session
import ./slot_file { SlotFile }
import ./wording { BadArgument, report_failure, wear_line }

// The proofs in durability.stet cover every way in which the file is changed.
claim never uses files except [
  files.read,
  slot_file.format,
  SlotFile.open_cached,
  SlotFile.open_to_read,
  SlotFile.survey,
  SlotFile.put_mark,
  SlotFile.cut_marks,
  mover.move,
  SlotFile.write,
]

// Apart from the help, only two functions print, and only a verified reading reaches either.
claim never uses Stdout except [cli.read, cli.report, show, screen.print_readings]
claim never uses screen.Screen.post except [session.Session.refresh_display]

// Keeps an odometer, trip meters and service countdowns in storage that wears out.
type Command =
  | init(file: cli.File, Setup)  // make a new odometer
  | run(file: cli.File)  // read events from standard input, and print the display when it changes
  | show(file: cli.File)  // print the saved readings and the storage's wear
  | evict(file: cli.File)  // drop a file from the page cache (move runs this for itself)
  | move(old: cli.File, new: cli.File, mover.Storage)  // carry the odometer over, and close OLD

data Setup {
  tire_mm: Millimeters,  // the tire's rolling circumference
  pulses_per_turn: PulsesPerTurn,  // how many pulses one turn of the wheel gives
  step_m: Step = 100,  // the display's last digit: 1, 10, 100 or 1000 meters
  life_km: Kilometers = 1_000_000,  // how far the storage has to last
  slots: SlotCount = 32,  // how many slots take turns
  writes_per_slot: Endurance = 1_000_000,  // how many writes each slot is rated for
  start_km: Text?,  // the reading to start at, if the old storage can't be moved
}

Command is cli.Cli

Setup is cli.Cli {
  tire_mm as "--tire-mm MM",
  step_m as "--step-m M",
  life_km as "--life-km KM",
  start_km as "--start-km KM"
}

// page_cache.c is given the path as text, in which other bytes are escaped, so it couldn't open it.
fn check_utf8(file: cli.File) {
  if file.setting().exact_bytes() != file.setting().path_text().bytes { fail BadArgument.path }
}

fn init(file: cli.File, setup: Setup) -> u8 {
  // No odometer is made that couldn't last its planned life.
  claim before slot_file.format(_, first) {
    first.rotation.writes_left() >= first.plan.life_steps()
  }

  check_utf8(file)

  var plan = Plan { step: setup.step_m, life_km: setup.life_km }
  if setup.start_km is some(typed) {
    plan.entered_m = display.parse_kilometers(typed, plan.step) else fail BadArgument.start_km
  }

  wear = Rotation.formatted(setup.slots, setup.writes_per_slot)
  plan.check_lasts(wear)
  book = Ledger.new(setup.pulses_per_turn, setup.tire_mm).starting_at(plan.entered_m else 0)
  slot_file.format(file.path(), Record { plan, ledger: book, rotation: wear })
  0
}

// How long the last save may take. Being killed during it is no worse than a power cut.
const shutdown_grace = 10s

fn run(path: Path) -> u8 {
  sockets.receive_signals([:pwr], power_warnings => {
    (exit_code, _) = sockets.until_signal([:term, :int, :hup], shutdown_grace, () => {
      run_with_reports(path, power_warnings)
    })

    exit_code
  })
}

// A failure has to be reported in here. After a stop, one that got out would end the program by the
// signal, like a clean stop. And main's report would block if nobody was reading.
fn run_with_reports(path: Path, power_warnings: sockets.SignalQueue) -> u8 fails nothing {
  with Log, Reports = reports.Backlog.of_standard_error() {
    exit_code = report_failure(() => session.follow_events(start_run(path), power_warnings))
    reports.wait_at_exit()
    exit_code
  }
}

fn start_run(path: Path) -> Keeper {
  // A start may have to save, so no signal may interrupt it either.
  restored = tasks.uncanceled(forever, () => restore(path))
  restored.check_writable()
  restored
}

fn show(saved: Record) -> u8 {
  // Any other way to print would end the program with a code of its own if it failed.
  claim never uses Stdout except [io.write_stdout]
  claim before io.write_stdout(lines) {
    lines == "{Display.of(saved.ledger, saved.plan.step).line()}\n{wear_line(saved)}\n".bytes
  }

  io.write_stdout("{Display.of(saved.ledger, saved.plan.step).line()}\n{wear_line(saved)}\n")
  0
}

fn restore(path: Path) -> Keeper { Keeper.restore(slot_file.open_alone(path)) }

fn evict(path: Path) -> u8 {
  PageCache.attach(grants.readable(path))
  PageCache.evict()
  0
}

fn perform(command: Command) -> u8 {
  // What's printed is a keeper's reading, or the record that a finished move has verified.
  claim before show(saved) {
    (any Keeper.restore(_) returned restored { saved == restored.record() })
      or (last mover.move(_, _, _) returned first and saved == first)
  }

  match command {
    :init(file, setup) => init(file, setup)
    :run(file) => run(file.path())
    :show(file) => show(restore(file.path()).record())
    :move(from, to, storage) => {
      check_utf8(to)
      show(mover.move(from.path(), to.path(), storage))
    }
    :evict(file) => evict(file.path())
  }
}

fn main() -> u8 {
  command = cli.read<Command>("odometer") catch e { return cli.report(e) }
  report_failure(() => perform(command))
}
