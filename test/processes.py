#!/usr/bin/env python3
# Tests the built program, $PROGRAM, with real signals and the real page cache.
import concurrent.futures
import ctypes
import fcntl
import itertools
import os
import random
import re
import resource
import select
import shutil
import signal
import socket
import subprocess
import time

PROGRAM = os.environ["PROGRAM"]


# Helpers


def command(*arguments):
    return subprocess.run([PROGRAM, *arguments], capture_output=True)


def install(file, *options):
    """Makes an odometer on which each pulse is one meter."""
    init = [PROGRAM, "init", file, "--tire-mm=2000", "--pulses-per-turn=2"]
    subprocess.run(init + list(options), check=True)


def start(file, **streams):
    pipes = {"stdin": subprocess.PIPE, "stdout": subprocess.PIPE}
    return subprocess.Popen([PROGRAM, "run", file], bufsize=0, **(pipes | streams))


def reading(line):
    """The odometer on a line of the display, in steps of 100 m."""
    return int(line.split()[0].removeprefix(b"odometer=").replace(b".", b""))


def reading_after(file, events):
    done = subprocess.run([PROGRAM, "run", file], input=events, stdout=subprocess.PIPE, check=True)
    return reading(done.stdout.splitlines()[-1])


def saved_reading(file):
    return reading(command("show", file).stdout)


def wait_until_handled(keeper, events):
    """Sends the events, and then a bad line, whose report shows that they've been read."""
    keeper.stdin.write(events + b"mark\n")
    assert select.select([keeper.stderr], [], [], 30)[0], "the events weren't handled"
    assert b"skipped line" in keeper.stderr.readline()


def wait_until_saved(file, steps):
    """Looks at a copy, since the file is in use."""
    for _ in range(60):
        time.sleep(0.5)
        line = command("show", shutil.copy(file, f"copy of {file}")).stdout
        if line and reading(line) == steps:
            return

    raise AssertionError(f"the count has stopped: {file}")


def full_stream(kind):
    """The two ends of a stream that can take no more."""
    if kind == "socket":
        reader, writer = (end.detach() for end in socket.socketpair())
    else:
        reader, writer = os.openpty() if kind == "terminal" else os.pipe()

    os.set_blocking(writer, False)
    for size in [4096, 1, 1]:
        time.sleep(0.05)  # A terminal makes more room in the background.
        try:
            while True:
                os.write(writer, b"." * size)
        except BlockingIOError:
            pass

    os.set_blocking(writer, True)
    return reader, writer


def bytes_from_device(pid):
    with open(f"/proc/{pid}/io") as counters:
        return int(dict(line.split(": ") for line in counters)["read_bytes"])


def has_device():
    """Whether this folder's reads can be seen to reach a device, as they can't on tmpfs."""
    if not os.path.exists("/proc/self/io"):
        return False

    with open("probe", "w+b", buffering=0) as probe:
        probe.write(b"x" * 4096)
        os.fsync(probe.fileno())
        os.posix_fadvise(probe.fileno(), 0, 0, os.POSIX_FADV_DONTNEED)
        before = bytes_from_device("self")
        os.pread(probe.fileno(), 4096, 0)
        return bytes_from_device("self") > before


def obey_modes():
    """Gives up root's right to write a read-only file, if this user has it."""
    pr_capbset_drop, cap_dac_override = 24, 1
    ctypes.CDLL(None).prctl(pr_capbset_drop, cap_dac_override, 0, 0, 0)


# Tests of files


def init_makes_a_usable_file_or_none():
    usable = ["é", "車", "\U0001f697", "\ufffd", " ", "\n"]

    # The last is the character by which Stet stands in for the first, so it's escaped as well.
    unusable = [b"\xff", b"\xc3", b"\xc0\xaf", b"\xed\xa0\x80", "\U0010feff".encode()]
    for name in [text.encode() for text in usable] + unusable:
        for folder, file in [(b"in " + name, b"car"), (name.hex().encode(), name)]:
            os.mkdir(folder)
            path = os.path.join(folder, file)
            init = [PROGRAM, "init", path, "--tire-mm=2000", "--pulses-per-turn=2"]
            outcome = (subprocess.run(init, stderr=subprocess.DEVNULL).returncode, os.listdir(folder))
            if name in unusable:
                assert outcome == (2, []), path
            else:
                assert outcome == (0, [file]) and reading_after(path, b"pulses 100\n") == 1, path


def a_read_only_file_gives_its_reading():
    def attempt(*words):
        streams = {"stdin": subprocess.DEVNULL, "capture_output": True}
        return subprocess.run(words, preexec_fn=obey_modes, **streams)

    install("worn")
    reading_after("worn", b"pulses 5000\n")
    usual = command("show", "worn").stdout
    with start("worn") as keeper:
        keeper.stdout.readline()
        os.chmod("worn", 0o444)
        assert b"another odometer" in attempt(PROGRAM, "show", "worn").stderr

    if attempt("sh", "-c", ": >> worn").returncode == 0:
        return print("not checked here: a file that can't be written")

    done = attempt(PROGRAM, "show", "worn")
    assert (done.returncode, done.stdout, done.stderr) == (0, usual, b"")
    for words in [["run", "worn"], ["move", "worn", "unmade"]]:
        done = attempt(PROGRAM, *words)
        assert (done.returncode, done.stdout) == (3, b"") and b"reads 5.0 km" in done.stderr

    assert not os.path.exists("unmade")


def each_copy_is_read_back_from_the_device():
    install("verified")
    with start("verified") as keeper:
        keeper.stdout.readline()
        before = bytes_from_device(keeper.pid)
        for _ in range(50):
            keeper.stdin.write(b"pulses 100\n")
            keeper.stdout.readline()

        assert bytes_from_device(keeper.pid) - before >= 50 * 2 * 4096


# Tests of kills and stops


def kills_never_lower_the_reading():
    install("killed")
    rng = random.Random(1)
    shown = 0
    for _ in range(40):
        with start("killed") as keeper:
            restored = reading(keeper.stdout.readline())
            assert shown <= restored <= shown + 1, (shown, restored)
            keeper.stdin.write(b"pulses 100\n" * 200)
            lines = [keeper.stdout.readline() for _ in range(rng.randint(1, 20))]
            keeper.kill()
            shown = reading((lines + keeper.stdout.readlines())[-1])


def a_signal_to_every_process_still_saves(kind):
    file = kind.name
    install(file)
    pipes = {"stdin": subprocess.PIPE, "stdout": subprocess.DEVNULL, "stderr": subprocess.PIPE}
    with subprocess.Popen([PROGRAM, "run", file], bufsize=0, **pipes) as keeper:
        wait_until_handled(keeper, b"pulses 60\n")
        with open(f"/proc/{keeper.pid}/task/{keeper.pid}/children") as helpers:
            for pid in helpers.read().split():
                os.kill(int(pid), kind)

        keeper.send_signal(kind)
        if kind == signal.SIGPWR:
            keeper.stdin.close()

        assert keeper.wait(30) == 1, keeper.stderr.read()  # The 1 is for the bad line.

    assert reading_after(file, b"pulses 40\n") == 1


def a_stop_counts_all_that_was_sent():
    install("busy")
    with start("busy") as keeper:
        keeper.stdout.readline()
        keeper.stdin.write(b"pulses 2\n" * 5000)  # This fits in the pipe, but takes many reads.
        keeper.stdout.readline()
        keeper.terminate()
        assert reading(keeper.stdout.readlines()[-1]) == 100
        assert keeper.wait(30) == 0


def a_stop_finds_waiting_input(kind):
    install(kind)
    events = b"pulses 1\n" * 300
    if kind == "file":
        sender, receiver = os.open("events", os.O_WRONLY | os.O_CREAT), os.open("events", os.O_RDONLY)
        os.write(sender, b"\n" * 100_000 + events)
    elif kind == "socket":
        sender, receiver = (end.detach() for end in socket.socketpair())
    else:
        sender, receiver = os.openpty() if kind == "terminal" else reversed(os.pipe())

    with start(kind, stdin=receiver) as keeper:
        keeper.stdout.readline()
        keeper.send_signal(signal.SIGSTOP)
        if kind != "file":
            os.write(sender, events)

        keeper.terminate()
        keeper.send_signal(signal.SIGCONT)
        assert keeper.wait(30) == 0

    assert reading_after(kind, b"") == 3


def a_stop_gives_up_on_endless_input():
    install("flooded")
    with open("/dev/zero") as noise, start("flooded", stdin=noise, stderr=subprocess.PIPE) as keeper:
        keeper.stdout.readline()
        keeper.terminate()
        assert keeper.wait(30) == 1
        assert b"still waiting" in keeper.stderr.read()


# Tests of slow and stuck readers


def a_stuck_display_does_not_stop_the_count(kind):
    file = f"stuck {kind}"
    install(file)
    display, output = os.openpty() if kind == "terminal" else os.pipe()
    if kind == "pipe":
        fcntl.fcntl(output, fcntl.F_SETPIPE_SZ, 4096)

    with start(file, stdout=output, stderr=subprocess.PIPE) as keeper, open(display, "rb") as lines:
        wait_until_handled(keeper, b"pulses 100\n" * 1000)
        shown = -1
        while shown < 1000:
            line = lines.readline()
            assert re.fullmatch(rb"odometer=([\d.]+) trip_a=\1 trip_b=\1\r?\n", line), line
            assert reading(line) > shown
            shown = reading(line)

        keeper.stdin.close()
        assert keeper.wait(30) == 1  # The 1 is for the bad line.
        assert keeper.stderr.read() == b""


def unread_reports_do_not_stop_the_count():
    install("unread")
    with start("unread", stderr=subprocess.PIPE) as keeper:
        keeper.stdout.readline()
        keeper.stdin.write(b"honk\n" * 2000 + b"pulses 5000\n")
        is_displayed = select.select([keeper.stdout], [], [], 30)[0]
        keeper.kill()

    assert is_displayed and saved_reading("unread") == 50


# What makes a run report something: init's options, the input, and the exit code that goes with it.
CAUSES = {
    "bad line": ([], b"honk\n", 1),
    "long line": ([], b"x" * 2000 + b"\n", 1),
    "bad slot": ([], b"", 0),
    "wear": (["--life-km=2", "--slots=2", "--writes-per-slot=11"], b"pulses 100\n" * 19, 0),
    "unsaved": (["--life-km=1", "--slots=2", "--writes-per-slot=6"], b"", 1),
}


def no_report_stops_the_count(cause, kind, ending):
    file = f"{cause} {kind} {ending}"
    options, events, code = CAUSES[cause]
    install(file, *options)
    if cause == "bad slot":
        with open(file, "r+b") as slots:
            for page in [5, 37]:
                os.pwrite(slots.fileno(), b"damage", page * 4096)

    driven = 30 + events.count(b"pulses")
    reader, writer = full_stream(kind)
    output = writer if kind == "shared pipe" else subprocess.DEVNULL
    keeper = start(file, stdout=output, stderr=writer)
    try:
        keeper.stdin.write(events + b"pulses 3000\n" + (b"tire 2100\n" if cause == "unsaved" else b""))
        wait_until_saved(file, driven)
        if ending == "end":
            keeper.stdin.close()
        else:
            keeper.send_signal(signal.SIGKILL if ending == "kill" else signal.SIGTERM)

        expected = -signal.SIGKILL if ending == "kill" else 3 if kind == "shared pipe" else code
        assert keeper.wait(30) == expected, (file, keeper.returncode)
    finally:
        keeper.kill()

    assert saved_reading(file) == driven, file


def no_stuck_reader_stops_the_count():
    kinds = ["pipe", "socket", "terminal", "shared pipe"]
    cases = itertools.product(CAUSES, kinds, ["kill", "stop", "end"])

    # At the end of the input, a run waits for its display.
    cases = [case for case in cases if case[1:] != ("shared pipe", "end")]
    with concurrent.futures.ThreadPoolExecutor(len(cases)) as pool:
        for run in [pool.submit(no_report_stops_the_count, *case) for case in cases]:
            run.result()


def a_reader_that_keeps_up_gets_every_report_in_order():
    install("slow reader")
    with start("slow reader", stderr=subprocess.STDOUT) as keeper:
        keeper.stdin.write((b"honk\n" * 99 + b"pulses 100\n") * 30)
        keeper.stdin.close()
        output = b""
        while chunk := keeper.stdout.read(16384):
            output += chunk
            time.sleep(0.2)

        assert keeper.wait(30) == 1

    for number, line in enumerate(output.splitlines()):
        if number % 100 == 0:
            assert reading(line) == number // 100
        else:
            assert line.startswith(f"odometer: skipped line {number}: ".encode()), line

    assert number == 3000


# Tests of moves


def kills_never_leave_two_odometers():
    install("timed")
    began = time.monotonic()
    assert command("move", "timed", "timed new").returncode == 0
    duration = time.monotonic() - began

    for turn in range(30):
        old, new = f"old {turn}", f"new {turn}"
        install(old)
        shown = reading_after(old, b"pulses 150\n")
        with subprocess.Popen([PROGRAM, "move", old, new], stdout=subprocess.DEVNULL) as mover:
            time.sleep(duration * turn / 30)
            mover.kill()

        is_finished = command("show", new).returncode == 0
        if command("show", old).returncode == 0:
            assert not is_finished
            shown = reading_after(old, b"pulses 100\n")

        assert command("move", old, new).returncode == (3 if is_finished else 0)
        assert f"moved at 0.{shown} km".encode() in command("show", old).stderr
        assert reading_after(new, b"pulses 50\n") == shown + 1


def a_new_file_is_read_back_from_the_device():
    install("small")
    before = resource.getrusage(resource.RUSAGE_CHILDREN).ru_inblock
    assert command("move", "small", "large", "--slots=256").returncode == 0
    blocks = resource.getrusage(resource.RUSAGE_CHILDREN).ru_inblock - before
    assert blocks * 512 >= 2 * (512 * 4096)  # That's once before it's labeled, and once after.


init_makes_a_usable_file_or_none()
a_read_only_file_gives_its_reading()
kills_never_lower_the_reading()
for kind in [signal.SIGTERM, signal.SIGINT, signal.SIGHUP, signal.SIGPWR]:
    a_signal_to_every_process_still_saves(kind)

a_stop_counts_all_that_was_sent()
for kind in ["pipe", "socket", "terminal", "file"]:
    a_stop_finds_waiting_input(kind)

a_stop_gives_up_on_endless_input()
for kind in ["pipe", "terminal"]:
    a_stuck_display_does_not_stop_the_count(kind)

unread_reports_do_not_stop_the_count()
no_stuck_reader_stops_the_count()
a_reader_that_keeps_up_gets_every_report_in_order()
kills_never_leave_two_odometers()
if has_device():
    each_copy_is_read_back_from_the_device()
    a_new_file_is_read_back_from_the_device()
else:
    print("not checked here: that verification reads the device")
