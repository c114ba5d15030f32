import fake_net

// A stream's buffer holds 64 of these.
fn report(number: Int) -> Text { "{number}".pad_end(1023, '.') }

// How long the reader stays away before it empties the buffer.
table Pause | time: Duration {
  slow      | 900ms
  late      | 1200ms
  stuck     | 1m
}

type Pauses = List<Pause> where it.size <= 4

test "whatever the reader's pace, no report costs over a second, and it only misses any if stuck" (
  pauses: Pauses,
) with fake_net {
  listener = net.listen("127.0.0.1", 80)
  writer = net.connect("127.0.0.1", 80)
  :ok(reader) = Net.accept(listener) else panic("it has a client")
  var received = List<u8>()
  _ = tasks.all(
    () => {
      for pause in pauses {
        _ = tasks.sleep(pause.time)
        _ = Net.read_some(reader, edit received, 65_536)
      }

      while Net.read(reader, edit received, 65_536) is :ok(_) {}
    },
    () => {
      with Log, Reports = Backlog { stream: writer.id() } {
        for number in 0..300 {
          began = Clock.monotonic()
          Log.line(system.unquoted_line(report(number)))
          wait()
          expect Clock.monotonic() - began < 1100ms
        }

        // A reader that has come back gets what follows.
        _ = tasks.sleep(10m)
        Log.line(system.unquoted_line(report(300)))
        wait_at_exit()
      }

      _ = Net.shutdown(writer)
    },
  )

  lines = received.utf8_lossy().lines().map(line => "{line}")
  every_line = List.filled_by(301, number => report(number))
  expect lines == every_line.filter(line => lines.has(line)) and lines.last() == report(300)
  if pauses.all(pause => pause == :slow) { expect lines == every_line }
}
