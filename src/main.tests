// These tests run the real main on a fake terminal. Time is simulated, so waiting takes no time.
import sockets { FakeSignals }
import system { FakeDisk, FakeEnv, FakeLog, FakeStdin, FakeStdout }
import tasks
import time
import unix { FakeTerminal }
import extra/tui
import ./helpers { append }

fn disk_with_empty_log() -> FakeDisk {
  var disk = FakeDisk.new()
  disk.files["log"] = []
  disk
}

with Env = FakeEnv { vars: Map(), arguments: ["log"] },
  Fs, Disk, FileInfo, FileControl = disk_with_empty_log(),
  Log = FakeLog.new(),
  Signals = FakeSignals.new(),
  Stdin = FakeStdin { input: [], stays_open: true },
  Stdout, Console = FakeStdout.new(),
  Terminal = FakeTerminal.new()

fn append_now(fields: Str) { append("{time.format(Clock.now().round_down(1s))} {fields}") }

// Returns what's on the screen after a wait, with one space between words.
fn screen_in(wait: Duration) -> Text {
  _ = tasks.sleep(wait)
  var pane = tui.Pane.new(80, 24, 0)
  _ = pane.push(Stdout.out)
  pane.frame(0).text().words().list().join(" ")
}

// Runs the program while `collector` writes to the file, and then quits it.
fn watching<E>(collector: concurrent fn() fails E) {
  run_as_written()  // If the q were lost, the program would rightly keep running.
  Stdin.after(5m, "q")
  (code, _) = tasks.all(() => main(), () => collector())
  expect code == 0 and Terminal.mode is :normal
}

test "the screen follows the file, and waits for a line to be whole" {
  watching(() => {
    expect screen_in(1s).contains("Waiting for a line")
    append_now("orders 0 1000 1 billing 500\n")
    expect screen_in(10s).contains("billing ? 500 measuring")

    append_now("orders 0 1100 1 billing 7")
    expect screen_in(1s).contains("billing ? 500 measuring")
    append("00\n")
    expect screen_in(1s).contains("billing ~39s 400 in 40s")
  })
}

test "damaged lines are counted, and change no number" {
  watching(() => {
    append_now("orders 0 1000 1 billing 500\nnonsense\n")
    append_now("orders 0 2000 1 billing x\n")
    screen = screen_in(1s)
    expect screen.contains("billing ? 500 measuring")
    expect screen.contains("Ignored 2 lines. Line 3: a message number isn't")
  })
}

test "the screen says when the file goes quiet or missing, and recovers" {
  watching(() => {
    append_now("orders 0 1000 1 billing 500\n")
    expect not screen_in(119s).contains("no reports")
    expect screen_in(11500ms).contains("no reports for 2m 10s")

    io.remove("log")
    expect screen_in(1s).contains("Can't read log: no such file")
    append_now("orders 0 1000 1 billing 1000\n")
    screen = screen_in(1s)
    expect screen.contains("billing 0s 0 caught up")
    expect not screen.contains("Can't read") and not screen.contains("no reports")
  })
}

test "the options set the tolerance and the window" {
  Env.arguments = ["log", "--tolerance", "1m", "--window", "20s"]
  watching(() => {
    append_now("orders 0 0 1 billing 0\n")
    _ = tasks.sleep(30s)
    append_now("orders 0 30 1 billing 0\n")
    screen = screen_in(41500ms)
    expect screen.contains("billing 29s 30 keeping up") and screen.contains("no reports for 41s")
  })
}

test "a retention is stated for a queue, and for the rest" {
  Env.arguments = ["log", "--retention", "a=b=1h", "--retention", "10m"]
  watching(() => {
    for queue in ["a=b", "a"] { append_now("{queue} 0 0 1 of-{queue} 0\n") }
    _ = tasks.sleep(30s)
    for queue in ["a=b", "a"] { append_now("{queue} 0 30 1 of-{queue} 0\n") }
    screen = screen_in(1s)
    expect screen.contains("of-a=b 29s 30 stalled in 59m 31s")
    expect screen.contains("of-a 29s 30 stalled in 9m 31s")
  })
}

test "the first named queue with no accepted line is pointed out, until it has one" {
  Env.arguments = ["log", "--retention=orders=1h", "--retention=ordrs=15m", "--retention=mail=1h"]
  watching(() => {
    screen = screen_in(1s)
    expect screen.contains("Waiting for a line") and screen.contains("No queue named orders.")

    append_now("orders 0 1000 1 billing 500\n")
    append_now("ordrs 0 1000 1 billing x\n")
    append("9999-01-01T00:00:00Z ordrs 0 1000 1 billing 500\n")
    expect screen_in(1s).contains("No queue named ordrs.")

    append_now("ordrs 3 1000 1 billing 500\n")
    expect screen_in(1s).contains("No queue named mail.")
    append_now("mail 0 1000 1 billing 500\n")
    expect not screen_in(1s).contains("No queue")
  })
}

test "the notice of an unknown queue hides no other notice or sentence, however long its name" {
  Env.arguments = ["log", "--retention", "{"x".repeat(2000)}.v2=1h", "--retention", "15m"]
  watching(() => {
    append_now("orders 0 1000 1 billing 500\nnonsense\n")
    append_now("orders 0 1000 1 billing 400\n")
    _ = tasks.sleep(1s)
    io.remove("log")
    screen = screen_in(1s)
    for text in [
      "orders/0: oldest 1",
      "Its next message",
      "There's no speed",
      "was rewound by 100",
      "orders/0 keeps 15m 00s.",
      "Can't read log",
      "Ignored 1 line.",
      "No queue named {"x".repeat(31)}…{"x".repeat(29)}.v2.",
      "q quit",
    ] {
      expect screen.contains(text)
    }
  })
}

test "a bad retention exits with 2, and says why" {
  run_as_written()
  (stated, why) = each(
    ("=1h", "needs a queue's name"),
    ("orders", "needs a length of time"),
    ("orders=0s", "has to be more than 0s"),
    ("orders=1h --retention orders=1h", "names the same queue twice"),
    ("1h --retention 2h", "can be given only once without"),
  )
  Env.arguments = "log --retention {stated}".words().map(word => "{word}")
  expect main() == 2 and Log.lines.any(line => line.contains("lagwatch: --retention {why}"))
}

test "Ctrl-C isn't a success" {
  run_as_written()
  Stdin.after(1s, "\x03")
  expect main() == 130
}

test "the terminal is put back after SIGTERM" {
  run_as_written()  // If the signal were lost, the program would rightly keep running.
  Signals.after(1s, :term)
  _ = main()
  expect Terminal.mode is :normal and Signals.exit_signal == :term
}

test "the program fails, and says why, if there's no terminal, no file or no window" {
  run_as_written()
  Terminal.attached = false
  expect main() == 1 and Log.lines.any(line => line.contains("can't use the terminal"))

  io.remove("log")
  expect main() == 1 and Log.lines.any(line => line.contains("no such file"))

  Env.arguments = ["log", "--window", "0s"]
  expect main() == 2
}
