// Types into the built program, PROGRAM, on a terminal of its own, and checks what it draws.
import exec
import io
import net
import tasks
import time
import extra/tui

// Plays the program's output on `screen`, which is a terminal emulator, until that shows `text`.
fn wait_for(terminal: net.Conn, edit screen: tui.Pane, text: Str) {
  while not screen.frame(0).text().contains(text) {
    output = tasks.limit_waits(30s, () => terminal.next()) catch _ { none }
    _ = screen.push(output else panic("it didn't show {text}, but {screen.frame(0).text()}"))
  }
}

// Runs the program on positions.log while `use` drives it, and then quits it.
fn watch<E>(has_retention: Bool = false, use: fn(net.Conn, edit tui.Pane) fails E) {
  program = Env.get("PROGRAM") else panic("PROGRAM isn't set")
  options = exec.Start {
    input: :terminal,
    output: :terminal,
    rows: 24,
    columns: 80,
    input_permit: exec.any_input(),
  }

  started = if has_retention {
    exec.start("{program} positions.log --retention 10m --retention ordrs=1h", options)
  } else {
    exec.start("{program} positions.log", options)
  }

  :started(child) = started else panic("it didn't start")
  terminal = Exec.stream(child, :input) else panic("it has no terminal")
  var screen = tui.Pane.new(80, 24, 0)
  use(terminal, edit screen)
  terminal.add("q".bytes)

  // Read to the end, since it can't end while the terminal's buffer is full.
  while tasks.limit_waits(10s, () => terminal.next()) is not none {}
  if not exec.wait_for_end(child) is :exited(0) { panic("it didn't end cleanly") }
}

fn follows_a_growing_file() {
  io.save("positions.log", "2025-03-01T09:00:00Z orders 0 1000 1 billing 500\n")
  watch((terminal, edit screen) => {
    wait_for(terminal, edit screen, "measuring")
    io.append_lines("positions.log", "2025-03-01T09:00:10Z orders 0 1100 1 billing 700\n")
    wait_for(terminal, edit screen, "in 40s")
    terminal.add("\r".bytes)
    wait_for(terminal, edit screen, "    orders/0")
  })
}

// 50 readers are each reported 100 times in 200 streams.
fn reads_a_million_lines() {
  io.save_with(
    "positions.log",
    add => for round in 1..=100 {
      stamp = time.format(Moment.from_seconds(round * 10))
      for reader in 0..50 {
        for stream in 0..200 {
          add("{stamp} orders {stream} {round * 100} 1 reader-{reader} {round * (100 - reader)}\n")
        }
      }
    },
  )

  watch((terminal, edit screen) => {
    wait_for(terminal, edit screen, "reader-49 has 980,000 unread in 200 streams")
    terminal.add("a\x1b[F".bytes)  // Unfolds them all, and goes to the last row.
    wait_for(terminal, edit screen, "orders/199: oldest 1, last read 10,000, newest 10,000")
    terminal.add("\x1b[Hm".bytes)  // Mutes the top reader, whose streams are then the last rows.
    wait_for(terminal, edit screen, "1 muted")
    terminal.add("\x1b[F".bytes)
    wait_for(terminal, edit screen, "orders/199: oldest 1, last read 5,100, newest 10,000")
  })

  watch(has_retention: true, (terminal, edit screen) => {
    wait_for(terminal, edit screen, "No queue named ordrs.")
    wait_for(terminal, edit screen, "losing ground in 3m 44s")
    wait_for(terminal, edit screen, "orders/0 keeps 10m 00s. Reading 10/s would stay within that.")
  })
}

// One of two readers gives -1 in every other line, and the other rewinds now and then. In the end
// the stream is cut short by one message in each of 200,000 lines, which are then taken back.
fn takes_back_many_strays() {
  io.save_with("positions.log", add => {
    for round in 1..=400_000 {
      stamp = time.format(Moment.from_seconds(round))
      numbers = "{round * 100} {round * 10}"
      add("{stamp} orders 0 {numbers} export {round * 50 - round % 9 / 8 * 99}\n")
      add("{stamp} orders 0 {if round % 2 == 0 { numbers } else { "-1 0" }} billing -1\n")
    }

    for cut in 1..=200_000 {
      add("{time.format(Moment.from_seconds(400_001))} orders 0 {40_000_000 - cut} 0 billing -1\n")
    }

    add("{time.format(Moment.from_seconds(400_002))} orders 0 40000200 4000020 export 19999999\n")
  })

  watch(
    (terminal, edit screen) => wait_for(terminal, edit screen, "2d 07h 20,000,201 losing ground")
  )
}

// Each name takes up nearly half of the longest line that's allowed.
fn shortens_the_longest_names() {
  middle = "読".repeat(170_000)
  io.save("positions.log", "2025-03-01T09:00:00Z q{middle}.v2 11 9 1 r{middle}-eu 5\n")
  watch((terminal, edit screen) => {
    wait_for(terminal, edit screen, "読-eu ")
    terminal.add("\r".bytes)
    wait_for(terminal, edit screen, "読.v2/11  ")
    wait_for(terminal, edit screen, "読.v2/11 was written by 2025-03-01T09:00:00Z.")
    terminal.add("m".bytes)
    wait_for(terminal, edit screen, "1 reader   1 muted")
  })

  watch(has_retention: true, (terminal, edit screen) => {
    wait_for(terminal, edit screen, "読.v2/11 keeps 10m 00s.")
  })
}

fn main() {
  follows_a_growing_file()
  reads_a_million_lines()
  takes_back_many_strays()
  shortens_the_longest_names()
}
