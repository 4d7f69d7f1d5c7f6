// Muting, from the key to the screen.
import io
import system { FakeDisk }
import extra/term_ui as ui
import ./board { Board, Order }
import ./helpers { UpTo2, after_every_line, app_following, append, monitor_of, stamped }
import ./samples { audit_row, billing_and_audit, billing_row, stray_report }
import ./screens {
  TableWidth, app_of, counts_on, down, frame_after, home, press, render, rows_after, rows_on,
  screen_after,
}

with Fs, Disk, FileInfo, FileControl = FakeDisk.new()

const nightly_export = """
  09:00:00 orders 0 1000 0 billing 1000
  09:00:00 orders 0 1000 0 export  1000
  09:00:00 orders 0 1000 0 search  1000
  09:00:00 mail   0 100  0 export  100
  09:01:00 orders 0 1600 0 billing 1600
  09:01:00 orders 0 1600 0 export  1000
  09:01:00 orders 0 1600 0 search  1299
  09:01:00 mail   0 100  0 export  100
  """

const muted_export = "▸ export 59s 600 stalled 1/2 muted"

// A line of the file, and then what the user does.
data Step { wait: u8, reader: UpTo2, stream: UpTo2, unread: u8, action: Action }

type Action = mute(row: u8) | sort(Order) | toggle_all

// The names in the table, from the top.
fn order_after(keys: Str, retention: Str = "") -> Text {
  rows_after(keys, nightly_export, retention)
    .map(row => "{row.trim_prefix("▸ ").trim_prefix("▾ ").cut(' ').0}")
    .join(" ")
}

fn as_file(lines: Str) -> Text { lines.lines().map(line => "{stamped(line)}\n").join("") }

// The text of each row of the table, by its reader and stream.
fn drawn_rows(board: Board, screen: Str) -> Map<(Text, Int?), Text> {
  var drawn = Map<(Text, Int?), Text>()
  for index, row in board.rows {
    drawn[(row.standing.name, row.stream?.number)] = screen.lines()[4 + index]
  }

  drawn
}

fn select_same_row(edit board: Board, other: Board) {
  row = other.rows.get(other.selected) else return
  board.select(board.rows.find(row) else panic("the boards have different rows"))
}

fn expect_usual_order(board: Board, plain: Board, muted: Set<Text>) {
  if board.order is not :danger {
    expect board.rows == plain.rows
    return
  }

  for is_muted in [true, false] {
    expect board.rows.filter(row => muted.has(row.standing.name) == is_muted)
      == plain.rows.filter(row => muted.has(row.standing.name) == is_muted)
  }

  expect board.readers
    .map(reader => if reader.has_warning() { 0 } else if muted.has(reader.name) { 2 } else { 1 })
    .is_sorted()
}

test "m sinks the selected reader, which stays selected, and another m undoes that" {
  expect order_after("") == "export search billing"
  expect order_after("m") == "search billing export"
  expect screen_after("m", nightly_export).lines()[19] == "export has 600 unread in 2 streams."
  expect screen_after("mm", nightly_export) == screen_after("", nightly_export)
}

test "several readers can be muted" { expect order_after("m{home}m") == "billing export search" }

test "muting changes only the order of danger" {
  expect order_after(each("mt", "mb")) == "export search billing"
  expect order_after("mn") == "billing export search"
  expect order_after(each("md", "mtbnd")) == "search billing export"
}

test "on a stream's row, m mutes its reader, and that row stays selected" {
  expect order_after("\r{down}m") == "search billing export orders/0 mail/0"
  expect screen_after("\r{down}m", nightly_export).lines()[19]
    == "orders/0: oldest 0, last read 1,000, newest 1,600."
  expect order_after("\r{down}m" + each("\r", "a")) == "search billing export"
}

test "a muted reader that's further behind than the retention stays on top" {
  expect order_after("m", "45s") == "export search billing"
}

test "a muted reader's row says so in every order, and has the same figures" {
  expect rows_after("", nightly_export) == [
    "▸ export 59s 600 stalled 1/2",
    "▸ search 30s 301 losing ground",
    "▸ billing 0s 0 caught up",
  ]
  expect rows_after(each("m", "mt", "mb", "mn", "md"), nightly_export).sorted()
    == ["▸ billing 0s 0 caught up", muted_export, "▸ search 30s 301 losing ground"]
  expect rows_after("m{home}m", nightly_export)
    == ["▸ billing 0s 0 caught up", muted_export, "▸ search 30s 301 losing ground muted"]
}

test "a muted reader's streams' rows read as they did" {
  rows = rows_after("\r{down}m", nightly_export)
  expect rows[2] == muted_export.replace("▸", "▾")
  expect rows[3..] == rows_after("\r", nightly_export)[1..3]
}

test "muting hides no rewind, but takes the place of the other notes" {
  expect rows_after("m", stray_report)[0].ends_with(" rewound")
  expect rows_after("am", "0 q 0 90 50 r 0\n10 q 0 90 50 r 90")
    == ["▾ r 0s 0 caught up muted", "q/0 0s 0 caught up skipped"]
  expect rows_after("am", "0 q 0 90 1 r 95")
    == ["▾ r 0s 0 caught up muted", "q/0 0s 0 caught up ahead"]
}

test "all of a muted reader's row is dimmed, selected or not, and no other row is" {
  lines = each(nightly_export, stray_report, billing_and_audit)
  move = each("", down)
  (usual, muted) = (frame_after("an{move}", lines).runs(), frame_after("anm{move}", lines).runs())
  expect muted[4].all(run => run.text.is_blank() or (run.style.dim and not run.style.bold))
  expect not usual[4].any(run => run.style.dim) and muted[5..] == usual[5..]
}

test "the heading counts a muted reader as muted, and not as falling behind" {
  (keys, counts) = each(
    ("", "3 readers   2 falling behind"),
    ("m", "3 readers   1 falling behind   1 muted"),
    ("m{home}m", "3 readers   2 muted"),
    ("nm", "3 readers   2 falling behind   1 muted"),
  )
  expect counts_on(screen_after(keys, nightly_export)) == counts
}

test "a muted reader's warning is still shown and counted" {
  expect rows_after("m") == ["{audit_row} muted", billing_row]
  expect counts_on(screen_after("m")) == "2 readers   1 at risk of data loss   1 muted"
}

test "a reader stays muted through a rotation, and once it has caught up" {
  var (app, follower) = app_following(as_file(nightly_export))
  var session = ui.Session.new((80, 24))
  app.poll(edit follower, after_every_line)
  _ = press(edit session, edit app, "m")

  io.rename("log", "log.1")
  io.save("log", as_file("""
    09:02:00 orders 0 2200 0 billing 2200
    09:02:00 orders 0 2200 0 export  2200
    09:02:00 orders 0 2200 0 search  2200
    09:02:00 mail   0 100  0 export  100
    """))
  app.poll(edit follower, after_every_line)
  rotated = render(edit session, edit app).text()
  expect counts_on(rotated) == "3 readers   1 muted"
  expect rows_on(rotated)
    == ["▸ billing 0s 0 caught up", "▸ search 0s 0 caught up", "▸ export 0s 0 caught up muted"]

  unmuted = press(edit session, edit app, "m")
  expect counts_on(unmuted) == "3 readers"
  expect rows_on(unmuted)
    == ["▸ billing 0s 0 caught up", "▸ export 0s 0 caught up", "▸ search 0s 0 caught up"]
}

test "with no rows, m does nothing, then or later" {
  var (app, follower) = app_following("")
  var session = ui.Session.new((80, 24))
  app.poll(edit follower, after_every_line)
  waiting = render(edit session, edit app).text()
  expect press(edit session, edit app, "m") == waiting

  append(as_file(nightly_export))
  app.poll(edit follower, after_every_line)
  expect render(edit session, edit app).runs()[1..] == frame_after("", nightly_export).runs()[1..]
}

// Two apps get the same lines and the same keys, except that `plain` never gets an m.
test "muting changes no figure or sentence, hides no warning or rewind, and can be undone" (
  steps: List<Step>,
  width: TableWidth,
) {
  var app = app_of(""), session = ui.Session.new((width, 30))
  var plain = app_of(""), plain_session = ui.Session.new((width, 30))
  var file = "", seconds = 0, muted = Set<Text>()
  for step in steps.first_items(20) {
    seconds += step.wait % 40
    newest = 1000 + seconds * 5
    oldest = if step.stream == 2 { newest - 200 } else { 0 }
    file.add("{seconds} q {step.stream} {newest} {oldest} r{step.reader} {newest - step.unread}\n")
    app.board.update(monitor_of(file).standings())
    plain.board.update(monitor_of(file).standings())

    var key = ""
    match step.action {
      :sort(order) => key = "{order.key}"
      :toggle_all => key = "a"
      :mute(row) => {
        app.board.select(row % app.board.rows.size)
        reader = app.board.rows[app.board.selected].standing.name
        if muted.has(reader) { muted.swap_remove(reader) } else { muted.add(reader) }
        _ = press(edit session, edit app, "m")
      }
    }

    screen = press(edit session, edit app, key)
    _ = press(edit plain_session, edit plain, key)
    select_same_row(edit plain.board, app.board)
    plain_screen = render(edit plain_session, edit plain).text()
    expect screen.lines()[20..] == plain_screen.lines()[20..]
    expect_usual_order(app.board, plain.board, muted)

    drawn = drawn_rows(app.board, screen)
    for (reader, stream), usual in drawn_rows(plain.board, plain_screen) {
      row = drawn[(reader, stream)]
      if stream is none and muted.has(reader) and not usual.ends_with("rewound") {
        expect row.strip_suffix("muted")?.trim() == usual.trim_suffix("skipped").trim()
      } else {
        expect row == usual
      }
    }
  }

  for reader in muted {
    app.board.select(
      app.board.rows.find_where(row => row.standing.name == reader) else panic("no row")
    )
    _ = press(edit session, edit app, "m")
  }

  select_same_row(edit plain.board, app.board)
  expect render(edit session, edit app).runs() == render(edit plain_session, edit plain).runs()
}

test "a long table scrolls to keep a muted row in sight, and back" {
  lines = nightly_export + List.filled_by(50, n => "\n09:01:00 q 0 5 1 r{n} 5").join("")
  var app = app_of(lines), session = ui.Session.new((80, 24))
  first = render(edit session, edit app).text()
  expect rows_on(press(edit session, edit app, "m")).last() is some(row)
    and row.starts_with(muted_export)
  expect press(edit session, edit app, "m") == first
}
