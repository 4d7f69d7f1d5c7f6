// The keys, and how the screen is laid out.
import system { FakeDisk }
import ./helpers { UpTo2, after_every_line, app_following }
import ./samples { audit_row, billing_and_audit, billing_row, stopped }
import ./screens {
  app_of, down, frame_after, left_arrow, page_down, page_up, render, right_arrow, rows_after,
  screen_after,
}

with Fs, Disk, FileInfo, FileControl = FakeDisk.new()

const example_file: [u8] = embed "../examples/positions.log"
const readme: [u8] = embed "../README.md"

data Line { wait: u8, reader: UpTo2, stream: UpTo2, newest: u32, kept: u32, last_read: u32 }

// What the program shows of examples/positions.log.
fn example_after(keys: Str) -> tui.Frame {
  var (app, follower) = app_following(example_file)
  var session = ui.Session.new((80, 24))
  app.poll(edit follower, after_every_line)
  session.send_keys(keys)
  render(edit session, edit app)
}

test "readers start in order of danger" {
  expect rows_after("") == [audit_row, billing_row]
  expect screen_after("").contains("2 readers   1 at risk of data loss   1 falling behind")
}

test "a key unfolds the selected reader, and another folds it" {
  expect rows_after(down + each("\r", " ", right_arrow)) == [
    audit_row,
    billing_row.replace("▸", "▾"),
    "orders/0 ~1m 09s 700 in 2m 20s",
    "orders/1 40s 401 in 41s",
  ]
  expect rows_after(down + right_arrow + down + each("\r", left_arrow)) == [audit_row, billing_row]
  expect rows_after("a").size == 5 and rows_after("aa").size == 2
}

test "keys choose the order" {
  lines = billing_and_audit + "\n60 orders 0 10600 1600 zoo 10000\n60 orders 9 900000 1 zoo 1"
  expect rows_after("b", lines)[0].starts_with("▸ zoo") and screen_after("b").contains("by backlog")
  expect rows_after(each("bd", "bt", "bn"), lines)[0] == audit_row
}

test "with no readers, the screen says what it's waiting for" {
  expect screen_after("\ra", "").contains("Waiting for a line")
}

test "any keys on any screen leave a row selected" (choices: List<u8>, columns: u8, rows: u8) {
  var app = app_of(billing_and_audit), session = ui.Session.new((columns, rows % 40))
  _ = render(edit session, edit app)
  for choice in choices.first_items(30) {
    events = session.active_events()
    session.send_event(events[choice % events.size])
    _ = render(edit session, edit app)
    expect app.board.selected < app.board.rows.size
  }
}

test "the details are those of the selected row" {
  expect screen_after("").contains("Reading 5/s against 10/s written.")
  expect screen_after(down).contains("billing has 1,101 unread in 2 streams.")
}

test "a small screen keeps the names and the warnings" {
  screen = screen_after("", size: (60, 10))
  expect screen.contains("audit") and screen.contains("losing ground in 7m 00s")
  expect not screen.contains("BACKLOG") and not screen.contains("Reading")
}

test "names come back after a resize, or a huge number" {
  var app = app_of("0 q 0 9000000000000000000 8000000000000000000 billing 0")
  var session = ui.Session.new((80, 24))
  expect render(edit session, edit app).text().contains("9,000,000,000,000,000,000")

  app = app_of(billing_and_audit)
  session.resize((each(80, 60), 24))
  expect render(edit session, edit app).text().contains("▸ billing")
}

test "a rewind and a loss are drawn for the reader and for the stream" {
  lines = "0 q 0 9000000 1 r 5000000\n0 q 1 7 1 r 7\n10 q 0 9000000 2000001 r 0"
  expect rows_after("a", lines) == [
    "▾ r >10s 9,000,000 measuring 1/2 2,000,000 lost rewound",
    "q/0 >10s 9,000,000 measuring 2,000,000 lost rewound",
    "q/1 0s 0 caught up",
  ]
}

test "a stalled reader counts as falling behind" {
  expect screen_after("", stopped).contains("1 reader   1 falling behind")
}

test "the backlog column needs 72 columns" {
  expect screen_after("", size: (72, 24)).contains("BACKLOG")
  expect not screen_after("", size: (71, 24)).contains("BACKLOG")
}

// The claims stop at each cell's text. This checks that it's drawn whole, and in its own row.
test "every row is drawn with its own figures, and its backlog is the file's" (lines: List<Line>) {
  var seconds = 0, file = "", unread = Map<(Text, Int), Int>()
  for line in lines.first_items(15) {
    seconds += line.wait % 9  // They're all within two windows, so every reader is still reported.
    oldest = max(Int(line.newest) + 1 - line.kept, 0)
    file.add("{seconds} q {line.stream} {line.newest} {oldest} r{line.reader} {line.last_read}\n")
    unread[("r{line.reader}", line.stream)] = max(Int(line.newest) - line.last_read, 0)
  }

  var app = app_of(file), session = ui.Session.new((100, 30))
  session.send_keys("a")
  drawn = render(edit session, edit app).text().lines().map(line => line.words().list().join(" "))
  expect app.board.rows.count(row => row.stream is not none) == unread.size
  for index, Row { standing, stream } in app.board.rows {
    backlog = unread
      .filter_map(
        (key, count) => if key.0 == standing.name and (stream is none or stream?.number == key.1) {
          count
        } else {
          none
        }
      )
      .sum()
    cells: List<Text> = [
      if stream is some(id) { "q/{id.number}" } else { "▾ {standing.name}" },
      wording.lag(standing),
      backlog.with_commas(),
      wording.catch_up(standing),
      wording.data_loss(standing),
      wording.note(standing),
    ]
    expect drawn[4 + index] == cells.filter(text => text != "").join(" ")
  }
}

test "the line of keys fits on 80 columns" {
  expect screen_after("").lines()[23]
    == "↑↓ move  enter unfold  a all  m mute  d danger t time b backlog n name  q quit"
}

test "the sentences below the table need 16 rows" {
  line = "09:00:00 orders 0 1000 0 billing 500"
  sentence = each("orders/0: oldest 0", "Its next message", "There's no speed")
  expect screen_after("", line, (80, 16)).contains(sentence)
  expect not screen_after("", line, (80, 15)).contains(sentence)
}

test "Page Down and Page Up move the selection by a screenful" {
  lines = List.filled_by(50, n => "09:00:00 orders 0 5 0 r{n.zero_pad(2)} 5").join("\n")
  (keys, reader) = each(
    (page_down.repeat(1), "r13"),
    (page_down.repeat(2), "r26"),
    (page_down.repeat(2) + page_up, "r13"),
    (page_down.repeat(5), "r49"),
  )
  expect ui.highlighted_text(frame_after(keys, lines)).starts_with("▸ {reader} ")
}

test "each kind of cell has its color" {
  (text, style) = each(
    ("losing ground", Style { color: :red }),
    ("in 10m 50s", Style { color: :cyan }),
    ("keeping up", Style { color: :green }),
    ("in 11m 25s", Style { color: :red, bold: true }),
    ("rewound", Style { color: :magenta }),
  )
  runs = example_after("").runs().flat_map(row => row)
  expect runs.first_where(run => run.text.trim() == text)?.style == style
}

test "README.md shows the sample file's table as it's drawn" {
  table_rows = example_after("").text().lines()[3..10].join("\n")
  unfolded_rows = example_after("{down}{down}\r").text().lines()[6..10].join("\n")
  expect readme.contains("```\n{table_rows}\n```") and readme.contains("```\n{unfolded_rows}\n```")
}
