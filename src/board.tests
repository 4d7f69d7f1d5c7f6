import ./helpers { monitor_of }

const two_readers = """
  0 q 10 0 1 a 0
  0 q 2 0 1 a 0
  0 q 2 0 1 b 0
  60 q 10 60 1 a 10
  60 q 2 6000 1 a 6000
  60 q 2 6000 1 b 5000
  """

fn board_of(lines: Str) -> Board {
  var board = Board.new()
  board.update(monitor_of(lines).standings())
  board
}

// The selected row has a star.
fn names(board: Board) -> Text {
  List
    .filled_by(board.rows.size, at => {
      row = board.rows[at]
      name = if row.stream is some(id) { "{id.number}" } else { row.standing.name }
      if at == board.selected { "*{name}" } else { name }
    })
    .join(" ")
}

test "danger puts losses first, then the soonest warnings, then the worst outlooks" {
  board = board_of("""
    0 safe 0 1000 1 done 1000
    0 safe 0 1000 1 gaining 100
    0 safe 0 1000 1 losing 900
    0 safe 0 1000 1 stalled 900
    0 trimmed 0 1000 100 later 900
    0 trimmed 0 1000 100 sooner 300
    60 safe 0 1100 1 done 1100
    60 safe 0 1100 1 gaining 400
    60 safe 0 1100 1 losing 950
    60 safe 0 1100 1 stalled 900
    60 trimmed 0 1100 200 later 900
    60 trimmed 0 1100 200 sooner 350
    60 trimmed 0 1100 200 lost 150
    """)
  expect names(board) == "*lost sooner later stalled losing gaining done"
}

test "every outlook has its place in the order of danger" {
  board = board_of("""
    0 q 0 1000 1 f-unreported 900
    150 q 0 1000 1 a-done 1000
    150 q 0 1000 1 b-keeping 1000
    150 q 0 1000 1 c-gaining 100
    150 q 0 1000 1 e-level 800
    150 q 0 1000 1 g-losing 900
    150 q 0 1000 1 h-stalled 950
    210 q 0 1100 1 a-done 1100
    210 q 0 1100 1 b-keeping 1099
    210 q 0 1100 1 c-gaining 400
    210 q 0 1100 1 d-new 500
    210 q 0 1100 1 e-level 900
    210 q 0 1100 1 g-losing 950
    210 q 0 1100 1 h-stalled 950
    """)
  expect names(board) == "*h-stalled g-losing f-unreported e-level d-new c-gaining b-keeping a-done"
}

test "the most lost comes first, and equal warnings go by outlook" {
  expect names(board_of("0 q 0 90 50 few 40\n0 q 0 90 50 many 10")) == "*many few"

  // Both may lose a message at any moment.
  board = board_of("""
    0 q 0 9000 0 stalled 700
    60 q 0 9000 600 stalled 700
    110 q 0 9000 600 stalled 700
    110 q 0 9000 600 measuring 650
    """)
  expect names(board) == "*stalled measuring" and board.readers.all(reader => reader.loss_in == 0s)
}

test "each order applies to readers and to their streams" {
  var board = board_of(two_readers)
  board.toggle_all_unfolded()
  board.sort(:time)
  expect names(board) == "*a 10 2 b 2"

  board.sort(:backlog)
  expect names(board) == "*b 2 a 10 2"

  board.sort(:name)
  expect names(board) == "*a 2 10 b 2"
}

test "the selection stays at the top until a row is chosen, and then follows that row" {
  var board = board_of(two_readers)
  later = monitor_of(two_readers + "\n70 q 10 60 1 a 60").standings()
  var untouched = copy board
  untouched.update(later)
  expect names(untouched) == "*b a"

  board.toggle_unfolded()
  board.select(1)
  expect names(board) == "a *10 2 b"

  board.update(later)
  expect names(board) == "b a 2 *10"
}

test "folding from a stream's row selects its reader" {
  var board = board_of(two_readers)
  board.toggle_all_unfolded()
  board.select(4)
  if each(true, false) {
    board.toggle_unfolded()
    expect names(board) == "a 10 2 *b"
  } else {
    board.toggle_all_unfolded()
    expect names(board) == "a *b"
  }
}

test "an empty board takes any action" {
  var board = Board.new()
  board.toggle_unfolded()
  board.set_unfolded(true)
  board.toggle_all_unfolded()
  board.toggle_muted()
  board.select(3)
  expect names(board) == "" and board.selected == 0
}

test "readers that are keeping up stay in order of name" {
  expect names(board_of("0 q 0 0 1 b 0\n60 q 0 600 1 b 550\n60 q 0 600 1 a 590")) == "*a b"
}

fn Board.mute(edit self, reader: Str) {
  @select(@rows.find_where(row => row.standing.name == reader) else panic("no row for {reader}"))
  @toggle_muted()
}

test "a muted reader with a warning keeps its place" {
  var board = board_of("""
    0 safe 0 1000 1 stalled 900
    0 trimmed 0 1000 100 later 900
    0 trimmed 0 1000 100 sooner 300
    60 safe 0 1100 1 stalled 900
    60 trimmed 0 1100 200 later 900
    60 trimmed 0 1100 200 sooner 350
    60 trimmed 0 1100 200 lost 150
    """)
  reader = each("lost", "sooner", "later")
  board.mute(reader)
  expect names(board) == "lost sooner later stalled".replace(reader, "*{reader}")
}

test "a muted reader's lag doesn't win it a tie between warnings" {
  var board = board_of("0 p 0 90 50 far 40\n60 p 0 90 50 far 40\n60 q 0 90 50 near 40")
  expect names(board) == "*far near"

  board.toggle_muted()
  expect names(board) == "near *far"
}

test "a muted reader rises when it gets a warning, and sinks again when that ends" {
  lines = "0 q 0 0 1 a 0\n60 q 0 60 1 a 0\n60 q 0 60 1 b 60"
  var board = board_of(lines)
  board.toggle_muted()
  expect names(board) == "b *a"

  board.update(monitor_of(lines + "\n70 q 0 60 9 a 0").standings())
  expect names(board) == "*a b"

  board.update(monitor_of(lines + "\n70 q 0 60 9 a 0\n80 q 0 60 9 a 60").standings())
  expect names(board) == "b *a"
}

test "muted readers keep their usual order, whichever was muted first" {
  var board =
    board_of("0 q 0 0 1 z 0\n0 q 0 0 1 y 0\n60 q 0 60 1 z 0\n60 q 0 60 1 y 9\n60 q 0 60 1 x 60")
  for reader in each(["x", "y", "z"], ["z", "x", "y"]) { board.mute(reader) }
  board.sort(:danger)
  expect names(board) == "*z y x"
}
