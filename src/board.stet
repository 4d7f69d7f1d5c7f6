// The table's rows: their order, which readers are unfolded or muted, and which row is selected.
part proofs/board

import ./outlook
import ./reader_standing { ReaderStanding }
import ./report { StreamId }

pub table Order | key: Char {
  danger        | 'd'
  time          | 't'
  backlog       | 'b'
  name          | 'n'
}

// A stream's row has the standing that its reader would have with only that stream.
pub data Row { standing: ReaderStanding, stream: StreamId? = none }

data RowId { reader: Text, stream: StreamId? }

pub type Board {
  pub readonly readers: List<ReaderStanding> = [],
  pub readonly rows: List<Row> = [],
  pub readonly order: Order = :danger,
  pub readonly selected: Size = 0,
  pub readonly muted: Set<Text> = Set(),
  unfolded: Set<Text> = Set(),
  // The row that the selection follows as rows move. Until the user picks one, it stays at the top.
  chosen: RowId? = none,
}
  // **In order of danger, a reader with a warning is above every reader without one.**
  claim if @order is :danger { has_warnings_first(readers_in(@rows)) }
  claim @selected < @rows.size or @rows.is_empty()

  // A muted reader with no warning is then below every reader that isn't muted.
  claim if @order is :danger { has_muted_last(readers_in(@rows), @muted) }

  // No new line, sorting or folding mutes or unmutes a reader.
  claim every pub method except [toggle_muted] { identical(@muted, old @muted) }

spec fn readers_in(rows: [Row]) -> [ReaderStanding] {
  rows.filter(row => row.stream is none).map(row => row.standing)
}

spec fn has_warnings_first(readers: [ReaderStanding]) -> Bool {
  every i in 0..readers.size {
    every j in i + 1..readers.size { is_warned(readers[i]) or not is_warned(readers[j]) }
  }
}

spec fn has_muted_last(readers: [ReaderStanding], muted: Set<Text>) -> Bool {
  every i in 0..readers.size {
    every j in i + 1..readers.size {
      if muted.has(readers[i].name) and not is_warned(readers[i]) { muted.has(readers[j].name) }
    }
  }
}

spec fn is_warned(reader: ReaderStanding) -> Bool { reader.lost > 0 or reader.loss_in is not none }

pub fn Board.new() -> Board { Board {} }

pub fn Board.update(edit self, take readers: List<ReaderStanding>) {
  claim is_permutation(readers_in(@rows), old readers)

  @readers = readers
  @arrange()
}

// This goes back to the top, where the new order puts what the user is looking for.
pub fn Board.sort(edit self, order: Order) {
  claim @order == order

  @chosen = none
  @arrange_by(order, @muted)
}

pub fn Board.select(edit self, index: Size) {
  row = @rows.get(index) else return
  @chosen = RowId { reader: row.standing.name, stream: row.stream }
  @selected = index
}

pub fn Board.is_unfolded(self, reader: Str) -> Bool { @unfolded.has(reader) }

// Acts on the selected reader, or on the one whose stream is selected.
pub fn Board.set_unfolded(edit self, is_unfolded: Bool) {
  @select(@selected)
  chosen = @chosen else return
  if is_unfolded { @unfolded.add(chosen.reader) } else { @unfolded.swap_remove(chosen.reader) }
  @arrange()
}

pub fn Board.toggle_unfolded(edit self) {
  if @rows.get(@selected) is some(row) { @set_unfolded(not @is_unfolded(row.standing.name)) }
}

// Unfolds every reader, or folds them all if any is unfolded.
pub fn Board.toggle_all_unfolded(edit self) {
  @unfolded = if @unfolded.is_empty() { Set.of(@readers.map(reader => reader.name)) } else { Set() }
  @arrange()
}

// Acts on the selected reader, or on the one whose stream is selected.
pub fn Board.toggle_muted(edit self) {
  claim every name: Text {
    (@muted.has(name) != (old @muted).has(name))
      == ((old @rows).get(old @selected) is some(picked) and picked.standing.name == name)
  }

  // **Muting changes no reader's figures,** in total or in any of its streams.
  claim is_permutation(@readers, old @readers)
  claim (old @rows).is_empty() or readers_in(@rows) == @readers

  row = @rows.get(@selected) else return
  reader = row.standing.name
  var muted = @muted
  if muted.has(reader) { muted.swap_remove(reader) } else { muted.add(reader) }
  @select(@selected)
  @arrange_by(@order, muted)
}

fn Board.arrange(edit self) { @arrange_by(@order, @muted) }

// A new order, or a change in who's muted, is passed in and not set beforehand. The board's claims
// tie its rows to those two fields, and have to hold whenever one of its methods is called.
fn Board.arrange_by(edit self, order: Order, take muted: Set<Text>) {
  claim @order == order and identical(@muted, old muted)

  // Every reader has one row.
  claim is_permutation(@readers, old @readers) and readers_in(@rows) == @readers

  @order = order
  @muted = muted
  @readers.sort_by(reader => reader.name[..])
  @readers.sort_by(reader => rank(reader, @order, is_muted: @muted.has(reader.name)))
  prove if order is :danger { has_warnings_first(@readers) }
  prove if order is :danger { has_muted_last(@readers, @muted) }

  @rows.clear()
  for at, reader in @readers {
    invariant readers_in(@rows) == @readers[..at]

    @rows.push(Row { standing: reader })
    if @unfolded.has(reader.name) { @rows.append(stream_rows(reader, @order)) }
  }

  // When a stream's row is folded away, its reader takes the selection.
  if edit @chosen is some(chosen) and not @unfolded.has(chosen.reader) { chosen.stream = none }
  @selected = @rows.find_where(row => {
    @chosen is some(chosen) and row.standing.name == chosen.reader and row.stream == chosen.stream
  }) else 0
}

fn stream_rows(reader: ReaderStanding, order: Order) -> List<Row> {
  // Each of the reader's streams has one row, with just that stream's figures.
  claim result.size == reader.streams.size
  claim every row in result {
    row.standing.streams is [stream] and row.stream == stream.id and reader.streams.has(stream)
  }

  claim every stream in reader.streams { result.any(row => row.standing.streams == [stream]) }

  var rows = List<Row>()
  streams = reader.streams.sorted_by(stream => (stream.id.queue[..], stream.id.number))
  for at, stream in streams {
    // Without this, the proof takes a long search.
    invariant rows.size == at and every i in 0..at { rows[i].standing.streams == [streams[i]] }

    rows.push(Row { standing: ReaderStanding.new(reader.name, [stream]), stream: stream.id })
  }

  rows.sort_by(row => rank(row.standing, order, is_muted: false))
  rows
}

type Rank = (Int, i128, Bool, Int, Duration)

// The lowest comes first. Rows that tie stay in order of name.
fn rank(reader: ReaderStanding, order: Order, is_muted: Bool) -> Rank {
  match order {
    :danger => danger(reader, is_muted)
    :time => (0, 0, false, 0, -reader.lag)
    :backlog => (0, -reader.backlog, false, 0, 0s)
    :name => (0, 0, false, 0, 0s)
  }
}

// Muting outweighs a reader's outlook and lag, but not what it has lost or is about to.
fn danger(reader: ReaderStanding, is_muted: Bool) -> Rank {
  // **A reader with a warning sorts above every reader without one.**
  claim (result.0 < 2) == (reader.lost > 0 or reader.loss_in is not none)

  severity = outlook.severity(reader.outlook)
  if reader.lost > 0 { return (0, -reader.lost, is_muted, -severity, -reader.lag) }
  if reader.loss_in is some(time) { return (1, time.micros(), is_muted, -severity, -reader.lag) }

  // The lags of rows that are keeping up are noise, which would shuffle them at every report.
  (2, 0, is_muted, -severity, if reader.outlook is :keeping_up { 0s } else { -reader.lag })
}
