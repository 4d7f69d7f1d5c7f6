// How a reader stands over all of its streams. This is all that the screen is told.
import ./outlook { Outlook }
import ./stream_standing { Basis, StreamStanding, is_doing_well }
import ./warning { is_no_later }

pub type ReaderStanding {
  pub readonly name: Text,
  pub readonly streams: List<StreamStanding>,
  pub readonly backlog: i128,
  pub readonly outlook: Outlook,
  // That of the stream in which it's furthest behind.
  pub readonly lag: Duration,
  pub readonly lost: i128,
  pub readonly loss_in: Duration?,
}
  // **A reader's backlog is exactly the sum of its streams' backlogs.**
  claim @backlog == @streams.sum(stream => max(stream.sample.newest - stream.sample.last_read, 0))

  // Its time behind is the greatest of its streams'.
  claim every stream in @streams { stream.lag() <= @lag }
  claim @streams.is_empty() or @streams.any(stream => stream.lag() == @lag)

  // **A reader that's losing ground has no catch-up time,** whether in one stream or in total.
  claim if @outlook is :catching_up(_) {
    @streams.sum(stream => stream.gain_rate()) > 0
      and every stream in @streams { is_doing_well(stream) }
  }

  // It's never shown as better off than one of its streams.
  claim every stream in @streams {
    outlook.severity(stream.outlook) <= outlook.severity(@outlook)
  }

  // Its catch-up time is that of its slowest stream.
  claim if @outlook is :catching_up(time) {
    @streams.any(stream => stream.outlook == @outlook) and every stream in @streams {
      if stream.outlook is :catching_up(its) { its <= time }
    }
  }

  // **No stream's warning goes missing.**
  claim every stream in @streams {
    (stream.sample.last_read + 1 >= stream.sample.oldest or @lost > 0)
      and if stream.loss_in is some(its) { @loss_in is some(soonest) and soonest <= its }
  }

  // Nor is one made up. Its count of lost messages is exactly the sum of its streams'.
  claim @loss_in is none or @streams.any(stream => stream.loss_in == @loss_in)
  claim @lost == @streams.sum(stream => max(stream.sample.oldest - stream.sample.last_read - 1, 0))

pub fn ReaderStanding.new(name: Str, take streams: List<StreamStanding>) -> ReaderStanding {
  claim result.name == name and result.streams == old streams

  // A reader that's gaining does have a catch-up time, unless a stream holds it back.
  claim (result.outlook is :catching_up(_))
    == ((old streams).sum(stream => stream.gain_rate()) > 0
      and (old streams).any(stream => stream.outlook is :catching_up(_))
      and (old streams).all(stream => stream.outlook is :caught_up | :keeping_up | :catching_up(_)))

  backlog = streams.sum(stream => i128(stream.sample.backlog()))

  // Each stream's gain is rounded down, and that alone mustn't make the total a loss.
  least_gain = streams.sum(stream => stream.gain_rate())
  gain = if -streams.size < least_gain < 0 { 0 } else { least_gain }
  overall = outlook.of_reader(streams.map(stream => stream.outlook), gain)
  lag = streams.map(stream => stream.lag()).max() else 0s
  lost = streams.sum(stream => i128(stream.sample.lost()))
  loss_in = streams.filter_map(stream => stream.loss_in).min()
  ReaderStanding { name, streams, backlog, outlook: overall, lag, lost, loss_in }
}

pub fn ReaderStanding.furthest_behind(self) -> read StreamStanding? {
  claim if result is some(chosen) { chosen.next_written is not none and chosen.lag() == @lag }

  // A guess loses a tie with any other date.
  claim every stream in @streams {
    if stream.lag() == @lag and stream.next_written is some(written) {
      result is some(chosen)
        and (written is :guessed(_) or chosen.next_written is not some(:guessed(_)))
    }
  }

  @streams.first_where(stream => stream.next_written is not none and backs_up(stream, @lag))
    else @streams.first_where(stream => stream.next_written is not none and stream.lag() == @lag)
}

pub fn ReaderStanding.is_lag_a_guess(self) -> Bool {
  not @streams.is_empty() and not @streams.any(stream => backs_up(stream, @lag))
}

pub fn ReaderStanding.loss_basis(self) -> Basis {
  // It's that of a stream with the soonest forecast, and none of those has a better one.
  claim @streams.is_empty()
    or @streams.any(stream => stream.loss_in == @loss_in and stream.loss_basis() == result)
  claim every stream in @streams {
    if stream.loss_in == @loss_in { Int(result) <= Int(stream.loss_basis()) }
  }

  if @loss_in is none or @has_soonest_loss(:measured) { return :measured }
  if @has_soonest_loss(:upper_bound) { :upper_bound } else { :guess }
}

fn ReaderStanding.has_soonest_loss(self, basis: Basis) -> Bool {
  @streams.any(stream => stream.loss_in == @loss_in and stream.loss_basis() == basis)
}

// The stream with the soonest expiry forecast, or the first by name of those that tie.
pub fn ReaderStanding.soonest_to_expire(self) -> read StreamStanding? {
  claim if result is some(chosen) { chosen.expiry_in is not none and @streams.has(chosen) }
  claim every stream in @streams { is_no_later(result?.expiry_in, stream.expiry_in) }

  first = try @streams.min_by(stream => {
    (stream.expiry_in is none, stream.expiry_in else 0s, stream.id.queue[..], stream.id.number)
  })

  if first.expiry_in is none { none } else { first }
}

pub fn ReaderStanding.has_warning(self) -> Bool {
  claim result == @streams.any(
    stream => stream.sample.last_read + 1 < stream.sample.oldest or stream.loss_in is not none
  )

  @lost > 0 or @loss_in is not none
}

// The stream is this far behind, and that isn't a guess.
fn backs_up(stream: StreamStanding, lag: Duration) -> Bool {
  stream.lag() == lag and stream.next_written is not some(:guessed(_))
}
