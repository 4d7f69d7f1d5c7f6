// Keeps the board up to date with the file.
import ./board { Board }
import ./follow { Follower }
import ./monitor { Monitor }
import ./report { Problem }
import ./tuning { Tuning }

// A long file is read in several polls, so that keys work in between.
const chunks_per_poll = 16

pub data Ignored { total: Int, last_line: Size, problem: Problem }

pub type App {
  pub board: Board = Board.new(),
  pub readonly monitor: Monitor,
  pub readonly ignored: Ignored? = none,
  // Why the last poll couldn't read the file.
  pub readonly trouble: Text? = none,
  pub readonly has_more: Bool = true,
  has_reached_end: Bool = false,
  // The queues that were named with a retention and have no accepted line, in the order given.
  unseen_queues: List<Text>,
}

pub fn App.new(tuning: Tuning) -> App {
  App { monitor: Monitor.new(tuning), unseen_queues: tuning.retentions.named.keys() }
}

// A queue's name is in doubt only once the whole file has been read.
pub fn App.unknown_queue(self) -> read Text? {
  if @has_reached_end { @unseen_queues.first() } else { none }
}

// A failure to read is shown, and the next poll tries again.
pub fn App.poll(edit self, edit follower: Follower, clock: Moment) {
  var chunks = 0, ignored = @ignored
  @trouble = none
  @has_more = true
  while @has_more and chunks < chunks_per_poll {
    @has_more = follower.read_chunk(
      line => @monitor.add_line(line, clock),
      (last_line, problem) => ignored = Ignored {
        total: (ignored?.total else 0) + 1,
        last_line,
        problem,
      },
    ) catch e {
      @trouble = "{e.unquoted()}"

      // A file isn't found to be missing until all of it has been read.
      if e.reason is :missing { @has_reached_end = true }
      false
    }

    if @has_more { chunks += 1 }
  }

  @ignored = ignored
  if not @has_more and @trouble is none { @has_reached_end = true }
  if chunks > 0 {
    @board.update(@monitor.standings())
    @unseen_queues.retain(queue => not @monitor.has_queue(queue))
  }
}
