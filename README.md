# Queue Lag Watch

`lagwatch` follows a growing file of message queue positions. For each reader it shows how far
behind it is in time, when it will catch up, and whether its messages will be discarded first.

    stet build
    tmp/main examples/positions.log

```
  READER                   BEHIND  BACKLOG CATCH-UP          DATA LOSS  NOTE
▸ mailer                   9m 19s    1,120 stalled           119 lost
▸ warehouse              ~21m 59s  531,200 losing ground     in 11m 25s
▾ fraud-check              3m 39s   12,110 losing ground 1/3 in 2h 49m
    orders/1               3m 39s   12,100 losing ground     in 2h 49m
    orders/0                  <1s        4 keeping up
    orders/2                  <1s        6 keeping up
▸ search-index             4m 19s   29,100 in 10m 50s
▸ recommender              4m 00s   72,120 in 8m 01s                    rewound
▸ billing                     <1s       18 keeping up
```

| Key | What it does |
|-|-|
| ↑ ↓, Page Up, Page Down, Home, End | Select a row, whose figures appear below the table |
| Enter or Space, → ← | Unfold a reader into its streams, or fold it |
| `a` | Unfold every reader, or fold them all if any is unfolded |
| `d` `t` `b` `n` | Sort by danger, time behind, backlog or name |
| `q` | Quit |

`--window 1m` is how long speeds are measured over. Make it at least as long as the time between a
reader's reports. `--tolerance 10s` is how far behind a reader can be and still be keeping up.

## The file
Have your collector add a line for each reader in each stream, every few seconds or minutes:

    # TIME               QUEUE  STREAM NEWEST OLDEST READER  LAST_READ
    2025-03-01T09:00:00Z orders 0      1000   1      billing 500
    2025-03-01T09:00:10Z orders 0      1100   1      billing 700

Times are RFC 3339, and names have no spaces. A reader that has read nothing reports the number
before the first message, which may be -1. An empty stream's oldest is one above its newest. A line
counts once its newline is written. Damaged lines are ignored, and counted on the screen. The file
may be rotated or emptied while it's being watched.

Everything is worked out as of the latest time in the file, so an old file shows how things stood
then. The heading says so if that's more than two windows ago.

## The columns
- **READER** is the reader's name, or `queue/number` for a stream. A name that doesn't fit loses its
  middle, as in `production.pay….settled.v2/11`, and a stream's number stays whole if there's room.
  Two names that differ only in the middle may still look alike. Names in the sentences below the
  table are shortened too, so on 80 columns or more, the one about the next message always shows its
  whole time and any "at a guess".
- **BEHIND** is the age of the reader's next message, in the stream where that's oldest. It comes
  from the reports on either side of that message. For one that's older than the first report, `~`
  marks a guess from the stream's average speed, `>` means at least, and `?` means no idea yet.
  A reader shows the greatest of its streams' figures, with the first of these marks that applies:
  `?` if the figure is under a second and a stream shows `>` or `?`, `~` if the figure is a guess,
  and `>` if a stream shows `>` or `?`. Where a guess ties with a figure that isn't one, the other
  counts, both here and in the sentence below the table.
- **BACKLOG** is the newest message's number less the last one read, added up over the streams.
- **CATCH-UP** is when the last of its streams will have caught up. Otherwise it says why there's no
  such time: `stalled`, `losing ground`, `no reports`, `not gaining` or `measuring`. `1/3` means in
  one of its three streams. Rewinds are left out of the speed, so a reader that keeps rewinding may
  show a catch-up time that it never meets, beside its `rewound` label.
- **DATA LOSS** is how many unread messages have been discarded, or how soon the first could be.
- **NOTE** is `rewound` after a move backward, `skipped` after a jump over discarded messages, and
  `ahead` if the last message read is past the newest. Neither kind of jump counts as speed.

## What's proved
- A reader's backlog is exactly the sum of its streams' backlogs.
- A reader has a catch-up time only if its measured speeds shrink its total backlog, and each of its
  streams is empty, within the tolerance, or being read faster than it's written. The time is that of
  its slowest stream, and is long enough at that stream's speeds (up to 36,000 years).
- Recording a rewind labels it and adds nothing to the speed, which comes out the same however far
  back the reader went.
- A message is dated no earlier than any kept report that's without it, and no later than any that
  has it. Only one that's between two kept reports counts as measured.
- A reader's time behind is the greatest of its streams'. Unless it's shown as `?`, it's marked `~`
  exactly when only a guess reaches that figure, so one that's marked `>`, or has no mark, is never
  a guess. Putting a length of time into words is only tested.
- A reader has a data loss warning if any of its streams does. Given the speeds, a stream's time to
  loss is never too long. Measuring the discarding, and choosing which streams to forecast, are only
  tested.
- A line that's refused leaves all positions and histories as they were.

The rest is only tested: parsing and following the file, matching lines to readers and streams,
thinning old reports, how long labels last, sorting, keys, shortening names and drawing. The forecasts
are tested against a simulated queue, names on generated screens, and the built program on a million
lines. Overflow and indexes are checked at run time where they aren't proved.
