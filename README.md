# Queue Lag Watch

Queue Lag Watch is a terminal program for the people who run message queues. It shows how far behind
each program that reads a queue is, when it will catch up, and whether its messages will be
discarded before it gets to them.

A **queue** holds messages until they're discarded. It's split into numbered **streams**, such as
`orders/0` and `orders/1`, and each stream numbers its messages in the order that they're written. A
**reader** is a program that works through one or more streams at its own pace. Its **backlog** is
the messages that it has yet to read.

The program never connects to a queue. It follows a file, to which a collector of your own adds each
reader's position.

## Run it
Build the program, and start it on the sample file:

    stet build
    tmp/main examples/positions.log

It fills the terminal until you press `q`. On 80 columns, its table looks like this:

```
  READER                   BEHIND  BACKLOG CATCH-UP          DATA LOSS  NOTE
▸ mailer                   9m 19s    1,120 stalled           119 lost
▸ warehouse              ~21m 59s  531,200 losing ground     in 11m 25s
▸ fraud-check              3m 39s   12,110 losing ground 1/3 in 2h 49m
▸ search-index             4m 19s   29,100 in 10m 50s
▸ recommender              4m 00s   72,120 in 8m 01s                    rewound
▸ billing                     <1s       18 keeping up
```

The readers in most danger come first. mailer has stopped reading, and has already lost 119
messages. warehouse is about 22 minutes behind and reads more slowly than messages are written, so
it will start to lose them in 11 minutes. search-index will catch up in 11 minutes. The heading says
that there have been no reports for a long time, because the sample is an old file.

fraud-check is losing ground in one of its three streams. To see which, press ↓ twice and then
Enter:

```
▾ fraud-check              3m 39s   12,110 losing ground 1/3 in 2h 49m
    orders/1               3m 39s   12,100 losing ground     in 2h 49m
    orders/0                  <1s        4 keeping up
    orders/2                  <1s        6 keeping up
```

| Key | What it does |
|-|-|
| ↑ ↓, Page Up, Page Down, Home, End | Select a row, whose figures appear below the table |
| Enter or Space, → ← | Unfold a reader into its streams, or fold it |
| `a` | Unfold every reader, or fold them all if any is unfolded |
| `m` | Mute the selected reader, or unmute it. On a stream's row, it acts on that stream's reader |
| `d` `t` `b` `n` | Sort by danger, time behind, backlog or name |
| `q` | Quit |

## Watch your own queues
Have your collector add a line to a file for each reader in each stream, every few seconds or
minutes, and start the program on that file. A line gives the numbers of the stream's newest and
oldest messages, and of the last one that the reader has read:

    # TIME               QUEUE  STREAM NEWEST OLDEST READER  LAST_READ
    2025-03-01T09:00:00Z orders 0      1000   1      billing 500
    2025-03-01T09:00:10Z orders 0      1100   1      billing 700

Times are RFC 3339, and names have no spaces. A reader that has read nothing reports the number
before the first message, which may be -1. An empty stream's oldest is one above its newest. A line
counts once its newline is written. Damaged lines are ignored, and counted on the screen. The file
may be rotated or emptied while it's being watched.

## What's proved, in short
The compiler proves the main rules for every input, from a parsed line to the text in the table:
- A reader's backlog is exactly the sum of its streams' backlogs.
- No catch-up time is shown for a reader that's measured as losing ground.
- A rewind, which is a move back to an earlier message, is labeled and doesn't count as reading.
- In order of danger, a reader with a warning of data loss is above every reader without one.

Reading the file, the options, the keys and the drawing of the screen are only tested. A forecast is
only as good as the speeds that were measured, so read the [limits](#limits) before you rely on one.
[What's proved and what's tested](#whats-proved-and-whats-tested) has the details.

## Options
- `--window 1m` sets the **window**, which is how long speeds are measured over. Make it at least as
  long as the time between a reader's reports.
- `--tolerance 10s` sets how far behind a reader can be and still be keeping up.
- `--retention` says how long a queue keeps its messages, so that a warning can come sooner.

The window and the tolerance above are the defaults.

### Retention
Unless you say how long a queue keeps messages, there's no warning until a stream has been seen to
discard. `--retention orders=24h` covers every stream of that queue, and may be repeated for other
queues. `--retention 7d` covers every queue that isn't named. Times are written as for `--window`,
and the name ends at the last `=`. An empty name, a time that's unreadable or not above zero, a
queue named twice, or two bare times exits with 2. Once the file is read, the screen says
`No queue named ordrs.` for the first named queue that has no accepted line.

A message expires when it's older than its retention. Where a reader has a backlog in a stream and
has lost nothing there, the expiry forecast is how soon its next message will be an expired one. It
takes the backlog to have been written evenly over the time behind, and reading and writing to go on
at their measured speeds. A reader with no speed, or with `no reports`, is taken not to be reading.
If its next message has already expired, it shows `any moment`, even if it's catching up. Only
reported discards count as lost. There's no expiry forecast of a week or more, or for a reader
that's keeping up in that stream and is less than half the retention behind.

When the selected row has an expiry forecast, a line below the table is about the stream where it's
soonest, or the first by name in a tie:

    orders/0 keeps 15m 00s. Reading 100/s would stay within that.

That speed is the greater of the speed of writing, and the backlog divided by the retention, rounded
up. It's left out if there's no speed to go by, or the next message has already expired.

## Muting
`m` quiets a reader that's behind on purpose, such as a nightly export. Its row is dimmed and says
`muted`, and in order of danger it sinks below the readers that are caught up. The heading counts it
as `muted`, and not as `falling behind`. Its figures, its streams' rows and the other three orders
don't change. It stays muted until you press `m` on it again, or quit.

Muting doesn't hide a rewind, or anything under DATA LOSS. A muted reader with something there still
sorts by danger above every reader without, and is counted as `at risk of data loss`. One that's
rewound says `rewound` in place of `muted`. But `muted` does replace `skipped`, which may be the
row's only sign that messages were lost. Unfolded, the stream's own row still says `skipped`.

## The columns
- **READER** is the reader's name, or `queue/number` for a stream. A name that doesn't fit beside
  the figures loses its middle, as in `production.pay….settled.v2/11`, and a stream's number stays
  whole if there's room. From 72 columns on, a wider screen never shows less of it. Two names that
  differ only in the middle may still look alike. Names in the sentences below the table are
  shortened too, so on 80 columns or more, the one about the next message always shows its whole
  time and any "at a guess".
- **BEHIND** is the age of the reader's next message, in the stream where that's oldest. It comes
  from the reports on either side of that message. For one that's older than the first report, `~`
  marks a guess from the stream's average speed, `>` means at least, and `?` means no idea yet.
  A reader shows the greatest of its streams' figures, with the first of these marks that applies:
  `?` if the figure is under a second and a stream shows `>` or `?`, `~` if the figure is a guess,
  and `>` if a stream shows `>` or `?`. Where a guess ties with a figure that isn't one, the other
  counts, both here and in the sentence below the table.
- **BACKLOG** is the newest message's number less the last one read, added up over the streams.
- **CATCH-UP** is when the last of its streams will have caught up. Otherwise it says why there's no
  such time: `stalled`, `losing ground`, `no reports`, `not gaining` or `measuring`. `1/3` means in
  one of its three streams. A rewind is left out of the speed of reading, and so is the whole step
  that takes the reader back to where it had got to, or past there. Rereading that stops short of
  there counts, so a reader that keeps rewinding may show a catch-up time that it never meets,
  beside its `rewound` label. The speed of writing is measured both with those steps and without,
  and the faster is used. A step that's longer than the window is left out of both speeds, once
  later steps give a speed without it.
- **DATA LOSS** is how many unread messages have been discarded, or how soon the first could be.
  That's the sooner of the forecast from the pace of discarding and the expiry forecast, and the
  former if they tie. An expiry forecast shows as `in ~9m 00s` if the next message's date is a
  guess, and as `in <29m 00s` if that stream's BEHIND is marked `>` or `?`. `any moment` has no
  mark. A reader shows the soonest of its streams' forecasts, with that one's mark. In an exact tie,
  no mark wins, and then `<`.

  The pace of discarding is measured over a window or more, up to the oldest number's latest rise.
  If that number also rose no more than a window before, there's a second pace, from the earliest
  such rise. While a reader is still reported, both are also measured from just the discards up to
  its own last line. The soonest forecast is the one that counts.
- **NOTE** is `rewound` after a move backward, `skipped` after a jump over discarded messages, and
  `ahead` if the last message read is past the newest. Neither kind of jump counts as reading. A
  skip is only seen if the reader's line before it showed those messages gone. A muted reader says
  `muted`, unless it's `rewound`.

## Which lines count
The screen goes by the latest time in the file, so an old file shows how things stood then. The
heading says so if that's more than two windows ago.

A reader is **still reported** in a stream for two windows after its last line there, and is shown
as of that line. After that it shows `no reports`. It's then taken not to have moved, and is set
against what the other readers report.

A fall in a stream's newest or oldest number is believed only when it's below the one in the same
reader's own last line for that stream. Any other number that's below what the stream had reached
earlier is out of date. Its own reader is judged by it, but it changes no message's date, no pace of
discarding and no other reader's figures. Each of a line's two numbers is judged separately. When a
fall in the newest is believed, the stream is taken to have been cut short or made anew.

If a number falls, and its next rise takes it straight back to where it had been, or higher, the
fall was stray. From then on, the lower numbers in between count as having been out of date.

## Limits
### A warning can be late or missing
- A warning may end before the next batch of discards comes. That can happen after a stream's first
  batch, when each batch takes a couple of minutes, or when a small discard follows large ones.
- A discard and a jump between the same two reports count as reading, so that loss isn't shown. A
  reader that's moved up to the oldest message before each report is never warned.
- A reader whose lines are stale, or have stopped in the last two windows, can look caught up, even
  while another's line shows that its messages are gone.
- A countdown runs from the reader's own last line, which can be two windows before the heading's
  time.
- Uneven traffic makes the expiry forecast inexact, and the speed advised with it.
- A retention is set against BEHIND even when that's only a lower bound, so a reader that's marked
  `>` may have expired messages and no warning.

### A warning can be needless
- A loss warning stays when all of a stream's reports stop.
- A stalled reader on a queue that keeps a week or less has a warning, so it stays on top though
  it's muted.
- Messages count as lost even if the reader has read them or never wanted them, as when it's rewound
  to before the oldest, or is new and reports -1 on an old stream.

### A jump can mislead
- A jump forward counts as reading, unless it undoes a rewind or is labeled `skipped`. So a stray
  one can give a stalled reader a catch-up time, even once the reader is back where it was.
- A rewind from `ahead` loses its label after a window, though the reader may still be rereading.
- A reader that's `ahead` in one stream may show `losing ground` though its backlog is shrinking.
- The sentence below the table can be about another stream than the one that NOTE's label is for.

### A stream that's cut short or made anew can mislead
- A stream that's made anew isn't noticed until a reader that knew it before reports it. If those
  have all gone, a new reader isn't warned of its discards while its numbers are below the old ones.
- A reader that keeps its old number shows `caught up`, and the only sign is `ahead`.
- The new stream's first messages may have old dates, which can raise a false alarm.
- A stream that really is cut short, and regrows that far in one step, keeps its old dates.
- A rise is always believed. If a dead reader repeats its old numbers after a stream is made anew,
  the live readers look further behind than they are, until their numbers pass those.

### A late or stray line can mislead
- A late line doesn't overrule a stale one that was written before it. Its higher number counts only
  for its own reader, until a line comes that isn't late.
- A stray low number is believed until the next rise, and for good if that rise stops short.
- For its own reader, a stray line that lowers both the newest number and the last read is taken for
  a stream that's made anew. If the next line is back where it was, that jump counts as reading.
- A line that's cut inside its last number, and then gets a newline, looks whole and is believed.

### Clocks have to be right
- Any difference between collectors' clocks can change BEHIND by as much. With one clock 100 seconds
  fast, a reader on the other that's 105 seconds behind looks to be keeping up. If they differ by
  more than two windows, the readers on the slower one show `no reports`.
- A time that's too late, but isn't in the future, is believed. After one wrong year in an old file,
  that reader's later lines for the stream are ignored, and the other readers show `no reports`.

### Some files cause trouble
- A file that's replaced by a copy counts as rotated, so it's read again from the start. Most of its
  old lines are counted as ignored, but those that share a reader's latest time count again, and can
  make up a rewind.
- A byte-order mark gets the first line ignored, as having a bad time.
- Each stray number costs a copy of its stream's history, which has every discard of the last three
  windows. So a file that's full of them is slow to load with a window of hours.

## What's proved and what's tested
The proofs start at a parsed line, and stop at the table's rows and the text of their cells. Turning
a count or a length of time into words is only tested.

Catch-up times and warnings are proved to follow from the measured speeds. It isn't proved that
those are the speeds right now, or that they'll last. At the first report after a gap, a reader's
speed is averaged over the whole gap. At the first rise after a stream starts or resumes discarding,
that pace is averaged over the whole quiet spell. Until the next one, a stalled reader can show a
catch-up time, and a loss can come with no warning.

- **Lines.** A line that's refused changes nothing. One that parses is refused only if it's out of
  order or in the future. Otherwise it goes to its own reader and stream, and to no other.
- **Stale numbers.** A stream's newest or oldest number falls only when a reader's own does. An
  out-of-date number changes nothing in the stream's history. That other readers' figures are then
  as they'd be without it is only tested.
- **Stray numbers.** If a number falls once or more, and a later line takes it straight back, the
  stream's dates and discards are as they'd be without the falls. That's proved where the lines are
  in order of time, and no earlier fall is still in doubt. The other cases are only tested, as is
  that other readers' figures are then the same.
- **Totals.** A reader has each stream that it was reported in exactly once. Its backlog and its
  count of lost messages are exactly the sums of those streams'.
- **Speeds.** A speed counts the time between reports, the messages written, and those read less any
  skipped. It leaves out a step in which the stream is cut short, and one that's longer than the
  window if the others give a speed. The speed of reading also leaves out a rewind, and the step
  that undoes it, however long after, unless that place was cut from the stream. The speed of
  writing is the faster of those with and without such steps. With no rewind, undoing or cut in the
  window, a reader is measured as gaining in a stream only if it has gained on the newest message
  since its last report before the window, or since the end of a gap that's left out.
- **Catching up.** CATCH-UP shows a time only if the reader reads faster than messages are written,
  both in total and in each stream where it isn't caught up or keeping up. It does show one then,
  unless it has no such stream, or one is no longer reported. The time is that of the slowest
  stream, rounded up to a second. Reading past the newest message adds no gain to the total. That a
  reader with a catch-up time has then really shrunk its whole backlog is only tested.
- **Labels.** A rewind is shown as `rewound` for a window. The label then stays while the reader is
  rereading, even if it rewinds again, unless it had been `ahead` or the stream is cut short. A skip
  that's seen is shown as `skipped` for a window, unless `rewound` or `muted` is shown. Both windows
  go by the reader's own reports.
- **Dates.** If the reports of a stream's newest number never fall as time goes on, a message is
  dated between the last report without it and the first with it, give or take 1/64 of its age. The
  lines may come in any order. If the number does fall, a date is proved to agree only with the
  reports that are still kept, and a fall to below the first report drops all the earlier ones. A
  date that isn't between two kept reports counts as a guess or a bound. How far back a guess goes,
  and where between two reports a date falls, are only tested.
- **Time behind.** A reader's time behind is the greatest of its streams'. Unless it's shown as `?`,
  it's marked `~` exactly when only a guess reaches that figure, so one that's marked `>`, or has no
  mark, is never a guess.
- **Data loss.** If the speed of reading and either pace of discarding would lose a message within a
  week, before the reader catches up, it's warned of a loss by that time, unless it's keeping up.
  When a stream's reports stop, a warning that its last line left never ends or gives more time.
  DATA LOSS is blank exactly when none of the reader's streams has a loss or a forecast. Finding
  when each discard happened is only tested. So are picking out those up to a reader's own last
  line, and the rule that another reader's later line never ends or delays its warning.
- **Retention.** In each stream, stating a retention never removes or delays a warning, and changes
  none of the numbers, dates, speeds or labels that the other columns come from. That whole rows
  then read the same is only tested. A reader whose BEHIND in a stream is more than the retention
  always has a warning. Where that's marked `~`, `>` or `?`, its messages may really have expired
  without one.
- **Expiry.** Every stream with a retention gets the expiry forecast, with just the exceptions in
  the section on retention. If even traffic at the measured speeds would bring the reader to an
  expired message within a week, that forecast is no later, and at most a microsecond earlier. Its
  mark comes from the next message's date, in a stream where the forecast is soonest.
- **Advice.** The advice is about a stream with the soonest expiry forecast. The speed is worked out
  as described above, and reading at least that fast, against the same writing, leaves that stream
  with no expiry forecast. That the sentence shows that speed, rounded up, is only tested, as is
  which stream wins a tie.
- **Rows.** Each update gives each reader one row. In order of danger, one with a warning is above
  every reader without one, whichever of them is muted.
- **Muting.** Muting acts on just the selected row's reader, and changes no reader's figures, in
  total or in any stream. No update, sorting or folding changes who's muted. In order of danger, a
  muted reader with no warning is below every reader that isn't muted. Two muted readers are ranked
  as they'd be unmuted, and so are any two in the other orders. That the rows follow that ranking is
  only tested, as are the heading, the dimming, which rows say `muted`, and that unmuting brings
  back the same screen.

The rest is only tested: the options and the notice of an unknown queue, parsing and following the
file, passing the latest figures to the table, the rest of the sorting, unfolding and keys,
shortening names, drawing the cells, and the sentences below the table. Forecasts are tested against
a simulated queue, damaged and half-written lines on generated files, cells and names on generated
screens, and the built program on a million lines. Overflow and indexes are checked at run time
where they aren't proved, as is that every reader's stream has a history. The proofs say nothing of
a call that fails such a check.
