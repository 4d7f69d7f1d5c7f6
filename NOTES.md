# Notes

## Rules that must always hold
1. A reader's backlog is exactly the sum of its streams' backlogs.
2. No catch-up time is shown for a reader that is losing ground.
3. A rewind is labeled. Neither a rewind nor the jump that undoes it ever counts as reading.
4. A reader's next message is dated between the last report without it and the first report with it,
   give or take 1/64 of its age. A date that the reports can't back up is marked as a guess, so a
   time behind that's marked `>`, or has no mark, is never one.
5. A reader has a warning if its unread messages are gone or about to go, or if it's further behind
   in a stream than the retention. It then sorts by danger above every reader that has none.
6. Unless a stream's numbers fall, another reader's later line never ends or delays the warning from
   discards that a reader's own last line calls for. That holds while the reader is still reported,
   which is for two windows. A line with the same time and a higher oldest number is a later one.
7. A damaged or half-written line never changes a number on the screen.
8. A number that's out of date changes nothing that's shown for another reader, and nor does a stray
   low number once it's taken back.
9. Stating a retention never removes or delays a warning, and never changes a row's BEHIND, BACKLOG,
   CATCH-UP, NOTE or count of lost messages.
10. Reading at the speed advised, with all else the same, would leave that stream with no expiry
    forecast.
11. Muting changes no figure in any row, and no sentence below the table. Once a reader is unmuted,
    its row, its place and the heading are as they'd be if it had never been muted.
12. Shortening a name never changes or hides a figure. From 72 columns on, a wider screen never
    shows less of a name in the table.

## Other rules
These are the ones that neither SPEC.md nor README.md gives.

### The file
- A line is ignored if it's older than the last for its reader and stream, more than 5 minutes ahead
  of this machine's clock, or longer than 1 MiB with its newline. Message numbers run from -1 to
  2^63 - 2.
- What has been learned outlasts a rotation. The old file is followed until the new one has
  something in it.
- A file that goes missing is waited for, but one that can't be read at the start exits with 1, as
  having no terminal does. A bad option exits with 2, and Ctrl-C with 130.
- A reader is one name, in however many queues. It's never dropped until a restart on a file without
  it.

### A stream's numbers
- When a stream is cut short or made anew, the dates of higher numbers are forgotten. If the newest
  number falls below the oldest that's believed, a reader that's no longer reported is set against
  an empty stream.
- Of several falls in a row, a rise takes back each one that it gets back from. The rest are real,
  unless it only returns to where they had left the number. A fall in a late line is out of date at
  once. The reader that had a stray line keeps the speeds and labels that the line gave it.
- A line with an out-of-date number still moves the file's time on. An out-of-date oldest number
  doesn't count as a report that nothing was discarded.
- A line that's older than another reader's for the same stream still dates that stream's messages,
  and shows its discarding, unless its number is at odds with the reports before and after it.
- Of lines with the same time, the one with the lower number is taken to have come first. So a
  reader that's no longer reported is set against the higher, unless a reader's own number then
  falls.

### Speeds and rewinds
- Losing ground is judged over the window. One bad report doesn't take away a catch-up time if the
  reader has still gained over the window.
- A reader with no speed of reading has no speed at all. So a step that's longer than the window
  still counts if the only later ones rewind, or undo a rewind.
- Each rewind is undone by the first step back to the place that it left, even if the reader is
  still short of an earlier rewind's, or the label has ended. But if the reader's own newest number
  falls to below that place, on the rewind's line or a later one, the reader isn't rereading, and
  passing that place counts as reading.

### Forecasts
- A loss is forecast from discards only once the stream has been seen to discard, after the time of
  its first report, which isn't a rise. It's forecast only up to a week ahead. A reader with no
  speed is assumed not to be reading.
- The warning from either pace ends if the stream's reports show nothing discarded for two windows,
  or for twice as long as that pace was measured over, if that's longer. If all of its reports stop,
  it's assumed to go on discarding, so a warning counts down to `any moment`.
- Once a reader is no longer reported, the forecast from the discards up to its own last line still
  counts only if the stream's reports stopped with that line.
- There's no forecast from discards for a reader that will catch up first, or for one that's keeping
  up and is less than halfway back to the oldest message.
- A forecast of either kind that's under a second shows as `any moment`. A message that's exactly as
  old as its retention hasn't expired yet.

### The table
- The danger order is: most lost, soonest to lose, stalled, losing ground, no reports, not gaining,
  measuring, catching up, keeping up, caught up. Ties go to the furthest behind, except among those
  that are keeping up, and then by name.
- A muted reader with a warning is placed by what it has lost or how soon it will, and loses a tie
  in that to one that isn't muted. A muted row is dimmed in its usual colors.
- Times behind, and forecasts, tie only if they're equal to the microsecond, and not if they just
  round to the same text. A stream that's caught up wins a tie with a guess of `0s`, but it has no
  next message, so the sentence below the table is then about the guess.
- The selection stays on the top row until the user picks one, and then follows it. Muting picks the
  row that it's on. Sorting sends it back to the top.
- The backlog column is left out under 72 columns.
- A name fits if it fits its column. That's what the figures of all the rows leave. From 120 columns
  on, if there's room to spare, it's just as wide as the longest name, or 30% of the screen if
  that's more. A stream's number that has no room is shortened along with the rest of its name.

### Below the table
- The sentences are left out on a screen of under 16 rows, not counting the rows of any notices.
- In every sentence, the name gets the room that the rest leaves. If there's none, a
  stream is shown as `…/number`, and the sentence is cut at the edge of the screen.
- The line about retention is there even if DATA LOSS shows a sooner forecast from discards, or what
  another stream has lost. It comes last, and takes a row from the table only if all four other
  sentences are there. Streams that tie for it go by queue and then by number, so `orders/2` is
  before `orders/10`.
- The least speed that's advised is `0.01/s`, and never `<0.01/s`.
- `No queue named …` stays while more of the file is read. It takes one row, so a long name is
  shortened. Queue names have to match exactly, in case too.
