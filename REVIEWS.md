# Reviews

## 2027-01-06, of ea2a3a0
Everything below was seen in the built program on a terminal, with no options unless they're given.

I tried discarding that starts, pauses or comes in batches, gaps in the reports, rewinds, skips, stale
and stray lines, streams made anew, and two clocks. These showed no bug: muting twice, with sorting,
folding and rotation; a file that's rotated, emptied, half-written, relinked or replaced by a pipe;
odd names, times and options; the largest numbers; and screens down to 1 by 1. 4 million lines, or
100,000 readers, load in under 4 s, and a key then takes at most a quarter of a second.

### Bugs, worst first

**1. When discarding starts after a quiet spell, messages are lost with no warning.**

    2025-03-01T09:00:00Z orders 0 9000 0    billing 0
    2025-03-01T09:59:00Z orders 0 9000 0    billing 3540
    2025-03-01T10:00:00Z orders 0 9000 0    billing 3600
    2025-03-01T10:00:10Z orders 0 9000 1000 billing 3610
    2025-03-01T10:00:20Z orders 0 9000 2000 billing 3620
    2025-03-01T10:00:30Z orders 0 9000 3000 billing 3630

- Right: a warning of a loss within seconds (SPEC.md, and rule 5). Three reports running show 100/s
  discarded against 1/s read, and 631 messages are left. Without the first two lines, it says `in 6s`.
- Seen: DATA LOSS is blank, and the heading says just `1 reader`. The next report at those speeds
  shows `359 lost`.
- With a report every 10 s for the whole hour, a similar reader was told `in 29m 20s` when it had 6 s.
  With `--window 10m`, and discarding that resumed after 8 hours, there was no warning 9 minutes
  later, at the last report before the loss.

**2. After a gap in the reports, a stalled reader has a catch-up time, and no warning.**

    2025-03-01T09:00:00Z orders 0 100000 0     billing 0
    2025-03-01T10:00:00Z orders 0 136000 36000 billing 36550
    2025-03-01T10:00:25Z orders 0 136250 36250 billing 36550
    2025-03-01T10:00:50Z orders 0 136500 36500 billing 36550

- Right: no catch-up time, and a warning (rules 2 and 5). Speeds are measured over the last minute.
  In 50 s of that it read nothing and its backlog grew, and 51 messages are left. Without the first
  line, it says `stalled` and `in 5s`.
- Seen: CATCH-UP says `in 84d 10h`, DATA LOSS is blank, and the sentence is "Reading 10.01/s against
  10/s written." The next report, 25 s on, shows `199 lost`. It lasts for a window after the gap.

**3. A reader that's `ahead` in one stream gets the wrong CATCH-UP, in either direction.**

    2025-03-01T09:00:00Z orders 0 1000 0 billing 0
    2025-03-01T09:00:00Z orders 1 100  0 billing 50000
    2025-03-01T09:01:00Z orders 0 1600 0 billing 900
    2025-03-01T09:01:00Z orders 1 700  0 billing 50000

- Right: `in 2m 20s`. Its backlog fell from 1,000 to 700, and its streams' rows say `in 2m 20s` and
  `caught up`.
- Seen: `losing ground`, and `1 falling behind`.

And the other way:

    2025-03-01T09:00:00Z orders 0 1000  0 billing 0
    2025-03-01T09:00:00Z orders 1 100   0 billing 100
    2025-03-01T09:00:00Z orders 2 100   0 billing 100
    2025-03-01T09:01:00Z orders 0 1600  0 billing 660
    2025-03-01T09:01:00Z orders 1 100   0 billing 6100
    2025-03-01T09:01:00Z orders 2 60100 0 billing 55100

- Right: no catch-up time (rule 2), since its backlog grew from 1,000 to 5,940.
- Seen: `in 15m 40s`.

**4. Reading the same lines twice can make up a rewind.** Watch this file, and then replace it with a
copy of itself, by `cp p.log new; mv new p.log`:

    2025-03-01T09:00:00Z orders 0 1000 1 billing 500
    2025-03-01T09:00:10Z orders 0 1100 1 billing 700
    2025-03-01T09:00:10Z orders 0 1105 1 billing 710

- Right: the row doesn't change. The reader never went back, and README.md says that a copy's old
  lines are counted as ignored.
- Seen: `rewound`, and "orders/0 was rewound by 10 at 2025-03-01T09:00:10Z."

### For the owner to decide
Each of these follows from a rule or a limit in README.md or NOTES.md, or from a case that a claim
leaves out, but could hurt a user.

They hide trouble:
- **One stray newest number wipes every reader's dates.** export was `58m 19s` behind and `stalled`,
  with a loss `in 1m 40s` under `--retention 1h`. After one line of another reader's with a newest of
  -1, and then true lines again, it showed `4s` and `keeping up`, with no mark and no warning.
- **Clocks that agree to within two windows still change BEHIND.** With one collector 100 s fast, a
  reader on the other that's 105 s behind shows `4s` and `keeping up`.
- **A reader that's moved up to the oldest message before each report is never warned.** It can lose
  every message for ten minutes, and shows only `not gaining`.
- **A stray jump forward counts as speed, even once it's taken back.** Last reads of 100, 10,100, 100
  and 100, ten seconds apart, give a stalled reader with 10,200 unread `in 21s`, beside `rewound`. One
  that rewinds to 0 every 30 s shows `in 26m 40s` while its backlog grows.
- **The warning from a first batch of discards ends too soon.** With hourly batches, the first of them
  5 minutes into the file, a reader that will lose messages to the second has no warning 5 minutes
  before it.
- **A stale or silent reader can show `caught up` while another's line shows its messages gone.** For
  a silent one that lasts two windows, which is two hours with `--window 1h`.
- **A retention is set against BEHIND even when that's only a lower bound.** A reader at `>1m 00s`
  that's catching up has no warning under `--retention 1h`, however old its messages really are.
- **`muted` replaces `skipped`,** which was the row's only sign that 499 messages were lost. README.md
  says that muting never hides data loss. The sentence is still there if the row is selected.
- **A rewind from `ahead` loses its label after a window,** though the reader is still rereading. Seen
  with a newest of 1,000, and last reads of 1,001, 0, and 70 s later 100.
- **A line that's cut inside its last number, and then gets a newline, is believed.** 1090 cut to 10
  shows `rewound` and a backlog of 1,090. Rule 6 holds only for damage that can be seen.

They're a nuisance:
- **A muted reader stays on top with `--retention 7d`,** which is README.md's own example, since a
  stalled reader then has a loss `in 6d 23h`. NOTES.md's first question says this only of a retention
  of under a week.
- **A stream that's made anew raises false alarms.** A reader that's 5 messages and under a second
  behind showed `1h 02m`, and `any moment` under `--retention 1h`. After a dead reader repeated its old
  numbers once, another such reader showed `9m 59s` and `losing ground`.
- **A byte-order mark gets the first line ignored.** That's counted on the screen, as a bad time.

## 2027-01-07, of 66c66ae
The code is the same as in the review above, so this one looks elsewhere, and doesn't repeat what that
found. Everything below was seen in the built program on a terminal, with no options unless they're
given.

I tried readers of one stream that are reported at different times, batches of discards that are slow
or uneven, bursts of writing around a rewind, and readers that outlive or replace a stream. These
showed no bug: keys after resizing, on an empty table, and with Alt, Ctrl or a paste; Ctrl-Z, signals,
no color and no terminal; a file that's cut part way, emptied under a writer that doesn't append,
rotated in mid-line, or replaced by a folder; tabs, CRLF, leap seconds and lines of 3 MiB. 8.6 million
lines load in 4 s for 1,000 pairs of reader and stream, in 9 s and 420 MB with `--window 24h`, and in
11 s for 100,000 pairs with a retention.

### Bugs, worst first

**1. A reader's warning ends when another reader's line shows that its messages are gone.** Watch this
file, in which 600 messages are discarded every 10 minutes. billing has a loss at `any moment`.

    2025-03-01T09:00:00Z orders 0 9000  0   billing 100
    2025-03-01T09:10:00Z orders 0 9600  600 billing 700
    2025-03-01T09:18:50Z orders 0 10130 600 billing 1000
    2025-03-01T09:19:50Z orders 0 10190 600 billing 1060

Then add a line that shows the next batch going, just as forecast:

    2025-03-01T09:20:00Z orders 0 10200 1200 search 10200

- Right: billing still has a warning (SPEC.md, and rule 5). Ten seconds ago it was at 1,060 and reading
  1/s, and all below 1,200 is now gone. Its own last line, which NOTES.md says it's judged by, still
  calls for `any moment`.
- Seen: DATA LOSS is blank, and the heading says just `2 readers`. billing sorts below a stalled reader
  that has no warning. It stays so until its own next line, which at 09:20:50 shows `79 lost`, or for
  two windows if there's none.
- It takes no gap in the reports, and no stale line. With two readers that are each reported every
  minute for an hour, 30 s apart, `any moment` became `in 47m 35s` at the batch, and `74 lost` 30 s
  later.

**2. A burst of writing as a reader finishes rereading leaves it with a catch-up time.**

    2025-03-01T09:00:00Z orders 0 10000  0 billing 1000
    2025-03-01T09:00:10Z orders 0 10100  0 billing 0
    2025-03-01T09:01:00Z orders 0 10600  0 billing 900
    2025-03-01T09:01:10Z orders 0 110600 0 billing 1080

- Right: no catch-up time (SPEC.md, and rule 2). In the last minute its backlog grew from 10,100 to
  109,520, and it never went back in that time. README.md leaves the last step out of the speed, but
  rule 2 has no such exception. Without the first line, it says `losing ground`, and "Reading 18/s
  against 1,675/s written."
- Seen: `in 3h 48m`, and "Reading 18/s against 10/s written." NOTE is blank, and the heading says just
  `1 reader`.
- A burst in the rewind's own step does the same. After a rewind by 1, with a backlog that had gone
  from 1,000 to 100,801 in 20 s, it said `in 1h 24m`, beside `rewound`.

### For the owner to decide
Each of these follows from a rule or a limit in README.md or NOTES.md, but could hurt a user.

They hide trouble:
- **Regular batches get no warning if each takes a couple of minutes.** After four hourly cleanups of
  2 minutes each, a stalled reader had 101 messages left. Its warning ended within 3 minutes of the
  fourth, and it next showed `199 lost`. README.md gives this limit only for a warning that rests on
  one batch.
- **One small discard cancels the warning from the large ones before it.** With 3,600 discarded each
  hour, a stalled reader with 801 left had a warning. One more message went at the half hour, and it
  had none from then until `2,799 lost`. Without that one discard, it says `any moment`.
- **A new reader of a stream that's made anew is never warned,** if the stream's old readers have gone.
  With 13 reports running that showed 10/s discarded, and 101 messages left, a stalled one had a blank
  DATA LOSS, and then `99 lost`.
- **A reader that keeps its old number when a stream is made anew is `caught up`.** It was at 50,000,
  and read none of the 6,000 new messages, half of which were discarded. The only sign is `ahead`, which
  doesn't move it up the table or show in the heading.
- **A countdown runs from the reader's own last line, and not from the time in the heading.** With
  `--window 10m`, a loss `in 30s` at 09:01 was still `in 30s` "as of" 09:10. README.md says that
  everything is worked out as of the latest time in the file.

They're a nuisance:
- **Messages count as lost though the reader had read them, or never wanted them.** One that was caught
  up at 9,000, and is rewound to 0, shows `4,999 lost`. A new one that reports -1 on an old stream shows
  `5,000,000 lost`, and sorts above a reader that has really lost 999.
- **One wrong year spoils an old file from there on.** After a line with 2026 for 2025, its reader's
  later lines were ignored and it showed `~7y` and `in 4y`. The other reader showed `no reports`.
- **The sentence can be about something other than the label.** A reader that's `ahead` in orders/0
  and has skipped 499 messages in orders/1 says `skipped`, over "orders/0 is read past its newest
  message."
