# Reviews

## 2027-01-06, of ea2a3a0
Everything below was seen in the built program on a terminal, with no options unless they're given.

I tried discarding that starts, pauses or comes in batches, gaps in the reports, rewinds, skips, stale
and stray lines, streams made anew, and two clocks. These showed no bug: muting twice, with sorting,
folding and rotation; a file that's rotated, emptied, half-written, relinked or replaced by a pipe;
odd names, times and options; the largest numbers; and screens down to 1 by 1. 4 million lines, or
100,000 readers, load in under 4 s, and a key then takes at most a quarter of a second.

### Bugs, worst first

**1. When discarding starts after a quiet spell, messages are lost with no warning.**

    2025-03-01T09:00:00Z orders 0 9000 0    billing 0
    2025-03-01T09:59:00Z orders 0 9000 0    billing 3540
    2025-03-01T10:00:00Z orders 0 9000 0    billing 3600
    2025-03-01T10:00:10Z orders 0 9000 1000 billing 3610
    2025-03-01T10:00:20Z orders 0 9000 2000 billing 3620
    2025-03-01T10:00:30Z orders 0 9000 3000 billing 3630

- Right: a warning of a loss within seconds (SPEC.md, and rule 5). Three reports running show 100/s
  discarded against 1/s read, and 631 messages are left. Without the first two lines, it says `in 6s`.
- Seen: DATA LOSS is blank, and the heading says just `1 reader`. The next report at those speeds
  shows `359 lost`.
- With a report every 10 s for the whole hour, a similar reader was told `in 29m 20s` when it had 6 s.
  With `--window 10m`, and discarding that resumed after 8 hours, there was no warning 9 minutes
  later, at the last report before the loss.

**2. After a gap in the reports, a stalled reader has a catch-up time, and no warning.**

    2025-03-01T09:00:00Z orders 0 100000 0     billing 0
    2025-03-01T10:00:00Z orders 0 136000 36000 billing 36550
    2025-03-01T10:00:25Z orders 0 136250 36250 billing 36550
    2025-03-01T10:00:50Z orders 0 136500 36500 billing 36550

- Right: no catch-up time, and a warning (rules 2 and 5). Speeds are measured over the last minute.
  In 50 s of that it read nothing and its backlog grew, and 51 messages are left. Without the first
  line, it says `stalled` and `in 5s`.
- Seen: CATCH-UP says `in 84d 10h`, DATA LOSS is blank, and the sentence is "Reading 10.01/s against
  10/s written." The next report, 25 s on, shows `199 lost`. It lasts for a window after the gap.

**3. A reader that's `ahead` in one stream gets the wrong CATCH-UP, in either direction.**

    2025-03-01T09:00:00Z orders 0 1000 0 billing 0
    2025-03-01T09:00:00Z orders 1 100  0 billing 50000
    2025-03-01T09:01:00Z orders 0 1600 0 billing 900
    2025-03-01T09:01:00Z orders 1 700  0 billing 50000

- Right: `in 2m 20s`. Its backlog fell from 1,000 to 700, and its streams' rows say `in 2m 20s` and
  `caught up`.
- Seen: `losing ground`, and `1 falling behind`.

And the other way:

    2025-03-01T09:00:00Z orders 0 1000  0 billing 0
    2025-03-01T09:00:00Z orders 1 100   0 billing 100
    2025-03-01T09:00:00Z orders 2 100   0 billing 100
    2025-03-01T09:01:00Z orders 0 1600  0 billing 660
    2025-03-01T09:01:00Z orders 1 100   0 billing 6100
    2025-03-01T09:01:00Z orders 2 60100 0 billing 55100

- Right: no catch-up time (rule 2), since its backlog grew from 1,000 to 5,940.
- Seen: `in 15m 40s`.

**4. Reading the same lines twice can make up a rewind.** Watch this file, and then replace it with a
copy of itself, by `cp p.log new; mv new p.log`:

    2025-03-01T09:00:00Z orders 0 1000 1 billing 500
    2025-03-01T09:00:10Z orders 0 1100 1 billing 700
    2025-03-01T09:00:10Z orders 0 1105 1 billing 710

- Right: the row doesn't change. The reader never went back, and README.md says that a copy's old
  lines are counted as ignored.
- Seen: `rewound`, and "orders/0 was rewound by 10 at 2025-03-01T09:00:10Z."

### For the owner to decide
Each of these follows from a rule or a limit in README.md or NOTES.md, or from a case that a claim
leaves out, but could hurt a user.

They hide trouble:
- **One stray newest number wipes every reader's dates.** export was `58m 19s` behind and `stalled`,
  with a loss `in 1m 40s` under `--retention 1h`. After one line of another reader's with a newest of
  -1, and then true lines again, it showed `4s` and `keeping up`, with no mark and no warning.
- **Clocks that agree to within two windows still change BEHIND.** With one collector 100 s fast, a
  reader on the other that's 105 s behind shows `4s` and `keeping up`.
- **A reader that's moved up to the oldest message before each report is never warned.** It can lose
  every message for ten minutes, and shows only `not gaining`.
- **A stray jump forward counts as speed, even once it's taken back.** Last reads of 100, 10,100, 100
  and 100, ten seconds apart, give a stalled reader with 10,200 unread `in 21s`, beside `rewound`. One
  that rewinds to 0 every 30 s shows `in 26m 40s` while its backlog grows.
- **The warning from a first batch of discards ends too soon.** With hourly batches, the first of them
  5 minutes into the file, a reader that will lose messages to the second has no warning 5 minutes
  before it.
- **A stale or silent reader can show `caught up` while another's line shows its messages gone.** For
  a silent one that lasts two windows, which is two hours with `--window 1h`.
- **A retention is set against BEHIND even when that's only a lower bound.** A reader at `>1m 00s`
  that's catching up has no warning under `--retention 1h`, however old its messages really are.
- **`muted` replaces `skipped`,** which was the row's only sign that 499 messages were lost. README.md
  says that muting never hides data loss. The sentence is still there if the row is selected.
- **A rewind from `ahead` loses its label after a window,** though the reader is still rereading. Seen
  with a newest of 1,000, and last reads of 1,001, 0, and 70 s later 100.
- **A line that's cut inside its last number, and then gets a newline, is believed.** 1090 cut to 10
  shows `rewound` and a backlog of 1,090. Rule 6 holds only for damage that can be seen.

They're a nuisance:
- **A muted reader stays on top with `--retention 7d`,** which is README.md's own example, since a
  stalled reader then has a loss `in 6d 23h`. NOTES.md's first question says this only of a retention
  of under a week.
- **A stream that's made anew raises false alarms.** A reader that's 5 messages and under a second
  behind showed `1h 02m`, and `any moment` under `--retention 1h`. After a dead reader repeated its old
  numbers once, another such reader showed `9m 59s` and `losing ground`.
- **A byte-order mark gets the first line ignored.** That's counted on the screen, as a bad time.
