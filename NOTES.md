# Notes

## Open questions
- **What does the file look like?** SPEC.md gives no format, so README.md defines one: a line for
  each reader in each stream, with a time and the three message numbers.
- **Is a reader losing ground when its total shrinks, but one of its streams grows?** We say yes,
  since at those speeds it never finishes. The screen says how many streams are affected.
- **What about a reader that rewinds over and over?** Rewinds are left out of its speed, as SPEC.md
  asks, so it can show a catch-up time that it never meets. It's labeled as rewound all that time.
- **Do discarded messages count in a backlog?** We say yes, until the reader moves past them.
  Otherwise a dead reader's backlog would stop growing just when it began to lose messages.

## Rules that must always hold
1. A reader's backlog is exactly the sum of its streams' backlogs.
2. No catch-up time is shown for a reader that is losing ground.
3. A rewind is labeled, and left out of the speed estimate.
4. A reader's next message is dated between the last report without it and the first report with it.
   A date that the reports can't back up is marked as a guess.
5. A reader whose unread messages are gone, or about to go, has a warning, and sorts above every
   reader that has none.
6. A damaged or half-written line never changes a number on the screen.
