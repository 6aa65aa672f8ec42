# Notes

## Open questions
The spec leaves these open. Each says what the program does for now.

- **Should an edit that became a blank be made again?** It isn't. On a bad network an office can
  also take a slow edit for an abandoned one, so an edit can become a blank though its author never
  crashed. At 70% loss that's about one edit in eight. The report shows what each blank was.
- **Which fixed order resolves a cycle?** The edits' numbers, and then Lisbon, Nairobi, Tokyo. So
  inside a cycle, another office's later edit can run before an earlier one, and an office that has
  made more edits has the last word. The alternative is to order a cycle by timestamps.
- **Should a rename match only whole words?** It replaces the exact text wherever it appears in the
  strings that it names, since some languages put no spaces between words. So renaming "cart" also
  changes "cartoon".
- **Should the report spell out characters that it can't show?** A newline, a tab and a direction
  mark all print as U+FFFD, so two texts that differ only in those look alike. The alternative is to
  print escapes, such as `\n`, as a script can.

## Rules that must always hold
1. An edit is settled the same way at every office: as itself, with one list of dependencies, or as
   a blank.
2. Of two conflicting edits that are both committed as themselves, at least one depends on the
   other. No edit lists one that it doesn't conflict with.
3. No office runs an edit twice, or before everything that it depends on, directly or indirectly,
   is committed there. It runs the edit as soon as that's so.
4. Conflicting edits run in the same order at every office. A blank conflicts with nothing.
5. Offices that have run the same edits have the same text.
6. An abandoned edit holds nobody up for good. Offices that are up and can reach a majority settle
   every edit that any of them has heard of.

## Other rules
- Two edits conflict if they name the same string, so two renames may conflict too.
- A string that nobody has written is empty, and an edit that names it creates it.
- A crash loses only the gathering and the ballots that the office had under way. What it has seen,
  promised, voted for and run survives, and what it had already sent may still arrive.
- Each office checks its unsettled edits once a round trip, which is twice `--max-delay`. It takes
  one over at the 6th check in a row with no news of it in Lisbon, the 8th in Nairobi and the 10th
  in Tokyo, so after at least 5, 7 or 9 round trips. It waits one more after each takeover, up to
  400 more.
- An edit that's taken over gets the latest vote of the majority that answers, or a blank if they
  have none. So one that a majority has voted for as its author proposed it stays itself.
- A blank depends on nothing and changes nothing. It still shows in the order that an office ran.
- An edit at an office that's down is never made and gets no number. The report lists it.
- Crashing an office that's down, restarting one that's up, or repeating a cut or a mend, does
  nothing.
- A script's events may be in any order. Those with the same time happen in the order written.
- A cut link loses the messages that are on it, and offices don't pass messages on for each other.
- An office that can reach nobody makes no more checks once all it has left to do is repeat its
  requests. The next message, crash, restart, cut or mend starts them again.
- A run skips to the next event, or ends, once the other offices that are up have settled all that
  they've heard of, or after 1,000 round trips with no event in which nothing was settled. Ending
  with no majority isn't a fault.
- An edit that's waiting is shown with one of the unsettled edits that it needs, not all of them.
- The graph shows an edit as settled if any office has settled it, even one that's down.
- Control characters and direction marks in a string are printed as U+FFFD.
- An edit or a key that's wider than 80 columns is printed whole, and doesn't widen other lines.
