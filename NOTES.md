# Notes

## Rules that must always hold
1. An edit is settled the same way at every office: as itself, with one list of dependencies, or as
   a blank.
2. Of two conflicting edits that are both committed as themselves, at least one depends on the
   other. No edit lists one that it doesn't conflict with.
3. No office runs an edit twice, or before everything that it depends on, directly or indirectly,
   is committed there. It runs the edit as soon as that's so.
4. Conflicting edits run in the same order at every office. A blank conflicts with nothing.
5. Offices that have run the same edits have the same text.
6. An abandoned edit holds nobody up for good. Offices that are up and can reach a majority settle
   every edit that any of them has heard of.
7. Of two conflicting edits, neither a blank, if one was committed at any office before the other
   was made, or the same office made it first, it runs first at every office.
8. Two different texts never print alike, byte for byte, and no control character or direction mark
   from a script is printed raw.
9. No edit of the script takes effect twice.
10. With `--outbox`, no edit leaves its outbox unless it's settled as itself or taken back, and an
    office that's up and can reach a majority empties its outbox.
11. With `--outbox`, no office runs an edit as itself until it has run, as itself, each conflicting
    edit that the script gives the same author earlier, and that wasn't taken back.
12. An edit that the report says was taken back changes no text at any office.
13. A withdrawal takes back one edit at most, and only its own office's.
14. A script means the same whichever line ends it has.
15. A withdrawal's row ends with the first of these that fits after the run, with the edit quoted as
    in the graph:
    - `took back nothing`, if it found no edit, or one that an earlier withdrawal was waiting for.
    - `took back` and the edit, if it has taken the edit back.
    - `too late for` and the edit, if any office has settled the making that it waited for as
      itself, even if its own office doesn't know yet.
    - `still waiting for` and the edit, if that making isn't settled, or is a blank that its own
      office hasn't settled.

Rules 1 to 8 hold with or without `--outbox`, where each making of an edit counts as an edit.

## Other rules
These add to SPEC.md and README.md.

### Scripts and edits
- A script's events may be in any order. They happen in script order: by time, and then as written.
- Crashing an office that's down, restarting one that's up, or repeating a cut or a mend, does
  nothing.
- A string that nobody has written is empty, and an edit that names it creates it.
- A rename replaces the exact text wherever it appears in the strings that it names, and not only
  whole words. So renaming "cart" also changes "cartoon". One that names a string twice is refused.
- An error's line number counts every line end, and CRLF once.

### The order of edits
- Edits of a cycle that have the same time run by number, and then Lisbon, Nairobi, Tokyo.
- Time matters only inside a cycle. Otherwise an edit runs after what it depends on, even if it was
  made earlier.
- Without `--outbox`, an edit's time is the script's. An office knows that time only as it knows the
  edit's text, from what it's sent.

### Outages and takeovers
- A crash loses only the gathering and the ballots that the office had under way. What it had
  already sent may still arrive.
- A cut link loses the messages that are on it, and offices don't pass messages on for each other.
- Each office checks its unsettled edits once a round trip, which is twice `--max-delay`. It takes
  one over at the 6th check in a row with no news of it in Lisbon, the 8th in Nairobi and the 10th
  in Tokyo, so after at least 5, 7 or 9 round trips. It waits one more after each takeover, up to
  400 more.
- An edit that's taken over gets the latest vote of the majority that answers, or a blank if they
  have none, even if it was only slow and its author never crashed.
- An office that can reach nobody makes no more checks once all it has left to do is repeat its
  requests. The next message, crash, restart, cut or mend starts them again, but a withdrawal
  doesn't. After 50 such pauses in a row, its checks repeat no request until it can reach an office,
  gets a message or crashes.
- A run skips to the next event, or ends, once the offices that are up and not paused have settled
  all that they've heard of, or after 1,000 round trips with no event in which nothing was settled.
  Ending with no majority isn't a fault.

### The report
- The graph shows an edit as settled if any office has settled it, even one that's down.
- Lists of dependencies, and those under `Waiting` and `Not settled`, go by number and then office.
- An edit that's waiting is shown with one of the unsettled edits that it needs, not all of them.
- Without `--outbox`, an edit at an office that's down gets no number, and is listed as never made.
- The characters that can't be shown are the controls, the direction marks, U+2028, U+2029 and
  U+10FE80 to U+10FEFF. U+FFFD is an ordinary character.
- Inside `$'…'`, a newline, tab, carriage return, backslash and single quote are `\n`, `\t`, `\r`,
  `\\` and `\'`. Any other character that can't be shown is `\u` and four lowercase hex digits, or
  above U+FFFF, `\U` and eight. A script can read all of these back, except `\u0000`.
- In an office's strings, `$'…'` takes the place of a text and its double quotes. A key with nothing
  to escape prints bare there, even where the graph and the trace would quote it.
- Keys sort by what they hold, and columns are measured on what's printed.
- An edit or a key that's wider than 80 columns is printed whole, and doesn't widen other lines.

### Outboxes
- An outbox is in script order, and survives a crash.
- An earlier edit holds a later one whether or not it has been made. Other offices' edits never do.
- An edit leaves the outbox when its own office has it settled as itself, even if it can't run yet.
- When its own office has it settled as a blank, it keeps its place and is made again at once,
  however often that takes. A crash, a silence or what another office knows is no reason to.
- Each making takes the office's next number, gathers its own dependencies, and has the time of that
  moment. The trace has a line for each, straight after the event or message that caused it.
- `Still in the outbox` lists what's left in script order, across all offices, each as `held` or
  with its latest making.
- `Overwritten by an older edit` has a row for each string whose last `set` ran after edits that the
  script gives a strictly later time. It goes by the longest order in which any office, even one
  that's down, ran that string's edits, without blanks. It lists all those edits in the order run,
  even a rename that changed nothing. Rows sort by key.
- Those two sections are left out if empty, and don't change the exit code.

### Withdrawals
- A rename is taken back whole. Finding no edit isn't an error.
- The outbox treats an edit that's taken back as never typed, so a second withdrawal finds the one
  before it.
- If the edit was made but not yet proposed, its office gives that making up, as in a crash. It
  keeps its number and its row, becomes a blank by an ordinary takeover, and isn't made again.
- An office proposes a making once a majority has said what conflicts with it, unless it has joined
  a takeover. While a withdrawal waits for such a making, the edit still holds later ones.
- `Withdrawals` has a row for each, in script order across all offices, and is left out if empty.
