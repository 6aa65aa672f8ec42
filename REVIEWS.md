# Reviews

## 2027-01-07, of 44d8f76

I found two slow cases, and no wrong answer or panic.

**What I tried.** I played 20,000 random stories with crashes, cuts, ties, events out of order,
repeated messages and up to 75% loss, most of them with `--outbox`. A separate model, following each
trace, agreed on every making, withdrawal, outbox, overwrite, cycle's order and final text. About
7,000 of the withdrawals found an edit that was already proposed. By hand, I tried odd keys, quotes
and escapes, huge times and delays, a script that's empty, cut short, doubled or reached by a link,
80% to 100% loss, long outages, and a million edits (27 s and 2.4 GB).

### Bugs

**1. A busy string on a slow network takes minutes.**

    tmp/main invent --edits 10000 --strings 1 --crashes 0 > story
    tmp/main run story --max-delay 1000 > out

- Right: seconds. README.md says that 10,000 edits to one string take about 20 seconds and 2.6 GB,
  and that the cost grows with the square. With the default delay this story takes 12 s, and prints
  a graph of the same size.
- Seen: 307 s and 4.5 GB, and 300 s with `--seed 2`. It exits with 0, and nearly all the edits are
  in one cycle.
- It doesn't need a single string. `invent --edits 20000 --strings 100` takes 1.2 s with the default
  delay, and 153 s with `--max-delay 10000`. Half as many edits take 13 s, so doubling them costs
  nearly 12 times as much, and not 4.

**2. An office that's cut off makes the others' outages take minutes.**

    awk 'BEGIN { print "0 tokyo cut lisbon\n0 tokyo cut nairobi"
      for (i = 0; i < 30000; i++) { t = i * 10000; print t, "tokyo set s" i, 1
        print t + 2000, "lisbon crash"; print t + 4000, "lisbon restart" } }' > story
    tmp/main run story > out

- Right: about a second. No edits conflict, nothing that Tokyo sends can arrive, and README.md says
  that a long outage doesn't stall the command. Without Lisbon's crashes it takes 0.1 s.
- Seen: 210 s. With 10,000 in place of 30,000 it takes 16 s, and about as long with `--outbox`, or
  if Lisbon cuts and mends its link to Nairobi and never crashes. It takes thousands of outages, so
  this one matters less.

### For the owner to decide

README.md or NOTES.md allows each of these, but each could hurt a user. I saw them all. The first
three use `--max-delay 1`, and `;` separates a script's lines.

1. **A withdrawn edit can still go out and overwrite newer work,** if it had been proposed. This is
   the open question in NOTES.md, and departs from the ticket. With `--outbox`:

       0 tokyo crash; 100 tokyo set title Old; 1000 lisbon set title New; 1500 nairobi crash
       2000 tokyo restart; 2003 tokyo cut lisbon; 2500 tokyo withdraw title; 3000 tokyo mend lisbon

   No other office has the proposal at 2500. Tokyo sends it again after the withdrawal, and the
   title ends as "Old". The overwrite is reported, but the withdrawal's row says `took back
   nothing`, just as it does for a mistyped key.
2. **A withdrawal that's still waiting also says `took back nothing`.** With `--outbox`:

       100 tokyo set title Old; 103 tokyo cut lisbon; 103 tokyo cut nairobi
       2000 tokyo withdraw title; 2100 tokyo set title New

   The graph says that T1 became a blank, while the outbox lists it as `made as T1`, with the
   correction held behind it. Nothing says that it will be taken back, and not made again.
3. **Without `--outbox`, work can be lost with exit code 0.** An edit whose author never crashed
   becomes a blank in `100 tokyo set title Hi; 102 tokyo cut lisbon; 102 tokyo cut nairobi;
   1000 tokyo mend lisbon`. And here "Old" replaces "New" with no `Overwritten` section:

       0 tokyo cut lisbon; 0 tokyo cut nairobi; 100 tokyo set title Old
       1000 lisbon set title New; 3000 tokyo mend lisbon

4. **A held rename changes newer text with no warning,** since only a `set` is reported. With
   `--outbox`, this ends as "New bag":

       0 tokyo crash; 100 tokyo rename cart bag in title
       1000 lisbon set title 'New cart'; 3000 tokyo restart

5. **A rename changes parts of words, and creates a mistyped key.** After `string t 'cart cartoon';
   0 tokyo rename cart bag in t typo`, `t` is "bag bagoon", and there's a new empty string `typo`.
6. **Two keys can look alike** in an office's strings, as in `string 'a ' x; string a y`.

## 2027-01-07, of 50fbcdf

The code is the same as in the review above. I found one more slow case, and no wrong answer or
panic.

**What I tried.**
- 15,000 random stories with up to 88% loss, checking each trace and report for the `Waiting` lines,
  rules 3, 6 and 7, emptied outboxes, a takeover too soon after a making, a message over a cut link,
  and a blank whose author stayed in touch with no loss. Four runs at 88% loss exited with 1, as
  README.md allows, and none did at 85% or less.
- The 11,249 of those that were drawn with no `withdraw` print just what 9b5fccf prints (rule 14).
- 20,000 randomly quoted words, with comments and CRLF line ends. Bash reads the same text from each
  word in the script as from its row in the graph.
- Odd options, a folder as the script, a NUL in a text, and a full disk.
- Up to 300,000 edits with renames of every string, while an office is down, cut off, or holding its
  edits in an outbox.

### Bugs

**3. An office that missed one studio-wide rename takes minutes to catch up.** It needs no options
and only one crash, so I'd fix it before bugs 1 and 2.

    awk 'BEGIN { print "0 tokyo crash\n900000000 tokyo restart"
      for (i = 0; i < 100000; i++) print i * 1000, "lisbon set s" i % 10000, "cart"
      printf "50000000 nairobi rename cart bag in"
      for (i = 0; i < 10000; i++) printf " s" i; print "" }' > story
    tmp/main run story > out

- Right: a second or two. Each string has only ten edits and the rename, and README.md says that a
  long outage doesn't stall the command. The story takes 1.0 s without Tokyo's two lines, and 1.4 s
  without the rename.
- Seen: 123 s, and 125 s with `--outbox`. The final text is right. Seeds 2 and 3 take 17 s and
  113 s. With three times the edits and strings, seed 1 takes 189 s, and I stopped seed 2 at 560 s.
- It needs no crash either. 200,000 random edits to 20,000 strings, with one such rename, take 3 s,
  but over a minute if Tokyo is cut off until the end.

### For the owner to decide

7. **Lines that end in a bare carriage return are read as one line, and may not be refused.**
   `printf '# story\r0 tokyo set t a\r' | tmp/main run` prints an empty graph, and exits with 0.
   After a `rename`, the words of the later lines become its keys. CRLF works.
8. **A quote can't span lines,** nor can a backslash continue one, though README.md says that quotes
   work as in a shell. Both are refused with exit code 2. `$'a\nb'` works.
9. **`invent` can give fewer outages than were asked for,** since one office's may overlap. In
   `invent --crashes 10`, seven of the crashes find the office already down, and do nothing.
