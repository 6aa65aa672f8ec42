# Reviews

## 2027-01-07, of 44d8f76

I found two slow cases, and no wrong answer or panic.

**What I tried.** I played 20,000 random stories with crashes, cuts, ties, events out of order,
repeated messages and up to 75% loss, most of them with `--outbox`. A separate model, following each
trace, agreed on every making, withdrawal, outbox, overwrite, cycle's order and final text. About
7,000 of the withdrawals found an edit that was already proposed. By hand, I tried odd keys, quotes
and escapes, huge times and delays, a script that's empty, cut short, doubled or reached by a link,
80% to 100% loss, long outages, and a million edits (27 s and 2.4 GB).

### Bugs

**1. A busy string on a slow network takes minutes.**

    tmp/main invent --edits 10000 --strings 1 --crashes 0 > story
    tmp/main run story --max-delay 1000 > out

- Right: seconds. README.md says that 10,000 edits to one string take about 20 seconds and 2.6 GB,
  and that the cost grows with the square. With the default delay this story takes 12 s, and prints
  a graph of the same size.
- Seen: 307 s and 4.5 GB, and 300 s with `--seed 2`. It exits with 0, and nearly all the edits are
  in one cycle.
- It doesn't need a single string. `invent --edits 20000 --strings 100` takes 1.2 s with the default
  delay, and 153 s with `--max-delay 10000`. Half as many edits take 13 s, so doubling them costs
  nearly 12 times as much, and not 4.

**2. An office that's cut off makes the others' outages take minutes.**

    awk 'BEGIN { print "0 tokyo cut lisbon\n0 tokyo cut nairobi"
      for (i = 0; i < 30000; i++) { t = i * 10000; print t, "tokyo set s" i, 1
        print t + 2000, "lisbon crash"; print t + 4000, "lisbon restart" } }' > story
    tmp/main run story > out

- Right: about a second. No edits conflict, nothing that Tokyo sends can arrive, and README.md says
  that a long outage doesn't stall the command. Without Lisbon's crashes it takes 0.1 s.
- Seen: 210 s. With 10,000 in place of 30,000 it takes 16 s, and about as long with `--outbox`, or
  if Lisbon cuts and mends its link to Nairobi and never crashes. It takes thousands of outages, so
  this one matters less.

### For the owner to decide

README.md or NOTES.md allows each of these, but each could hurt a user. I saw them all. The first
three use `--max-delay 1`, and `;` separates a script's lines.

1. **A withdrawn edit can still go out and overwrite newer work,** if it had been proposed. This is
   the open question in NOTES.md, and departs from the ticket. With `--outbox`:

       0 tokyo crash; 100 tokyo set title Old; 1000 lisbon set title New; 1500 nairobi crash
       2000 tokyo restart; 2003 tokyo cut lisbon; 2500 tokyo withdraw title; 3000 tokyo mend lisbon

   No other office has the proposal at 2500. Tokyo sends it again after the withdrawal, and the
   title ends as "Old". The overwrite is reported, but the withdrawal's row says `took back
   nothing`, just as it does for a mistyped key.
2. **A withdrawal that's still waiting also says `took back nothing`.** With `--outbox`:

       100 tokyo set title Old; 103 tokyo cut lisbon; 103 tokyo cut nairobi
       2000 tokyo withdraw title; 2100 tokyo set title New

   The graph says that T1 became a blank, while the outbox lists it as `made as T1`, with the
   correction held behind it. Nothing says that it will be taken back, and not made again.
3. **Without `--outbox`, work can be lost with exit code 0.** An edit whose author never crashed
   becomes a blank in `100 tokyo set title Hi; 102 tokyo cut lisbon; 102 tokyo cut nairobi;
   1000 tokyo mend lisbon`. And here "Old" replaces "New" with no `Overwritten` section:

       0 tokyo cut lisbon; 0 tokyo cut nairobi; 100 tokyo set title Old
       1000 lisbon set title New; 3000 tokyo mend lisbon

4. **A held rename changes newer text with no warning,** since only a `set` is reported. With
   `--outbox`, this ends as "New bag":

       0 tokyo crash; 100 tokyo rename cart bag in title
       1000 lisbon set title 'New cart'; 3000 tokyo restart

5. **A rename changes parts of words, and creates a mistyped key.** After `string t 'cart cartoon';
   0 tokyo rename cart bag in t typo`, `t` is "bag bagoon", and there's a new empty string `typo`.
6. **Two keys can look alike** in an office's strings, as in `string 'a ' x; string a y`.
