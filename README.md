# offices

Three translation offices, in Lisbon, Nairobi and Tokyo, edit the same strings without a leader.
This command simulates them, with crashes and a bad network, to show that they still run conflicting
edits in one order. You give it a script of edits and outages, and it prints what each edit depends
on and the text that each office ends with.

Two edits *conflict* if they name the same string. An office that makes an edit asks a majority
which edits conflict with it, and proposes those as its *dependencies*. The offices then *settle*
the edit, by a Paxos agreement of its own. The trace, SPEC.md, NOTES.md and the code also call a
settled edit *committed*, which means the same.

An edit is usually settled *as itself*. But if its author goes quiet, another office takes it over,
and it may then be settled as a *blank*, which changes nothing and depends on nothing. Each office
runs an edit after its dependencies. Edits that depend on each other form a *cycle*, and run by the
time at which each was made, earliest first.

## Running it

The script stories/studio.txt gives three starting strings, and then some events. Each event begins
with a time in milliseconds and an office.

```
string title  'Your cart'
string empty  'The cart is empty'
string button 'Pay'

# Edits to different strings don't wait for each other.
0    lisbon   set title 'My cart'
0    nairobi  set button 'Pay now'

# A rename meets two other edits to its strings.
500  lisbon   append empty '. Fill the cart!'
500  nairobi  append title ' (cart 1 of 2)'
500  tokyo    rename cart basket in title empty

# Lisbon crashes in the middle of an edit, which Tokyo's then depends on.
1000 lisbon   set button 'Buy'
1001 lisbon   crash
1100 tokyo    append button '!'
5000 lisbon   restart
```

Build the command, and play the script.

```sh
stet build
tmp/main run stories/studio.txt
```

The report begins like this, and goes on to show the same order and text for Nairobi and Tokyo.

```
Graph
  L1  set title 'My cart'                depends on nothing
  N1  set button 'Pay now'               depends on nothing
  L2  append empty '. Fill the cart!'    depends on T1
  N2  append title ' (cart 1 of 2)'      depends on L1 T1
  T1  rename cart basket in title empty  depends on L1 L2
  L3  set button Buy                     became a blank
  T2  append button '!'                  depends on N1 L3

lisbon
  Ran: L1 N1 (T1 L2) N2 L3 T2
  button  "Pay now!"
  empty   "The basket is empty. Fill the cart!"
  title   "My basket (cart 1 of 2)"
```

L2 is Lisbon's second edit. `Ran` gives the order in which the office ran the edits, blanks
included, and parentheses mark a cycle. L3 became a blank because Lisbon crashed.

`run` reads standard input if you name no script. Its options make the network worse, and `--trace`
first prints each event, and each message about an edit as it arrives. `invent` prints a random
script. Its outages may overlap, so there can be fewer than you asked for. The same options always
give the same result, and `--help` after either word lists them.

```sh
tmp/main run stories/studio.txt --seed 2 --loss 20 --duplicates 10 --max-delay 80 --trace
tmp/main invent --seed 7 --edits 30 --crashes 2 --cuts 1 | tmp/main run --loss 10
```

The command exits with 2 for a wrong script or option. It exits with 1 if offices disagree, or if
two that are up and linked didn't settle every edit, which can happen at about 90% loss and above.
It exits with 101 if it can't write its output.

## Writing a script

This script has every kind of line.

```
string title 'Your cart'                        # a key, and its starting text
0    lisbon   set title 'My cart'
0    nairobi  append title '!'
10   tokyo    rename cart basket in title help  # conflicts with edits to either string
15   tokyo    withdraw help                     # takes one key, and needs --outbox
20   lisbon   crash
900  lisbon   restart
1000 nairobi  cut tokyo                         # the link between the two
2000 nairobi  mend tokyo
```

A line ends at a line feed, a carriage return or CRLF, and a script may mix them. Quotes, `$'…'` and
`#` comments work as in a shell, except that a quote can't span lines, nor a backslash continue one.
For a line break in a text, write `$'\n'` or `$'\r'`. A key, text or term with a character that
can't be shown, such as a line break or a direction mark, prints whole in that form too, as in
`$'Line one\nLine two\u200f'`.

## Keeping edits in an outbox

An edit that becomes a blank is lost, and so is one typed at an office that's down, unless you pass
`--outbox`. Each office then keeps its edits until they're settled as themselves. It *holds* an edit
while it's down, or while an earlier one in its outbox names the same string, and *makes* it, or
sends it out, as soon as neither is so. It makes a blank again under a new number, so one edit may
have several *makings*.

```sh
tmp/main run --outbox <<'END'
100  tokyo    set title Old
101  tokyo    crash
2000 lisbon   set title New
3000 nairobi  crash
3100 nairobi  set help Help
4000 tokyo    restart
END
```

The report begins like this.

```
Graph
  T1  set title Old  became a blank, made again as T2
  L1  set title New  depends on T1
  T2  set title Old  depends on L1 T1

Still in the outbox
  3100  nairobi set help Help  held

Overwritten by an older edit
  title  T2 overwrote L1
```

It lists what's still in the outboxes. A late `set` can wipe out newer work, so it also lists each
string whose last `set` did.

## Taking an edit back

With `--outbox`, the event `withdraw` takes back the last edit in its office's outbox that names a
key, even if the office is down or cut off. If the edit had been made, that making can only end as a
blank. But once the office has proposed it, another may already have run it. The edit then stays in
the outbox until its own office has settled it, and is taken back only if it becomes a blank.

```sh
tmp/main run --outbox --max-delay 1 <<'END'
100 tokyo  set help Help
103 tokyo  withdraw help
200 tokyo  set menu Shop
203 tokyo  cut lisbon
203 tokyo  cut nairobi
300 tokyo  set title Old
400 tokyo  withdraw title
500 tokyo  withdraw titel
600 tokyo  withdraw menu
END
```

The report begins like this.

```
Graph
  T1  set help Help  depends on nothing
  T2  set menu Shop  became a blank
  T3  set title Old  not settled

Withdrawals
  103  tokyo withdraw help   too late for set help Help
  400  tokyo withdraw title  took back set title Old
  500  tokyo withdraw titel  took back nothing
  600  tokyo withdraw menu   still waiting for set menu Shop

Still in the outbox
  200  tokyo set menu Shop  made as T2
```

T1 and T2 had both been proposed. T1 was settled as itself, so its withdrawal was too late. T2 is a
blank, but Tokyo is cut off and doesn't know that, so its withdrawal is still waiting. NOTES.md has
the finer rules of scripts, outboxes, withdrawals and the report.

## Limits

An edit lists every earlier one that conflicts with it, so the cost grows with the square of the
edits to one string. These figures are rough.

| Story | Seconds | GB |
|-|-:|-:|
| A million edits to 100,000 strings | 25 | 2.1 |
| 20,000 edits to 100 strings | 1.2 | 0.3 |
| The same, with `--max-delay 10000` | 3 | 0.4 |
| 10,000 edits to a single string | 11 | 2.6 |
| The same, with `--max-delay 1000` | 25 | 4.2 |
| An office catches up on 100,000 edits, and a rename of all 10,000 strings | 3 | 0.2 |
| An office makes 30,000 edits while cut off, and another has 30,000 outages | 0.1 | 0.1 |
| An outbox of 100,000 edits to 10,000 strings | 3 | 0.3 |

Near 100% loss, edits pile up and every one is repeated each round trip, so that cost grows with the
square too. An outbox then makes each edit dozens of times, so 1,000 edits can take over a minute.
And an office that's alone takes all its edits over again after each crash of its own, so 1,000
edits with a crash after each take over a second.

## What's proved, checked and tested

**These rules are proved** of the three offices that the command runs, for any edits and crashes,
however messages are delayed, lost or repeated. The theorems are at the top of
src/proofs/cluster.stet, and the numbers are those of the rules in NOTES.md.
- Two offices never settle an edit differently. It's settled as a blank, or as the edit that its
  author made, with its time, and just the list that the author gathered from a majority (1).
- Of two conflicting edits that are settled as themselves, one lists the other. No edit lists one
  that it doesn't conflict with (2).
- No office runs an edit twice, or before all that it depends on, directly or not, is settled there.
  It runs the edit as soon as that's so (3).
- If one office ran an edit before a conflicting one, and neither is a blank, any office that has
  run the second ran the first before it (4).
- An office's text is the starting text, with its edits applied in the order that it ran them. Edits
  that don't conflict may swap places, and offices that have run the same edits have one text (5).
- The edits of a cycle run by time, and those with the same time by number and then office.
- Of two conflicting edits, neither a blank, the first runs first at every office if one office made
  both, or if any office had settled it before the second was made (7).
- What an office has seen, promised, voted for and run survives its crash.
- An edit becomes a blank only if a majority joined a takeover without having voted for its author's
  own proposal.
- For each edit that's waiting, its office can name one that it depends on and that isn't settled
  there.
- The simulated network delivers only messages that an office has sent.

With `--outbox`, the rules above treat each making as an edit, so they don't stop an edit that was
typed long ago from running after another office's newer one. The rules below are proved too, in
src/proofs/simulation.stet, src/proofs/verdicts.stet, src/outboxes.stet and src/outbox.stet.
- Of all the makings of one edit in an outbox, at most one is settled as itself, at any office (9).
- An edit leaves its outbox only once its own office has settled it as itself, as it was typed, or a
  withdrawal has taken it back (10). It's made again only once its own office has settled it as a
  blank.
- No edit is made while an earlier one in its outbox conflicts with it. It's free to be made as soon
  as there's none. That it's then made at once is only tested.
- If an office has run an edit as itself, it first ran, as itself, each conflicting edit that came
  before it in its author's outbox and wasn't taken back (11).
- If a withdrawal has taken an edit back, no office ever settles a making of it as itself, so it
  changes no text (12). But a withdrawal may fail to take back an edit that's already proposed.
- A withdrawal takes back one edit at most, which is its own office's and names its key, and no two
  take back the same (13). The outbox can find the last edit that names a key, unless an earlier
  withdrawal is waiting for it. That this edit is then taken back is only tested.
- A withdrawal is judged too late just when it found an edit, and some office has settled a making
  of that edit as itself (15). The words of its row are only tested.

**The search for cycles is checked on every call,** and isn't proved. Each group of edits that it
finds is checked before it runs, and the groups have to include the edit that was ready. The program
panics if either check fails. The proofs of rules 3, 4, 5, 7 and 11, and of a cycle's order, rest on
those checks.

**The proofs have limits.** They're for exactly three offices, and say nothing of a run that panics.
A crash is a call that drops the drafts and ballots under way, as there's no disk. Offices that
never settled anything would satisfy them all. Rules 7 and 11 assume that the clocks are right: none
goes back, and an edit that's made after another was settled has a later time. The simulation's
clock is only tested, and so is all that the command prints.

**The rest is only tested,** on written and generated stories.
- Offices that can reach a majority settle and run every edit that they've heard of (6). The stories
  include an office that never comes back, a link that stays cut, and up to 60% loss.
- Such an office empties its outbox (10), on the same stories.
- Each edit of the script goes into its outbox once, in script order, or with no outbox is made at
  most once (9). An office makes edits only while it's up, and in script order when several are
  freed together.
- A withdrawal takes its edit back at once unless it has been proposed, and a making that's taken
  back does end as a blank.
- A takeover needs the silence that NOTES.md gives, so few edits become blanks. With no loss, an
  edit stays itself if its author is in touch with one other office for the two round trips after
  making it, and doesn't withdraw it. In one run of 600 edits that don't conflict, 20% loss blanks
  none, and 50% loss blanks at most 12.
- The search for cycles passes its checks, and each edit gets the time of its making.
- Two different texts never print alike, and no control character or direction mark is printed raw
  (8). Every character is tried. A key in an office's strings has no quotes, so two keys can look
  alike there.
- The simulation plays a story's events as written, and the network delays and loses messages as
  it's told to. Scripts are read, and reports are printed, as these pages say. That includes which
  edits were overwritten.
- A script means the same whichever line ends it has (14).
- None of these stalls the command: a long outage, a long outbox, many withdrawals, a long chain of
  waiting edits, catching up on wide renames, busy strings on a slow network, or the others' outages
  while an office is alone.

After each run, the command also compares the offices' outcomes, orders and texts. No script can
make them differ, so a test does that by hand, to each office in turn.

## Where things are

`stet prove --thorough` proves the claims, and `stet test --thorough --scripts` runs the tests. The
largest story is slow/cycle.sh, which is run by hand.

| In src/ | What it holds |
|-|-|
| node.stet | The rules that an office follows, with no clock or network. It's built from the next four |
| dependencies.stet | Gathering an edit's conflicts from a majority |
| agreement.stet | Settling an edit as itself or a blank |
| schedule.stet | The order of execution, with the check in cycles.stet |
| edits.stet | Edits, and what they do to the text |
| edit_graph.stet, search.stet | The graph of settled edits, and finding what one is missing |
| cluster.stet | The three nodes together, and all that can happen to them |
| outbox.stet | Which of an office's edits are held, due to be made, or taken back |
| outboxes.stet | The three outboxes, and what passes between them and the nodes |
| network.stet, simulation.stet | The simulated network, and the loop that drives the cluster |
| pauses.stet | The simulation's shortcut for an office that can reach nobody |
| story.stet, script.stet, invention.stet | Stories, and reading and inventing them |
| report.stet, trace.stet, audit.stet | What the command prints and checks |
| overwrites.stet | Finding the strings in which a late `set` wiped out newer work |
| verdicts.stet | Saying what came of each withdrawal |
| quoting.stet | How a key, text or term is printed |
| proofs/ | The theorems above, and each part's share of their proof |

A module's own tests are beside it, in the .tests file of the same name. The others are here.

| Tests | What they hold |
|-|-|
| src/command/ | Scripts and what the command prints for them, with a file for each subject |
| src/rules.tests | The rules on stories from generator.tests, and a list of what judges each rule |
| src/judges/ | Those judges, which are written from the words of the rules |
| test/ | Large stories that the built program has to play in time |
