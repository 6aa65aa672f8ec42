# offices

Three translation offices, in Lisbon, Nairobi and Tokyo, commit edits without a leader. Each edit
gathers the edits that conflict with it from a majority, and a Paxos agreement of its own fixes that
list. Each office then untangles the graph, and runs conflicting edits in the same order. This
command simulates that, with crashes and a bad network, and prints the graph and each office's text.

## Running it

    stet build
    tmp/main run stories/studio.txt
    tmp/main run stories/studio.txt --seed 2 --loss 20 --duplicates 10 --max-delay 80 --trace
    tmp/main invent --seed 7 --edits 30 --crashes 2 --cuts 1 | tmp/main run --loss 10
    tmp/main run stories/studio.txt --outbox

`run` plays a script, and `invent` prints a random one. The same options always give the same run.
The first run above begins like this. L2 is Lisbon's second edit, and parentheses mark a cycle.

    Graph
      L1  set title 'My cart'                depends on nothing
      N1  set button 'Pay now'               depends on nothing
      L2  append empty '. Fill the cart!'    depends on T1
      N2  append title ' (cart 1 of 2)'      depends on L1 T1
      T1  rename cart basket in title empty  depends on L1 L2
      L3  set button Buy                     became a blank
      T2  append button '!'                  depends on N1 L3

    lisbon
      Ran: L1 N1 (T1 L2) N2 L3 T2
      button  "Pay now!"
      empty   "The basket is empty. Fill the cart!"
      title   "My basket (cart 1 of 2)"

The edits of a cycle run by the time at which each was made, earliest first. An edit's author sends
that time along with its text, and the offices' clocks are taken to be right.

An edit that becomes a blank is lost, and so is one at an office that's down, unless you pass
`--outbox`. Each office then keeps its edits until they're settled as themselves. It holds an edit
while it's down, or while an earlier one in its outbox names the same string, and makes a blank
again under a new number. The report lists what's still in the outboxes. A held `set` can wipe out
newer work, so it also lists each string whose last `set` did. NOTES.md has the exact rules.

    Graph
      T1  set title Old  became a blank, made again as T2
      L1  set title New  depends on nothing
      T2  set title Old  depends on L1 T1

    Still in the outbox
      900  nairobi set help Help  held

    Overwritten by an older edit
      title  T2 overwrote L1

With `--outbox`, the event `withdraw` takes back the last edit in its office's outbox that names a
key, even if the office is down or cut off. If the edit had been made, that making ends as a blank.
But once the office has proposed it, another may already have run it. The edit then stays in the
outbox until it's settled there, and is taken back only if it becomes a blank. The row says `too
late for` if any office has settled it as itself, and `still waiting for` if the run ends first.

    Withdrawals
      2000  tokyo withdraw title  took back set title Old
      2500  tokyo withdraw titel  took back nothing
      2600  tokyo withdraw help   too late for set help Help
      2700  tokyo withdraw menu   still waiting for set menu Shop

A key, text or term with a character that can't be shown, such as a line break or a direction mark,
prints as `$'Line one\nLine two\u200f'`.

It exits with 2 for a wrong script or option, and with 1 if offices disagree, or if two that are up
and linked didn't settle every edit, which can happen at about 90% loss and above. It exits with 101
if it can't write its output.

A script has starting strings, and events that each begin with a time in milliseconds and an office.
A line ends at a line feed, a carriage return or CRLF, and a script may mix them. Quotes, `$'…'` and
`#` comments work as in a shell, except that a quote can't span lines, nor a backslash continue one.
For a line break in a text, write `$'\n'` or `$'\r'`.

    string title 'Your cart'
    0    lisbon   set title 'My cart'
    0    nairobi  append title '!'
    10   tokyo    rename cart basket in title help  # conflicts with edits to either string
    15   tokyo    withdraw help                     # needs --outbox
    20   lisbon   crash
    900  lisbon   restart
    1000 nairobi  cut tokyo                         # the link between the two
    2000 nairobi  mend tokyo

An edit lists every earlier one that conflicts with it, so the cost grows with the square of the
edits to one string. These figures are rough.

| Story | Seconds | GB |
|-|-:|-:|
| A million edits to 100,000 strings | 25 | 2.1 |
| 20,000 edits to 100 strings | 1.2 | 0.3 |
| The same, with `--max-delay 10000` | 3 | 0.4 |
| 10,000 edits to a single string | 11 | 2.6 |
| The same, with `--max-delay 1000` | 25 | 4.2 |
| An office catches up on 100,000 edits, and a rename of all 10,000 strings | 3 | 0.2 |
| An office makes 30,000 edits while cut off, and another has 30,000 outages | 0.1 | 0.1 |
| An outbox of 100,000 edits to 10,000 strings | 3 | 0.3 |

Near 100% loss, edits pile up and every one is repeated each round trip, so that cost grows with the
square too. An outbox then makes each edit dozens of times, so 1,000 edits can take over a minute.
And an office that's alone takes all its edits over again after each crash of its own, so 1,000
edits with a crash after each take over a second.

## What's proved, checked and tested

**Proved** of the three nodes that the command runs, for any edits and crashes, however messages are
delayed, lost or repeated. The theorems are at the top of src/proofs/cluster.stet, and the numbers
are those of the rules in NOTES.md. Two edits conflict if they name the same string.
- Two offices never settle an edit differently. It's settled as a blank, or as the edit that its
  author made, with its time, and just the list that the author gathered from a majority (1).
- Of two conflicting edits that are settled as themselves, one lists the other. No edit lists one
  that it doesn't conflict with (2).
- No office runs an edit twice, or before all that it depends on, directly or not, is settled there.
  It runs the edit as soon as that's so (3).
- If one office ran an edit before a conflicting one, and neither is a blank, any office that has
  run the second ran the first before it (4).
- An office's text is the starting text, with its edits applied in the order that it ran them. Edits
  that don't conflict may swap places, and offices that have run the same edits have one text (5).
- The edits of a cycle run by time, and those with the same time by number and then office.
- Of two conflicting edits, neither a blank, the first runs first at every office if one office made
  both, or if any office had settled it before the second was made (7).
- What an office has seen, promised, voted for and run survives its crash.
- An edit becomes a blank only if a majority joined a takeover without having voted for its author's
  own proposal.
- For each edit that's waiting, its office can name one that it depends on and that isn't settled
  there.
- The simulated network delivers only messages that an office has sent.

With `--outbox`, an edit is made when it's sent out, which may be long after it was typed, and again
after each blank. The rules above treat each such making as an edit, so they don't stop an old edit
from running after another office's newer one. The rules below are proved too, in
src/proofs/simulation.stet and src/outbox.stet.
- Of all the makings of one edit in an outbox, at most one is settled as itself, at any office (9).
- An edit leaves its outbox only once its own office has settled it as itself, as it was typed, or a
  withdrawal has taken it back (10). It's made again only once its own office has settled it as a
  blank.
- No edit is made while an earlier one in its outbox conflicts with it. It's free to be made as soon
  as there's none. That it's then made at once is only tested.
- If an office has run an edit as itself, it first ran, as itself, each conflicting edit that came
  before it in its author's outbox and wasn't taken back (11).
- If a withdrawal has taken an edit back, no office ever settles a making of it as itself, so it
  changes no text (12). But a withdrawal may fail to take back an edit that's already proposed.
- A withdrawal takes back one edit at most, which is its own office's and names its key, and no two
  take back the same (13). The outbox can find the last edit that names a key, unless an earlier
  withdrawal is waiting for it. That this edit is then taken back is only tested.
- A withdrawal is judged too late just when it found an edit, and some office has settled a making
  of that edit as itself (15). The words of its row are only tested.

**Checked on every call.** The search for cycles isn't proved. Each group of edits that it finds is
checked before it runs, and so is that the groups include the edit that was ready. The program
panics if either check fails. The proofs of rules 3, 4, 5, 7 and 11, and of a cycle's order, rest on
those checks.

**Where the proofs stop.** They're for exactly three offices, and say nothing of a run that panics.
A crash is a call that drops the drafts and ballots under way, as there's no disk. Offices that
never settled anything would satisfy them all. Rules 7 and 11 assume that the clocks are right: none
goes back, and an edit that's made after another was settled has a later time. The simulation's
clock is only tested, and so is all that the command prints.

**Only tested,** on written and generated stories:
- That offices which can reach a majority settle and run every edit that they've heard of (6). The
  stories include an office that never comes back, a link that stays cut, and up to 60% loss.
- That such an office empties its outbox (10), on the same stories.
- That each edit of the script goes into its outbox once, in script order, or with no outbox is made
  at most once (9). And that an office makes edits only while it's up, and in script order when
  several are freed together.
- That a withdrawal takes its edit back at once unless it has been proposed, and that a making which
  is taken back does end as a blank.
- When an office takes an edit over, and so how few edits become blanks. A takeover needs the
  silence that NOTES.md gives. With no loss, an edit stays itself if its author is in touch with one
  other office for the two round trips after making it, and doesn't withdraw it. In one run of 600
  edits that don't conflict, 20% loss blanks none, and 50% loss blanks at most 12.
- That the search for cycles passes its checks, and that each edit gets the time of its making.
- That two different texts never print alike, and no control character or direction mark is printed
  raw (8). Every character is tried. A key in an office's strings has no quotes, so two keys can
  look alike there.
- That the simulation plays the story's events as written, the network's delays and losses, the
  script's format and the report, including which edits were overwritten.
- That a script means the same whichever line ends it has (14).
- That none of these stalls the command: a long outage, a long outbox, many withdrawals, a long
  chain of waiting edits, catching up on wide renames, busy strings on a slow network, or the
  others' outages while an office is alone. The largest case is slow/cycle.sh, which is run by hand.

After each run, the command also compares the offices' outcomes, orders and texts. No script can
make them differ, so a test does that by hand, to each office in turn.

## Where things are

| In src/ | What it holds |
|-|-|
| node.stet | The rules that an office follows, with no clock or network. It's built from the next four |
| dependencies.stet | Gathering an edit's conflicts from a majority |
| agreement.stet | Settling an edit as itself or a blank |
| schedule.stet | The order of execution, with the check in cycles.stet |
| edits.stet | Edits, and what they do to the text |
| search.stet | Finding what an edit in the schedule is waiting for |
| cluster.stet | The three nodes together, and all that can happen to them |
| outbox.stet | Which of an office's edits are held, due to be made, or taken back |
| network.stet, simulation.stet | The simulated network, and the loop that drives the cluster |
| script.stet, invention.stet | Reading and inventing stories |
| report.stet, trace.stet, audit.stet | What the command prints and checks |
| overwrites.stet | Finding the strings in which a late `set` wiped out newer work |
| quoting.stet | How a key, text or term is printed |
| proofs/ | The theorems above, and each part's share of their proof |
