# offices

Three translation offices, in Lisbon, Nairobi and Tokyo, commit edits without a leader. Each edit
gathers the edits that conflict with it from a majority, and a Paxos agreement of its own fixes that
list. Each office then untangles the graph, and runs conflicting edits in the same order. This
command simulates that, with crashes and a bad network, and prints the graph and each office's text.

## Running it

    stet build
    tmp/main run stories/studio.txt
    tmp/main run stories/studio.txt --seed 2 --loss 20 --duplicates 10 --max-delay 80 --trace
    tmp/main invent --seed 7 --edits 30 --crashes 2 --cuts 1 | tmp/main run --loss 10

`run` plays a script, and `invent` prints a random one. The same options always give the same run.
The first run above begins like this. L2 is Lisbon's second edit, and parentheses mark a cycle.

    Graph
      L1  set title 'My cart'                depends on nothing
      N1  set button 'Pay now'               depends on nothing
      L2  append empty '. Fill the cart!'    depends on T1
      N2  append title ' (cart 1 of 2)'      depends on L1 T1
      T1  rename cart basket in title empty  depends on L1 L2
      L3  set button Buy                     became a blank
      T2  append button '!'                  depends on N1 L3

    lisbon
      Ran: L1 N1 (T1 L2) N2 L3 T2
      button  "Pay now!"
      empty   "The basket is empty. Fill the cart!"
      title   "My basket (cart 1 of 2)"

It exits with 2 for a wrong script or option, and with 1 if offices disagree, or if two that are up
and linked didn't settle every edit.

A script has starting strings, and events that each begin with a time in milliseconds and an office.
Quotes and `#` comments work as in a shell.

    string title 'Your cart'
    0    lisbon   set title 'My cart'
    0    nairobi  append title '!'
    10   tokyo    rename cart basket in title help  # conflicts with edits to either string
    20   lisbon   crash
    900  lisbon   restart
    1000 nairobi  cut tokyo                         # the link between the two
    2000 nairobi  mend tokyo

An edit lists every earlier one that conflicts with it, so the cost grows with the square of the
edits to one string. A million edits to 100,000 strings take about 30 seconds and 2 GB, and 10,000
edits to a single string take about 20 seconds and 2.6 GB.

## What's proved, checked and tested

**Proved** of the code in src/agreement.stet and src/dependencies.stet, however messages are
delayed, lost or repeated:
- Two offices never settle an edit differently, whoever crashes. It's settled as a blank or as what
  its author proposed.
- If two conflicting edits have each gathered a majority's answers, one lists the other. No edit
  lists one that it doesn't conflict with.

It's also proved that a node's graph has just the dependencies that were agreed, and that running
an edit leaves alone the strings that it doesn't name.

**Checked on every call.** The search for cycles isn't proved. Each group of edits that it finds is
checked before it runs, and the program panics if that fails. It's proved that the check is enough:
- No edit runs twice, or before all that it depends on, directly or not, is committed.
- If one of two edits depends on the other, offices that agree on the graph run them in one order.

**Only tested,** on written and generated stories:
- That src/node.stet joins those parts correctly: it gives each message to the right part, proposes
  the list that was gathered, and changes the text in the schedule's order.
- That every edit is settled and run in the end, and that the offices then have the same text.
- The network, the script's format and the report.

After each run, the command also compares the offices' outcomes, orders and texts.

## Where things are

| In src/ | What it holds |
|-|-|
| node.stet | The rules that an office follows, with no clock or network. It's built from the next four |
| dependencies.stet | Gathering an edit's conflicts from a majority |
| agreement.stet | Settling an edit as itself or a blank |
| schedule.stet | The order of execution, with the check in cycles.stet |
| edits.stet | Edits, and what they do to the text |
| network.stet, simulation.stet | The simulated network, and the loop that drives the nodes |
| script.stet, invention.stet | Reading and inventing stories |
| report.stet, trace.stet, audit.stet | What the command prints and checks |
| proofs/ | The theorems above, each at the top of its file |
