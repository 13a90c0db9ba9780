# Votes Carried by Floods

`floods` simulates a field of wildlife sensors that have to agree on a new radio channel, although
each hears only a few neighbors. It shows whether they agree and how long that takes, through
collisions, fading links and resets, and how evidence of a majority spreads across the field.

Each choice of a channel is a *change*, and the sensors make it by Paxos. A sensor that proposes a
channel starts a numbered attempt, called a *ballot*. It first needs a *promise* from a majority of
the sensors to ignore lower ballots. It then offers a channel, and any sensor that sees a majority's
*acceptances* of that offer *decides* on it. Those are a ballot's two *phases*.

Nothing is routed. In each *slot* of time, a sensor either listens or sends a packet that holds a
ballot, a channel and one bit for each voter. Whoever hears a packet merges its bits with those that
it holds, or drops it as outranked.

## An example

Build the program, and run a field of 24 sensors in which two opposite corners are rivals:

    $ stet build -o tmp/floods
    $ tmp/floods --columns 6 --rows 4
    24 sensors in a field of 6 by 4, with 5.3 neighbors on average. A majority is 13.

    Change 0: channel 20, decided by 24 of 24
      slot    1  sensor 0 starts ballot 1.0 for channel 15
      slot    1  sensor 23 starts ballot 1.23 for channel 20
      slot   31  sensor 23 has a majority of promises for 1.23, and offers channel 20
      slot   54  sensor 12 decides channel 20 on 13 acceptances of 1.23
      slot   73  sensor 21 decides channel 20 on 16 acceptances of 1.23

      slot 12              slot 24              slot 36
      b2 b2 b2 b2 b2 b2    b4 b4 b4 b4 b5 b5    b+ b+ b+ b+ b+ b+
      a1 a1 b2 b2 b1 b2    b4 b+ b+ b4 b5 b5    b+ b+ b+ -- b+ b+
      a2 b2 b2 b2 b1 b2    b+ b+ b+ b2 b2 b5    b+ b+ b+ b+ b+ b+
      b2 b2 b2 b2 b1 b1    b+ b+ b+ b2 b2 b3    b+ b+ b+ b+ b3 B0

      slot 48              slot 60              slot 73
      b+ B3 B2 B2 B2 B2    ## ## B3 ## B4 B4    ## ## ## ## ## ##
      B3 B2 B3 B2 B2 B2    ## ## ## B4 B4 B4    ## ## ## ## ## ##
      B3 B2 B2 B2 B1 B2    ## ## B3 B4 B4 B4    ## ## ## ## ## ##
      B2 B2 B2 B2 B2 B1    ## ## B3 B4 B4 B4    ## ## ## ## ## ##

    b3  holds promises from 3 tenths of the members, for the second rival (a, b, ...)
    B3  the same for acceptances    b+  a majority
    ##  decided    .  holds no votes    --  resetting    ><  dead

    Settled in 73 slots: 334 packets sent, 677 receptions, 211 collisions, 1 reset.

## Reading a report

Sensors are numbered from 0, row by row. A ballot is written as its round and its proposer, so
`1.23` is sensor 23's ballot in round 1. The higher round wins, and then the higher sensor number,
which is why channel 20 won above. The timeline has each ballot, and the first and last decisions.
Each map shows what every sensor held in one slot.

The field has *settled* when every living sensor has decided every change, and the program then
exits with 0. It exits with 1 if the slots run out first, and the report says who is still waiting.
It exits with 2 for a wrong command line or site.

## Other runs

Each operand is one change, written as a list of SENSOR:CHANNEL proposals. `tmp/floods --help` lists
all the options. A field of 10,000 sensors takes about 20 seconds and 50 MB.

    tmp/floods                                          # 96 sensors, with rivals in two corners
    tmp/floods 0:15,50:20,95:25 40:26                   # two changes, the first with three rivals
    tmp/floods --columns 4 --rows 1 --dead 2 --dead 3   # half is not a majority
    tmp/floods --columns 3 --rows 1 --trace             # a trace, which shows every packet
    tmp/floods --fading 8 --resets 0.02 --runs 100      # a summary of 100 seeds

**Very frequent resets may stall a field,** above all a long, thin one.

## A real site, and who is cut off

A site's file gives each sensor's name, and its place in meters east and north. Save this one as
river.csv:

    name,x,y
    ford,0,0
    hide,300,400
    oak,700,400
    ridge,1000,100
    pan,1400,100
    weir,1400,450
    kopje,-2000,900

`--site` puts the sensors there in place of a grid. It needs `--range`, which is how many meters a
signal carries. The command line can then give a sensor by its name or its number:

    tmp/floods --site river.csv --range 500 ford:15,weir:20

That run doesn't settle, and `--coverage` shows why. It replaces the run, for a site or a grid. It
lists the *groups* of living sensors that are joined by chains of links, each at most the range
long, and says which single deaths would hurt. It exits with 0 if one group is a majority and holds
every living sensor, and otherwise with 1.

    $ tmp/floods --site river.csv --range 500 --coverage
    7 sensors at the site, with 1.4 neighbors on average. A majority is 4.
    Group of 6, a majority: ford, hide, oak, ridge, pan, weir
    Group of 1: kopje
    Losing hide cuts off 1 sensor.
    Losing oak leaves no majority.
    Losing ridge leaves no majority.
    Losing pan cuts off 1 sensor.

Coverage ignores fading, which in a run can carry a packet up to twice the range. For 10,000
sensors it takes about a tenth of a second. Time and memory follow the number of pairs within twice
the range, so 10,000 sensors that are all that close take about 10 seconds and 3 GB.

**Fading can flatter a site.** At the default of 4 dB, two sensors 140 m apart settle with a range
of 100. `--fading 0` shows a site without the long links that fading lends it.

**A dense crowd can jam itself,** although `--coverage` links it all, since sensors speak no less in
a crowd. With `--fading 0`, 200 sensors at one place hear little but collisions, and don't settle.

## Updating firmware during a run

`--update SENSOR@SLOT`, which can be repeated, wipes all but a sensor's decisions at the start of
that slot, and takes it down for `--downtime` slots. To see how much that slows the field, compare
these:

    tmp/floods --runs 100
    tmp/floods --runs 100 --update 95@40

A sensor that has forgotten its votes could help a second channel to a majority. So if it had voted
on a change that it hadn't decided, it *abstains* from that one change. It still passes on packets,
proposes and decides, but never sets its own bit. **If the living sensors that don't abstain are no
majority, the change may never be decided,** and the run ends as "Not settled". A trace says when
an update leaves a sensor abstaining, and a report says who still does at the end:

    Abstaining from change 0: hide, oak, ridge. The other living sensors are no majority.

If a ballot's proposer abstains, the ballot's name ends with the count of updates that have wiped
its votes on that change. So `1.4u1` can't be mistaken for the `1.4` that sensor 4 has forgotten.

## What's proved

The proofs are about the code that the simulator runs, and not about a separate model. They rule out
wrong decisions, but **don't promise that the field ever decides.** They assume that:

- Every sensor follows the rules, and a packet arrives intact or not at all.
- A sensor's *flash*, which holds its decisions and its latest votes, survives a reset.
- An update's installer puts back the sensor's decisions, and also keeps a count of the updates that
  have wiped its votes on the current change. That count is how a sensor knows to abstain.

These hold for any number of sensors, however packets are lost, repeated, delayed or reordered, and
whoever proposes, resets or is updated at any time:

- Voter bits from different changes, ballots or phases are never merged.
- A sensor decides only on seeing acceptance bits from more than half of the full membership.
- No two sensors decide different channels for the same change.
- Each bit behind a decision stands for a sensor that really accepted that ballot.
- A decided channel is one that some sensor proposed for that change.
- No decision is ever forgotten or altered.

Two different ballots never have the same text. That reports and traces print that text, and that a
trace never starts the same ballot twice, is only tested.

A sensor that did nothing would keep those rules, so each of its own steps is proved too:

- **Hearing.** It drops a packet that's outranked or about another change, and takes all the bits of
  any other.
- **Voting.** It votes in each new ballot or phase that it takes up, unless the packet already has a
  majority of acceptances, or the sensor abstains. One that abstains never sets its own bit. A
  *beacon*, which only says what change its sender is waiting for, has no bits set.
- **Counting.** When it counts the bits that it holds, it decides exactly if they're a majority of
  acceptances. It asks for acceptances exactly if they're a majority of promises for its own ballot,
  and no update has made it forget that ballot.
- **A reset** keeps all that's in flash, and goes back to the last vote.
- **An update** keeps the decisions, and no other vote or packet. It makes a sensor abstain only if
  it had voted on its current change, and only until it decides that change.

In every simulated run:

- The full membership is the whole field, and a dead sensor never votes or decides.
- A decided channel is one of those given for that change.
- A sensor that's resetting has lost its timers, and every bit that isn't in its flash.
- A living sensor is down from the slot of each of its updates for at least `--downtime` slots, and
  holds no votes meanwhile.
- A sensor that's down doesn't propose, send, listen or decide.
- With `--fading 0`, nobody decides in a part of the field that has at most half of the members, and
  no link to a living sensor outside it.

## What's only tested

The proofs leave out reading the command line and the site, and all that's printed. They leave out
which sensors are linked, and the groups that `--coverage` finds. They also leave out that the
simulator takes each step when it should: for example, that a sensor comes back on time, and that
only those named by `--update` are wiped. Nor do they say that the program can't panic: indexes and
arithmetic that aren't proved safe are checked at run time.

| What | How it's tested |
|-|-|
| That the field decides, and how fast | Calm and stormy fields are run to the end, with resets and with a minority updated. |
| That the simulator takes each step when it should | A run's events are replayed on a separate radio and separate sensors. Examples check the waits and the downtime. |
| Links, fading and collisions | They're compared with a plain model of the radio, and distances with exact arithmetic. What's random is checked by its statistics. |
| What `--coverage` says | It's compared with who decides when nothing fades, and with the groups that are left when each sensor is dead. |
| The command line, a site's file and all that's printed | Exact examples run through the real `main`. A report's figures are compared with the same run's trace. |
| The built program | The scripts in test/ audit the bits in ten traces, and time grids of 40,000 sensors and sites of 10,000. |

`stet prove` checks the proofs, and `stet test --scripts` runs the tests. NOTES.md has the finer
rules.

## Where things are in src/

| Part | Files |
|-|-|
| A sensor's rules | voters, packet, sensor, and pacer for when to speak |
| All the sensors, and why they agree | network has the claims, and agreement their proof |
| Where sensors stand | layout, site, places, and lengths for exact distances |
| The simulator | scenario, radio, record, and simulation, which has the claims about a run, with downtime and isolation for their proofs |
| Who is cut off | coverage, splits |
| The command | main, options, labels, report, maps, chart, trace, survey |
| Shared helpers | numbers, and samples.tests for the tests |

A module's tests are beside it. Those of the whole command are in main.tests, and in
main_sites.tests, main_coverage.tests and main_updates.tests.
