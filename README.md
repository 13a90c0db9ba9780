# Votes Carried by Floods

Wildlife sensors agree on a new radio channel, although each hears only a few neighbors. They run
Paxos with no routing: a packet holds a ballot, a channel and one bit per voter, and whoever hears it
merges it with a compatible one or drops it as outranked. `floods` simulates a field of them slot by
slot, with collisions, fading links and resets, and shows how evidence of a majority spreads.

## Running it

    stet build -o tmp/floods
    tmp/floods                                    # 96 sensors, with rivals in opposite corners
    tmp/floods 0:15,50:20,95:25 40:26             # two changes, each a list of SENSOR:CHANNEL
    tmp/floods --columns 4 --rows 1 --dead 2 --dead 3   # half is not a majority
    tmp/floods --columns 3 --rows 1 --trace       # every packet, with its bitmap
    tmp/floods --fading 8 --resets 0.02 --runs 100      # how it goes over 100 seeds
    tmp/floods --site river.csv --range 500 ford:15,weir:20   # real places, with names
    tmp/floods --update 95@40 --runs 100          # new firmware for sensor 95, in slot 40
    tmp/floods --help

It exits with 0 if the field *settled*, which means that every living sensor decided every change.
It exits with 1 if the slots ran out first, and the report then says who is still waiting. It exits
with 2 for a wrong command line or site. A field of 10,000 sensors takes about 20 seconds and 50 MB.

    $ tmp/floods --columns 6 --rows 4
    24 sensors in a field of 6 by 4, with 5.3 neighbors on average. A majority is 13.

    Change 0: channel 20, decided by 24 of 24
      slot    1  sensor 0 starts ballot 1.0 for channel 15
      slot    1  sensor 23 starts ballot 1.23 for channel 20
      slot   31  sensor 23 has a majority of promises for 1.23, and offers channel 20
      slot   54  sensor 12 decides channel 20 on 13 acceptances of 1.23
      slot   73  sensor 21 decides channel 20 on 16 acceptances of 1.23

      slot 12              slot 24              slot 36
      b2 b2 b2 b2 b2 b2    b4 b4 b4 b4 b5 b5    b+ b+ b+ b+ b+ b+
      a1 a1 b2 b2 b1 b2    b4 b+ b+ b4 b5 b5    b+ b+ b+ -- b+ b+
      a2 b2 b2 b2 b1 b2    b+ b+ b+ b2 b2 b5    b+ b+ b+ b+ b+ b+
      b2 b2 b2 b2 b1 b1    b+ b+ b+ b2 b2 b3    b+ b+ b+ b+ b3 B0

      slot 48              slot 60              slot 73
      b+ B3 B2 B2 B2 B2    ## ## B3 ## B4 B4    ## ## ## ## ## ##
      B3 B2 B3 B2 B2 B2    ## ## ## B4 B4 B4    ## ## ## ## ## ##
      B3 B2 B2 B2 B1 B2    ## ## B3 B4 B4 B4    ## ## ## ## ## ##
      B2 B2 B2 B2 B2 B1    ## ## B3 B4 B4 B4    ## ## ## ## ## ##

    b3  holds promises from 3 tenths of the members, for the second rival (a, b, ...)
    B3  the same for acceptances    b+  a majority
    ##  decided    .  holds no votes    --  resetting    ><  dead

    Settled in 73 slots: 334 packets sent, 677 receptions, 211 collisions, 1 reset.

## A real site, and who is cut off

`--site FILE` puts the sensors at their real places, in meters east and north. It needs `--range`,
in meters too. `--coverage` replaces the run, for a site or a grid. It shows the *groups* of living
sensors that are joined by chains of links, each at most the range long, and which single deaths
would hurt. It exits with 0 if one group is a majority and holds every living sensor, and else with 1.

    $ cat river.csv
    name,x,y
    ford,0,0
    hide,300,400
    oak,700,400
    ridge,1000,100
    pan,1400,100
    weir,1400,450
    kopje,-2000,900
    $ tmp/floods --site river.csv --range 500 --coverage
    7 sensors at the site, with 1.4 neighbors on average. A majority is 4.
    Group of 6, a majority: ford, hide, oak, ridge, pan, weir
    Group of 1: kopje
    Losing hide cuts off 1 sensor.
    Losing oak leaves no majority.
    Losing ridge leaves no majority.
    Losing pan cuts off 1 sensor.

Coverage ignores fading, which in a run can carry a packet up to twice the range. For 10,000
sensors it takes about a tenth of a second. Time and memory follow the number of pairs within twice
the range, so 10,000 sensors that are all that close take about 10 seconds and 3 GB.

**Fading can flatter a site.** At the default of 4 dB, two sensors 140 m apart settle with a range of
100. `--fading 0` shows a site without the long links that fading lends it.

**A dense crowd can jam itself,** although `--coverage` links it all, since sensors speak no less in a
crowd. With `--fading 0`, 200 sensors at one place hear little but collisions, and don't settle.

## Updating firmware during a run

`--update SENSOR@SLOT`, which can be repeated, wipes all but a sensor's decisions at the start of that
slot, and takes it down for `--downtime` slots. To see how much that slows the field, compare `--runs`
with and without it.

A sensor that has forgotten its votes could help a second channel to a majority. So if it had voted
on a change that it hadn't decided, it *abstains* from that one change. It still passes on packets,
proposes and decides, but never sets its own bit. **If the living sensors that don't abstain are no
majority, the change may never be decided,** and the run ends as "Not settled". A trace says when
an update leaves a sensor abstaining, and a report says who still does at the end:

    Abstaining from change 0: hide, oak, ridge. The other living sensors are no majority.

A ballot is written ROUND.PROPOSER. If its proposer abstains, the count of updates that have wiped its
votes on that change follows, so `1.4u1` can't be mistaken for the `1.4` that sensor 4 has forgotten.

## What's proved

The proofs are about the code that the simulator runs, and not about a separate model. They rule out
wrong decisions, but **don't promise that the field ever decides.** They assume that:

- Every sensor follows the rules, and a packet arrives intact or not at all.
- A sensor's *flash*, which holds its decisions and its latest votes, survives a reset.
- An update's installer puts back the sensor's decisions, and also keeps a count of the updates that
  have wiped its votes on the current change. That count is how a sensor knows to abstain.

These hold for any number of sensors, however packets are lost, repeated, delayed or reordered, and
whoever proposes, resets or is updated at any time:

- Voter bits from different changes, ballots or phases are never merged.
- A sensor decides only on seeing acceptance bits from more than half of the full membership.
- No two sensors decide different channels for the same change.
- Each bit behind a decision stands for a sensor that really accepted that ballot.
- A decided channel is one that some sensor proposed for that change.
- No decision is ever forgotten or altered.

Two different ballots never have the same text. That reports and traces print that text, and that a
trace never starts the same ballot twice, is only tested.

A sensor that did nothing would keep those rules, so each of its own steps is proved too:

- **Hearing.** It drops a packet that's outranked or about another change, and takes all the bits of
  any other.
- **Voting.** It votes in each new ballot or phase that it takes up, unless the packet already has a
  majority of acceptances, or the sensor abstains. One that abstains never sets its own bit. A
  *beacon*, which only says what change its sender is waiting for, has no bits set.
- **Counting.** When it counts the bits that it holds, it decides exactly if they're a majority of
  acceptances. It asks for acceptances exactly if they're a majority of promises for its own ballot,
  and no update has made it forget that ballot.
- **A reset** keeps all that's in flash, and goes back to the last vote.
- **An update** keeps the decisions, and no other vote or packet. It makes a sensor abstain only if
  it had voted on its current change, and only until it decides that change.

In every simulated run:

- The full membership is the whole field, and a dead sensor never votes or decides.
- A decided channel is one of those given for that change.
- A sensor that's resetting has lost its timers, and every bit that isn't in its flash.
- A living sensor is down from the slot of each of its updates for at least `--downtime` slots, and
  holds no votes meanwhile.
- A sensor that's down doesn't propose, send, listen or decide.
- With `--fading 0`, nobody decides in a part of the field that has at most half of the members, and
  no link to a living sensor outside it.

## What's only tested

The proofs leave out reading the command line and the site, and all that's printed. They leave out
which sensors are linked, and the groups that `--coverage` finds. They also leave out that the
simulator takes each step when it should: for example, that a sensor comes back on time, and that
only those named by `--update` are wiped. Nor do they say that the program can't panic: indexes and
arithmetic that aren't proved safe are checked at run time.

| What | How it's tested |
|-|-|
| That the field decides, and how fast: retries, taking over from a lost proposer, catching up | Runs in calm and stormy fields, and the pacer's repeats and waits one by one |
| That a linked field with no dead sensors still decides while only a minority is updated | Stormy runs, and a line whose only proposer or middle sensor is updated in each of 59 slots |
| That an updated proposer tries again, even if it keeps resetting | Drawn runs, and test/retries.sh has 400 of the default field |
| That a run without `--update` is as it was | Exact examples from before that option |
| Path loss, the horizon, collisions and capture | Against a plain model, for every listener |
| Which sensors are within the range, and within twice it | Against measuring every pair, and against exact arithmetic at drawn sites with decimal places |
| That equally distant senders are equally strong, and that moving or turning a site changes no link | At the same drawn sites |
| Reading a site, and finding sensors by name | Examples, and generated numbers |
| The groups of `--coverage` | Examples, and against who decides in runs with no fading |
| What `--coverage` says of each loss | Against the groups shown when that sensor is dead too, and against a plain search of every graph of six nodes |
| Where a grid's sensors stand, how links fade and how often sensors reset | By their statistics |
| That a slot hands each sensor what the radio gave it, tallies it and paces it | By replaying a run's events on a separate radio, sensors and pacers |
| The order of ballots, what counts as news, who proposes what and when, how long a reset or an update takes, when a field has settled, and who is still waiting | Examples |
| That each option reaches the run, and the exit codes | Examples, through the real `main` |
| The totals, the milestones and a survey's figures | Against the same run's trace |
| Who is said to abstain, and whether the rest are a majority | Against what each sensor does in the traces of drawn runs |
| The wording of the report, the trace and the maps | Exact examples, including the run above |
| The built program | test/run.sh runs 2,500 sensors, and audits the bits in ten traces, five of them with updates |
| That a field's shape, or many rivals, changes, dead sensors or updates, can't make a slot far slower | test/scaling.sh times 40,000 sensors in each of those ways |
| That a site of 10,000 starts and gives its coverage within seconds | test/sites.sh times eight shapes |

## Where things are in src/

| Part | Files |
|-|-|
| A sensor's rules | voters, packet, sensor, and pacer for when to speak |
| All the sensors, and why they agree | network has the claims, and agreement their proof |
| Where sensors stand | layout, site, places, and lengths for exact distances |
| The simulator | scenario, radio, record, and simulation, which has the claims about a run, with downtime and isolation for their proofs |
| Who is cut off | coverage, splits |
| The command | main, options, labels, report, maps, chart, slot_log, survey |
