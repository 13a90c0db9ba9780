# Notes

## Rules that must always hold
1. Voter bits from different changes, ballots or phases are never merged.
2. A sensor decides only on seeing acceptance bits from more than half of the full membership.
3. No two sensors decide different settings for the same change.
4. A sensor is never counted as accepting a ballot that it didn't accept.
5. A decided setting is one that some sensor proposed for that change.
6. A sensor never forgets or alters a decision, even when it resets or is updated.
7. With `--fading 0`, a sensor outside a majority group never decides, whatever the seed.
8. What `--coverage` says of losing a sensor agrees with the groups that it shows when that sensor
   is dead too.
9. A sensor does nothing while it's down for an update.
10. Two different ballots of one change are never written the same.
11. A signal reaches exactly twice the range, and has no effect beyond that. At a site, distances go
    by the numbers as written, in any direction, so with no fading a listener never hears one of two
    equally distant senders over the other.

## Other rules
These are the ones that neither SPEC.md nor README.md gives.

### Voting
- A setting is a channel number. A decision is only recorded, and nobody retunes.
- The membership is fixed. Dead and resetting sensors still count toward it.
- A packet with a majority of acceptances outranks all others, even those of higher ballots. Of two
  ballots with the same round and proposer, the one with the higher count after "u" wins.
- Changes are numbered from 0, and each sensor decides them in order. One that has missed some gets
  each one's majority of acceptances from a neighbor.
- A sensor that hasn't voted on its current change sends a beacon.
- Bits beyond a majority are merged, but aren't news, so a trace calls them "nothing new".

### Proposing
- A proposer starts as soon as it has decided the change before. A proposal that loses is dropped,
  and isn't tried for the next change.
- It starts a ballot above any that it has heard after about 60 slots without news, and that wait
  doubles each round. One that abstains waits too, even if it has heard of no ballot.
- It's *stranded* while it abstains and has heard of no ballot since the update, or holds promises
  for one of its own from before it. Once it has reset, a stranded proposer doesn't wait, but starts
  a ballot with a chance of 1 in 60 in each slot that it's up. So resets can't put that off forever.
- If all of a change's proposers are dead, it stays undecided, and so do the changes after it.

### Resets and updates
- A reset keeps only the flash, which has the last vote, the acceptance and the decisions. Flash
  writes never tear. An update keeps each decision's majority of acceptances, and no other packet.
- A proposer keeps its proposal through a reset or an update, and starts its wait again.
- An update takes the place of any reset in its slot, and isn't counted as one. Its downtime starts
  from that slot, even if the sensor was already down.
- In `--update`, SLOT is digits, and 1 or more. The same sensor and slot count once, even by name
  and by number. A malformed update, an unknown sensor and a dead one are refused.

### Abstaining
- Bits that a sensor set before it began to abstain still count wherever they've spread. Its own new
  ballots need a majority without its bit. So in a field of one or two, a single update can stall a
  change for good.
- The count after "u" includes an update that wipes a ballot which the sensor took up while
  abstaining. It leaves out one that finds nothing to wipe.
- A trace says "is updated", and adds ", and abstains from change N" whenever the sensor abstains
  afterward, even if it already did.

### The radio
- A signal weakens by 40 dB over ten times the distance, and is just audible at the range.
- A link fades alike in both directions, and a fade lasts about 20 slots.
- A listener gets the strongest signal if it's audible and beats all the others together by more
  than the capture margin. Identical packets collide like any others.
- On a grid, the seed moves each sensor up to a quarter of a step from its point, along each axis.
- At a site, sensors stand exactly at their places for every seed. Two that are less than a meter
  apart count as a meter apart, so none is within a range below 1.
- Distances are good to about 15 digits. That many are taken exactly as written, so sensors at 200.1
  and 300.1 are within a range of 100. Two senders whose distances agree that far may count as
  equally strong.

### Runs
- A field with no living sensor never settles. A run doesn't wait for an update, nor for a sensor
  that's down and has decided every change.
- `--runs` makes the same updates in each run. Its figures include unsettled runs, and count each
  ballot that's started. Of two middle values, its median is the lower.
- The size of a grid or a site has no limit. A run that's refused memory exits with 102, but the
  system may kill one that fills memory bit by bit.

### The report
- Its average of neighbors counts dead sensors too.
- It ends with these lines, in this order. Each list of sensors is in order and includes any that
  are down, and after ten it only counts the rest.
  1. "Abstaining from change N" comes once for each change, in order, that living sensors abstain
     from at the end. It adds "The other living sensors are no majority." if nobody has decided the
     change, and the living that don't abstain from it are at most half of the full membership.
     Those include any that are cut off, or that abstain from another change.
  2. "Still waiting" lists the living sensors that haven't decided every change, if there are any.
  3. "Settled" or "Not settled" gives the totals. With `--update`, it ends with the number of
     updates that happened.

### Maps
- A change's maps end at its last decision, or at the end of the run if nobody decided it.
- Rivals are lettered in the order given, and the letters start again after z.
- A sensor that's down for an update shows as resetting.
- A site's map is north up and within 80 columns by 25 rows, with its title. It's to scale where a
  character is twice as tall as it's wide.
- Of sensors that share a spot, a living undecided one shows first, then a decided one, then a dead
  one. Among those alike, the lowest number shows.

### Sites
- A site's file must have the header `name,x,y`. A byte order mark, CRLF, blank lines and spaces
  around fields are allowed. Quotes aren't.
- A name is an ASCII letter followed by any letters, digits, `-` and `_`. Case matters. A coordinate
  may have a sign, decimals and an exponent.
- Sensors are numbered from 0 in the file's order. Reports and traces show their names, and ballots
  keep their numbers.
- `--site` refuses `--columns` and `--rows`. A change can't list a sensor twice, even once by name
  and once by number.
- An unknown name, an unreadable file and one with no sensors are refused. So are a wrong header, a
  bad line, a number that isn't finite and a repeated name, by the first such line, counting blank
  ones. A refusal prints only to standard error.

### Coverage
- On a grid, `--coverage` uses the seed's places. It can't go with `--trace` or `--runs`. Any CHANGE
  or `--update` is checked, and has no other effect.
- Groups are listed largest first, with ties by lowest sensor number, and their sensors in order. A
  group is a majority if it has over half of the full membership.
- For each sensor of the majority group, it says if that death alone leaves no majority, or else how
  many of the group's others it leaves outside the majority. Harmless losses are skipped.
