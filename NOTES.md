# Notes

## Open questions
None.

## Rules that must always hold
1. Voter bits from different changes, ballots or phases are never merged.
2. A sensor decides only on seeing acceptance bits from more than half of the full membership.
3. No two sensors decide different settings for the same change.
4. A sensor is never counted as accepting a ballot that it didn't accept.
5. A decided setting is one that some sensor proposed for that change.
6. A sensor never forgets or alters a decision, even when it resets or is updated.
7. With `--fading 0`, a sensor outside a majority group never decides, whatever the seed.
8. What `--coverage` says of losing a sensor agrees with the groups that it shows when that sensor
   is dead too.
9. A sensor does nothing while it's down for an update.
10. Two different ballots of one change are never written the same.
11. Without `--update`, every run is as it was before that option, except where rule 12 differs.
12. At a site, distances go by the numbers as written, in any direction. A signal reaches exactly
    twice the range, and with no fading, a listener never hears one of two equally distant senders
    over the other.

## Other rules
- A setting is a channel number. A decision is only recorded, and nobody retunes.
- A sensor keeps its last vote, its acceptance and its decisions in flash, and a reset loses the
  rest. Flash writes never tear.
- Very frequent resets may stall a field, above all a long, thin one.
- The size of a grid or a site has no limit. A run that's refused memory exits with 102, but the
  system may kill one that fills memory bit by bit.
- The membership is fixed. Dead and resetting sensors still count toward it.
- A ballot is written ROUND.PROPOSER. The higher round wins, and then the higher sensor number.
- A packet with a majority of acceptances outranks all others, even those of higher ballots.
- Only a ballot's proposer moves it from promises to acceptances, but any sensor may decide first.
- Changes are numbered from 0, and each sensor decides them in order. One that has missed some gets
  each one's majority of acceptances from a neighbor.
- A sensor that hasn't voted on its current change sends a beacon, which has no bits set.
- Bits beyond a majority are merged, but aren't news, so a trace calls them "nothing new".
- A proposer starts as soon as it has decided the change before. It keeps its proposal through a
  reset or an update. A proposal that loses is dropped, and isn't tried for the next change.
- A proposer starts a higher ballot after about 60 slots without news. The wait doubles each round,
  and a reset or an update restarts it.
- If all of a change's proposers are dead, it stays undecided, and so do the changes after it.
- A listener gets the strongest signal if it's audible and beats all the others together by more than
  the capture margin. Identical packets collide like any others.
- A signal weakens by 40 dB over ten times the distance, and is just audible at the range.
- A link fades alike in both directions, and a fade lasts about 20 slots.
- Beyond twice the range, a signal has no effect.
- On a grid, the seed also moves each sensor up to a quarter of a step from its point, along each axis.
- A field with no living sensor never settles. The figures of `--runs` include unsettled runs.
- `--runs` counts each ballot that's started. Of two middle values, its median is the lower.
- On a map, rivals are lettered in the order given, and the letters start again after z.
- A change's maps end at its last decision, or at the end of the run if nobody decided it.
- The report's average of neighbors counts dead sensors too.
- Directly above "Not settled", a report lists the living sensors that haven't decided every change,
  in order. After ten, it only counts the rest. With nobody living, the line is left out.

### Updates
- `--update SENSOR@SLOT` happens at the start of that slot, in place of any reset. SLOT is digits, and
  1 or more. The same sensor and slot count once, even by name and by number.
- The sensor is down for `--downtime` slots from that slot, even if it was already down. It keeps its
  decisions, each with its majority of acceptances, and loses every other ballot and packet.
- If it had voted on its first undecided change, it abstains from that change: it never sets its bit
  again, but still merges and passes on the others' bits, and decides on a majority of them. Bits
  that it set before still count wherever they've spread. It votes again from the next change.
- A sensor that hadn't voted on that change lost nothing, and votes as usual.
- Updates may stall a change for good, since agreement comes first. In a field of one or two, a
  single update can.
- A proposer that abstains first waits as any other does, even if it has heard of no ballot, and then
  starts one above any that it has heard since. That needs a majority without its own bit.
- It's *stranded* while it has heard of no ballot since the update, or holds promises for one of its
  own from before it. Once it has reset, a stranded proposer doesn't wait, but starts a ballot with a
  chance of 1 in 60 in each slot that it's up. So resets can't put that off forever.
- A ballot that it starts is written with "u" and the count of updates that have wiped its votes on
  that change, as in 1.4u1. Of two with the same round and proposer, the higher count wins.
- The count includes an update that wipes a ballot which the sensor took up while abstaining. It
  leaves out one that finds nothing to wipe.
- A trace says "is updated", and adds ", and abstains from change N" whenever the sensor abstains
  afterward, even if it already did. A map shows it as it would a resetting sensor. It isn't counted
  as a reset. With `--update`, a report's last line ends with the number that happened.
- Directly above "Still waiting", a report has a line for each change, in order, that living sensors
  abstain from at the end. They're listed as the waiting are, even if they're down.
- That line adds "The other living sensors are no majority." if nobody has decided the change, and
  the living that don't abstain from it are at most half of the full membership. Those include any
  that are cut off, or that abstain from another change.
- A run doesn't wait for an update, nor for a sensor that's down and has decided every change.
- `--runs` makes the same updates in each run. `--coverage` checks them, and otherwise ignores them.
- A malformed update, an unknown sensor and a dead one are refused with 2.

### Sites
- A site's file has the header `name,x,y`, and then each sensor's name and its meters east and north.
  A byte order mark, CRLF, blank lines and spaces around fields are allowed. Quotes aren't.
- A name is an ASCII letter followed by any letters, digits, `-` and `_`. Case matters.
- A number may have a sign, decimals and an exponent. Up to 15 digits are taken exactly as written,
  so sensors at 200.1 and 300.1 are within a range of 100.
- Strengths are rounded to about 15 digits, so two senders whose distances agree that far may count
  as equally strong.
- Sensors are numbered from 0 in the file's order, and stand exactly there for every seed. Two less
  than a meter apart count as a meter apart, so a range below 1 links nobody.
- `--site` needs `--range`, in meters, and refuses `--columns` and `--rows`.
- CHANGE and `--dead` take names or numbers. A change can't list a sensor twice, even once each way.
- Reports and traces show names for sensors, and ballots keep their numbers.
- An unknown name, an unreadable file and one with no sensors are refused. So are a wrong header, a
  bad line, a number that isn't finite and a repeated name, by the first such line, counting blank
  ones. A refusal prints only to standard error, and exits with 2.
- A map is north up and within 80 columns by 25 rows, with its title. It's to scale where a character
  is twice as tall as it's wide.
- Of sensors that share a spot on a map, a living undecided one shows first, then a decided one, then
  a dead one. Among those alike, the lowest number shows.

### Coverage
- `--coverage` replaces the run, for a site or the seed's grid, and can't go with `--trace` or
  `--runs`. Any CHANGE is checked, and has no other effect.
- Two living sensors are linked if they're at most the range apart, whatever the fading. A group is
  all those joined by chains of links. It's a majority if it has over half of the full membership.
- Groups are listed largest first, with ties by lowest sensor number, and their sensors in order.
- For each sensor of the majority group, it says if that death alone leaves no majority, or else how
  many of the group's others it leaves outside the majority. Harmless losses are skipped.
- It exits with 0 if there's a majority group and it holds every living sensor, and else with 1.
