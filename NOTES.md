# Notes

## Open questions
- **When does a sensor retune?** SPEC.md doesn't say. One that retuned as it decided would strand
  the neighbors that hadn't, so votes stay on a fixed control channel, and a decision is only recorded.
- **What is in a setting?** SPEC.md names only the channel, so a setting is a channel number.
- **What survives a reset?** Paxos is unsafe if a voter forgets its votes. So a sensor keeps its
  last vote, its acceptance and its decisions in flash, and loses the rest. Flash writes never tear.
- **Must a long, thin field decide through very frequent resets?** SPEC.md promises no progress. A
  majority of promises has to travel back to its proposer, and each reset on the way can erase it.
  A line of 30 settles in about 700 slots at `--resets 0.02`, and about 400,000 at 0.1. A line of 100
  stalls from about 0.05. Keeping a majority in flash should help, at the cost of more flash writes.
- **Should a field's size have a limit?** SPEC.md gives none, so there is none. Memory grows with
  the square of the size, and with the range and the changes. A run that's refused memory exits with
  102, but the system may kill one that fills memory bit by bit.

## Rules that must always hold
1. Voter bits from different changes, ballots or phases are never merged.
2. A sensor decides only on seeing acceptance bits from more than half of the full membership.
3. No two sensors decide different settings for the same change.
4. A sensor is never counted as accepting a ballot that it didn't accept.
5. A decided setting is one that some sensor proposed for that change.
6. A sensor never forgets or alters a decision, even when it resets.

## Other rules
- The membership is fixed. Dead and resetting sensors still count toward it.
- A ballot is written ROUND.PROPOSER. The higher round wins, and then the higher sensor number.
- A packet with a majority of acceptances outranks all others, even those of higher ballots.
- Only a ballot's proposer moves it from promises to acceptances, but any sensor may decide first.
- Changes are numbered from 0, and each sensor decides them in order. One that has missed some gets
  each one's majority of acceptances from a neighbor.
- A sensor that hasn't voted on its current change sends a beacon, which has no bits set.
- Bits beyond a majority are merged, but aren't news, so a trace calls them "nothing new".
- A proposer starts as soon as it has decided the change before. It keeps its proposal through a
  reset. A proposal that loses is dropped, and isn't tried for the next change.
- A proposer starts a higher ballot after about 60 slots without news. The wait doubles each round,
  and a reset restarts it.
- If all of a change's proposers are dead, it stays undecided, and so do the changes after it.
- A listener gets the strongest signal if it's audible and beats all the others together by more than
  the capture margin. Identical packets collide like any others.
- A signal weakens by 40 dB over ten times the distance, and is just audible at the range.
- A link fades alike in both directions, and a fade lasts about 20 slots.
- Beyond twice the range, a signal has no effect.
- The seed also moves each sensor up to a quarter of a step from its grid point, along each axis.
- A field with no living sensor never settles. The figures of `--runs` include unsettled runs.
- `--runs` counts each ballot that's started. Of two middle values, its median is the lower.
- On a map, rivals are lettered in the order given, and the letters start again after z.
- A change's maps end at its last decision, or at the end of the run if nobody decided it.
- The report's average of neighbors counts dead sensors too.
