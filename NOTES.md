# Notes

## Open questions
- **When does a sensor retune?** SPEC.md doesn't say. One that retuned as it decided would strand
  the neighbors that hadn't, so votes stay on a fixed control channel, and a decision is only recorded.
- **What is in a setting?** SPEC.md names only the channel, so a setting is a channel number.
- **What survives a reset?** Paxos is unsafe if a voter forgets its votes. So a sensor keeps its
  promise, its acceptance and its decisions in flash, and loses the rest. Flash writes never tear.

## Rules that must always hold
1. Voter bits from different changes, ballots or phases are never merged.
2. A sensor decides only on seeing acceptance bits from more than half of the full membership.
3. No two sensors decide different settings for the same change.
4. A sensor is never counted as accepting a ballot that it didn't accept.
5. A decided setting is one that some sensor proposed for that change.
6. A sensor never forgets or alters a decision, even when it resets.
