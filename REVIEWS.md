# Reviews

## 2027-01-08, at ce86b97: no bug found

### What I tried
- 6,000 random sites of 1 to 20 sensors, with rivals, several changes, dead sensors, fading, resets
  and updates. A separate script checked each trace's bits, majorities, agreement and downtime, and
  the report's verdicts and totals against the trace. It checked `--coverage` against exact
  arithmetic, with negative and far-off places and distances of just the range. Runs with no update
  gave the same bytes as the build from before `--update`. A field that was one majority group,
  with a living proposer for each change, only ever stalled as in 1 below.
- Updates of the leading proposer, of both rivals again and again, of 47 of 96 sensors at once, and
  on lines of up to 400. All settled.
- Malformed updates, a dead sensor by name and by number, and the extremes of the numeric options.
- Site files that were empty, cut short, joined end to end, linked or piped, or had odd numbers.
- 10,000 sensors. The grid settles in 17 s. All within range, `--coverage` takes 11 s and 3.2 GB.

### For the owner to decide
README.md or NOTES.md names each of these gaps. `river.csv` is the one in README.md.

1. **Updates can stall a change for good, and the report doesn't say why** (NOTES.md, question 2).
   Dead and cut-off sensors use up the margin, so updating a minority can be enough:
   `--site river.csv --range 500 --dead kopje ford:15 --update ford@10 --update hide@15 --update oak@20`
   ends "Not settled", and so do 42 of 100 seeds. So does one update, in
   `--columns 3 --rows 1 --dead 2 --resets 0 --fading 0 0:15 --update 1@3`. The sensors are all back
   up and in range. No report, map or trace says who abstains, so it looks as if more `--slots`
   would help. Is the stall acceptable, and should the report name those who abstain?
2. **Agreement needs the installer to keep a count** of the updates that wiped a sensor's votes
   (NOTES.md, question 1). The ticket only says that it puts back decisions. The simulator always
   keeps the count, so its runs say nothing of an installer that doesn't. Can the real one?
3. **Two ballots can be written the same.** `--columns 5 --rows 1 --resets 0 --seed 3 --update 4@13`
   says "sensor 4 starts ballot 1.4" in slot 1 and again in slot 89. Someone who audits a trace
   can't tell them apart. Should the second be marked?
4. **Fading carries packets much further than `--coverage` shows.** With `--range 100`, it says that
   two sensors 140 m apart have no majority. With the default fading and one proposer, 100 of 100
   runs settle, and at 190 m, 17 do. So a run can flatter a site. README.md said "a little beyond
   the range". Is 4 dB the right default for a real site?
5. **A huge dense site is slow to run.** 2,000 sensors that are all within range settle in 26 s with
   `--maps 0`, but 10,000 take 24 s for their first 20 slots, with no warning. Should size be limited?
