# Reviews

## 2027-01-08, at ce86b97: no bug found

### What I tried
- 6,000 random sites of 1 to 20 sensors, with rivals, several changes, dead sensors, fading, resets
  and updates. A separate script checked each trace's bits, majorities, agreement and downtime, and
  the report's verdicts and totals against the trace. It checked `--coverage` against exact
  arithmetic, with negative and far-off places and distances of just the range. Runs with no update
  gave the same bytes as the build from before `--update`. A field that was one majority group,
  with a living proposer for each change, only ever stalled as in 1 below.
- Updates of the leading proposer, of both rivals again and again, of 47 of 96 sensors at once, and
  on lines of up to 400. All settled.
- Malformed updates, a dead sensor by name and by number, and the extremes of the numeric options.
- Site files that were empty, cut short, joined end to end, linked or piped, or had odd numbers.
- 10,000 sensors. The grid settles in 17 s. All within range, `--coverage` takes 11 s and 3.2 GB.

### For the owner to decide
README.md or NOTES.md names each of these gaps. `river.csv` is the one in README.md.

1. **Updates can stall a change for good, and the report doesn't say why** (NOTES.md, question 2).
   Dead and cut-off sensors use up the margin, so updating a minority can be enough:
   `--site river.csv --range 500 --dead kopje ford:15 --update ford@10 --update hide@15 --update oak@20`
   ends "Not settled", and so do 42 of 100 seeds. So does one update, in
   `--columns 3 --rows 1 --dead 2 --resets 0 --fading 0 0:15 --update 1@3`. The sensors are all back
   up and in range. No report, map or trace says who abstains, so it looks as if more `--slots`
   would help. Is the stall acceptable, and should the report name those who abstain?
2. **Agreement needs the installer to keep a count** of the updates that wiped a sensor's votes
   (NOTES.md, question 1). The ticket only says that it puts back decisions. The simulator always
   keeps the count, so its runs say nothing of an installer that doesn't. Can the real one?
3. **Two ballots can be written the same.** `--columns 5 --rows 1 --resets 0 --seed 3 --update 4@13`
   says "sensor 4 starts ballot 1.4" in slot 1 and again in slot 89. Someone who audits a trace
   can't tell them apart. Should the second be marked?
4. **Fading carries packets much further than `--coverage` shows.** With `--range 100`, it says that
   two sensors 140 m apart have no majority. With the default fading and one proposer, 100 of 100
   runs settle, and at 190 m, 17 do. So a run can flatter a site. README.md said "a little beyond
   the range". Is 4 dB the right default for a real site?
5. **A huge dense site is slow to run.** 2,000 sensors that are all within range settle in 26 s with
   `--maps 0`, but 10,000 take 24 s for their first 20 slots, with no warning. Should size be limited?

## 2027-01-08, at a9fa393: two small bugs, at sites with decimal places

Neither touches agreement or `--coverage`. In both, moving a whole site 0.1 m east changes the answer.

### Bugs
1. **Sensors exactly twice the range apart can lose their link.**
   - Input: a site with `a,100.1,0` and `b,300.1,0`, and `--range 100 --fading 8 a:15 --runs 100`.
   - Right answer: "100 of 100 runs settled", as at 100 and 300, or at 0.1 and 200.1. NOTES.md takes
     numbers exactly as written, and only cuts a signal off *beyond* twice the range. README.md says
     that fading can carry a packet "up to twice the range". Any row of sensors that's spaced at
     the range has pairs at this distance.
   - It said "0 of 100 runs settled", and seed 1 has 0 receptions in 10,000 slots. With the default
     fading, it settles 0 where the other two placings settle 8.
2. **With `--capture 0`, one of two equally strong signals can get through.**
   - Input: a site with `a,900.1,0`, `b,1000.1,0` and `c,1100.1,0`, and
     `--range 150 --fading 0 --capture 0 --trace --seed 2 --slots 1`. Both a and c send.
   - Right answer: "sensor b hears a collision", as at 900, 1000 and 1100. Both are exactly 100 m from
     b, and NOTES.md says that a signal has to beat the others by *more* than the margin.
   - It said "sensor b hears c, who has news". I saw no wrong reception with a margin of 3 or 10.

### What else I tried
- 3,000 random grids and sites, with rivals, several changes, dead sensors, resets and updates,
  replayed on a separate model of a sensor. Every bitmap and every "has news" in the traces matched,
  and so did every mark on 146,144 maps of grids. At the sites, which had no fading, I worked out each
  reception and collision from the exact distances, which found bug 2.
- For 300 of those, the table of `--runs` against its single runs, and an update that's due after
  the end against none.
- Updating the leading proposer under frequent resets and on long lines, all 96 sensors as rivals,
  and a sensor that catches up on 60 changes.
- Odd file names, UTF-16 and CR-only files, names such as `nan` and `help`, and a full disk for output.
- A site of 10,000 with one sensor cut off, which uses all its slots. It takes 42 s and 62 MB.

### For the owner to decide
The last review's five questions are still open. These two are new:

1. **With frequent resets, one update of the proposer can stall a field that's otherwise quick.**
   `0:15 --resets 0.1 --runs 100` settles every run, in a median of 473 slots. With `--update 0@10`,
   only 30 settle, although 95 of the 96 sensors can still vote. In seed 1, the proposer doesn't try
   again until slot 24,951. NOTES.md says that a reset restarts its wait, and that very frequent
   resets may stall a field. At `--resets 0.05`, all 40 runs settled, but the median went from 227
   slots to 1,320. Should a proposer that keeps resetting still get to retry?
2. **A crowd of sensors can jam itself, although `--coverage` links them all.** With 200 sensors at one
   place and `--range 100 --fading 0`, 0 of 4 runs settle, and seed 1 has 1,884,736 collisions. With
   100 sensors, or the default fading, all 4 do. Should sensors speak less often in a crowd?
