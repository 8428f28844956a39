# Reviews

## 2027-01-08, at ac93730

I found no wrong count, ranking, temperature or room for lines, and no panic. Three of the bugs below
are about time, and the fourth is cosmetic. Times are on four cores.

### What I tried
- The 16 given cases, which all match.
- 14,200 generated fridges of one to four groups, against a solver of my own: the counts, the CSV, and
  the best plan's heat sources and looms. Only bug 4 differed.
- 11,900 more against `--plain`, and with and without looms. They had heavy cables, plates in any order
  of temperature, twin groups, limits exactly at a plan's figures, and few sweeps. Another 14,200 had
  amounts from 1e-30 to 1e30, or about a billion lines, and matched `--plain` too.
- Odd values for `loom`, two looms for a group, and looms at both limits of the search.
- The example cut off at every byte, given twice, with CR LF and a byte-order mark, with odd names, and
  through a link or a pipe. The program's output as its input, a full disk and a closed output.

### Bugs
1. **One nearly flat stretch of a cooling curve turns 0.1 s into two minutes, even with `--sweeps 0`.**
   - Input: examples/groups.txt, with `cooling 30K 0W` replaced by the two lines `cooling 25K 0W` and
     `cooling 30K 1uW`. Two points of 0W are refused, so that's how one would enter a flat stretch.
   - Right: about as fast as the example, at 0.12 s. The plate has a load of 8 W, so no plan settles
     near that stretch. With `1mW` in place of `1uW`, it takes 0.09 s. And README.md offers
     `--sweeps 0` for counting a search that's too large to run, which is otherwise instant.
   - Did: took 127 s, for the very counts of the example. `--sweeps 0` took 83 s.
2. **One choice of copper turns 0.1 s into five and a half minutes.**
   - Input: examples/groups.txt, with `cables mixing NbTi copper` in the group flux, and this cable.
     ```
     cable copper
       area 1.8mm2
       conductivity 5mK 0.8
       conductivity 4K 640
       conductivity 20K 2400
       conductivity 50K 1000
       conductivity 100K 460
       conductivity 300K 400
     ```
   - Right: seconds. It only doubles the plans, and none of the new ones is acceptable. The same choice
     at any other plate takes 0.1 s or less. README.md does warn that copper is slower, but the only
     time that it gives for that is 1.4 s, for one group.
   - Did: took 336 s.
3. **A hundred groups with plenty of room take a minute for one plan.**
   - Input: `room 4K`, and 100 groups that each have `lines 1`, `signal 0W`, `frequency 6GHz` and
     `attenuation 0dB`. One cable c has `area 1e-9mm2`, and a conductivity of 1000 at 1mK and 300K.
     Five plates each have `length 1m`, `cables c`, `attenuators 0`, `load 1mW`, `cooling 1K 0W` and
     `cooling 2K 1W`. Few real fridges would be like this.
   - Right: README.md says that each plan in the report takes about 15 ms with 100 groups.
   - Did: took 60 s, or 49 s with `loom 12` in the further groups.
4. **Heat sources that tie can be listed out of the groups' order.**
   - Input: examples/fridge.txt with `lines 1`, `attenuation 36dB`, no `noise`, and just the attenuators
     3, 3, 0, 30 and 0 from the top down. Add a group named second with the same settings,
     `attenuators 50K 6` and `attenuators 4K 0`.
   - Right: at cold, `main attenuators 40%, second attenuators 40%`. Both have 6 dB above that plate, so
     they tie, and NOTES.md says that ties go by the groups' order.
   - Did: `second attenuators 40%, main attenuators 40%`.

### For the owner to decide
Each of these follows README.md or NOTES.md, but could hurt a user.
- **A `#` in a cable's name drops choices with no warning.** In examples/fridge.txt, rename stainless
  to `SS#304`. The rest of each `cables` line becomes a comment, so 265 plans are tried and not 19,080.
  It exits with 0, and offers a worse plan, with room for 7 more lines and not 11.
- **The limit on sweeps can understate the room.** On two plates that are tied closely together, the
  report gave 9 looms of 12, and then "it's not settled". With `--sweeps 10000` it gave 150. The report
  doesn't suggest that option. A plate with almost no cooling gets the same words.
- **A refusal can name the wrong plate.** A plate that's colder than its curve got its neighbor
  reported as "warmer than the cooling curve". Extending the cold plate's curve alone cleared the
  neighbor. The owner has confirmed this rule.
- **A loom that fits whole isn't offered if a part of it doesn't.** The fridge `dipping` in
  src/spare.tests, with `loom 19`, is given 0 looms, though it's acceptable with `lines 20`. This is
  an open question in NOTES.md.
- **A CSV's memory isn't limited.** Seven plates that each offer 0 to 20 dB, for a total of 60, make 37
  million plans. `--csv` took 5.4 GB and 19 s before its first plan.
- **A cable named `=1+1` reaches the CSV unchanged,** where a spreadsheet may run it.
- **That the accepted plans are the plain solver's isn't proved for an ordinary run,** since the bounds
  are only tested. I found no fault in them.

## 2027-01-08, a second review, at 1f1fd91

I found no wrong answer and no panic. Both bugs below are about time, on four cores. README.md warns
of both kinds of slowness, but with far smaller figures. The code hasn't changed since the review
above, so its bugs still stand.

### What I tried
- 2,215 larger generated fridges against `--plain`, as a CSV and with both rankings, and against my own
  count of plans. They had up to 14 plates, 10 groups and 140 cables, with crossing conductivities, long
  names and limits exactly at a plan's figures. Nearly half had over 20,000 plans, which the cores share.
- 167 more, with the report's order and digits checked against the sorted CSV, and each list of choices
  shuffled. I wrote 570 of their closing lines' counts back into the file, and each got the verdict that
  was promised. Shuffling changed no acceptable plan, though 25 CSVs of several groups changed in their
  figures.
- The exact ties that NOTES.md promises, with three or four groups swapping cables or attenuators.
- About 50 changes to examples/groups.txt, timed: loads, limits, lengths, signals, shorter and wider
  curves, 20,000 points for each stretch of a curve, a fourth group, and `--top` up to 100,000.
- Counts of plans on both sides of 2^63, 1,000 plates, 1,000 dB, and odd options, numbers and units.
- One to four cores, a limit on the output file's size, and an output pipe that doesn't block.

### Bugs
1. **A first group with no attenuation turns 3 s into more than nine minutes.**
   - Input: examples/groups.txt, with output lines put first. Move the settings of drive into a section
     `group drive` at the end. At the top, put `name out`, `lines 8`, `signal 0W`, `frequency 6GHz` and
     `attenuation 0dB`. Give no options.
   - Right: the report that `--rank heat` prints in 2 to 4 s. At 0 dB every plan has the room's noise,
     and ties go by the other measure, so the two rankings are the same. With out as the last group,
     the same plans take 2 s. README.md's only time for plans that tie is 1.4 s, for one group, and it
     doesn't say that the groups' order matters.
   - Did: printed nothing in 580 s, when I stopped it.
2. **A CSV with no plans in it takes more than nine minutes, where the report takes 2 s.**
   - Input: examples/groups.txt, with `lines 500` in the group flux. Add a `group out` at the end, with
     `lines 8`, `signal 0W`, `frequency 6GHz` and `attenuation 0dB`. Run it with `--csv`.
   - Right: the heading and exit 1, in seconds, since the report finds in 1.8 s that no plan is
     acceptable. README.md does say to narrow a search before asking for `--csv`, but its slow case
     takes 25 s and lists 2.7 million plans.
   - Did: printed the heading, and was still running after 560 s, when I stopped it. Without the group
     out, it takes 10 s to list nothing, against 0.08 s for the report.

### For the owner to decide
Each of these looks deliberate, but could hurt a user.
- **`--rank heat` goes by the tightest plate alone, so it can put a nearly full plan first.** In
  examples/groups.txt, change `load 8W` to `load 25W`, so that the 50K plate uses 90% of its budget.
  Plan 1 then has the mixing plate at 90% too, and room for 3 more pump lines. Plan 3 shows the same 90%
  in its heading, but has that plate at 63%, and room for 95. README.md, NOTES.md and `--help` say only
  that this ranking goes by the most cooling left over.
- **The groups' rooms can't be added up, and the report doesn't say so.** The best plan for
  examples/groups.txt offers 9, 15 and 3 more lines. With all three added, it's over the temperature
  limit at mixing. README.md explains this, but someone who orders from the report could miss it.
- **A cable's own loss is left out, and only NOTES.md says so.** Real coax attenuates, so a line that's
  built to a plan will have more than its total, and a file has no way to give that loss.
