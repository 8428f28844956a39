# heatbudget

Finds the temperatures that a dilution refrigerator's plates settle at, for every way of wiring it
from your parts. It lists the best plans, where each plate's heat comes from, and how many more lines
would fit. A plan gives each group of lines one cable for each span and one attenuator for each plate.

    stet build                                     # writes tmp/main
    tmp/main examples/fridge.txt --top 1           # the plan with the least noise
    tmp/main examples/fridge.txt --rank heat       # the three with the most cooling left over
    tmp/main examples/fridge.txt --csv             # every acceptable plan
    tmp/main examples/groups.txt                   # drive, flux and pump lines together

The first of those runs prints:

```
Tried 19,080 plans for 48 lines with 60 dB of attenuation:
  5,043  acceptable
  9,357  over the noise limit
    360  over the temperature limit at cold
  3,168  warmer than the cooling curve at cold
  1,152  over the temperature limit at mixing

Plan 1: 1.326e-3 photons of noise, 83% of the tightest heat budget
  plate   cable      dB  settles at  net heat  budget  main heat sources
  50K     stainless   0     33.84 K   9.218 W     31%  fixed load 87%, cables from above 13%
  4K      stainless  10     2.906 K  325.0 mW     22%  fixed load 92%, cables from above 6%
  still   NbTi        7    871.2 mK  12.66 mW     32%  fixed load 95%
  cold    NbTi       13    128.7 mK  166.0 uW     83%  attenuators 87%, fixed load 12%
  mixing  stainless  30    14.56 mK  8.913 uW     47%  attenuators 85%, fixed load 11%
  11 more lines would fit. With 60 lines, it's over the temperature limit at cold.
```

*Budget* is a plate's net heat, as a share of the cooling that it has at its temperature limit.

With no file, it reads standard input. `--plain` solves every plan, one at a time, with no SIMD and no
shortcuts, and prints the same. `--sweeps N` gives plans more or fewer than 1,000 passes down the
stack to settle. The exit code is 0 if some plan is acceptable, 1 if none is, 2 for a mistake in the
input and 3 if output was lost.

## The fridge file

Start from [examples/fridge.txt](examples/fridge.txt). The settings come first, and then the `cable`,
`plate` and `group` sections, with the plates from the top down.

`#` starts a comment only where it begins a word: at the start of a line, or after white space.
Anywhere else it's part of the word. So `SS#304` is a name, and `10#20` is refused as a bad number.

| Where | Line | Meaning |
|-|-|-|
| top | `room 295K` | the temperature where the lines begin |
| | `name drive` | optional: the first group's name, or else `main` |
| | `lines 48` | how many lines the first group has |
| | `loom 12` | optional: how many of the first group's lines come in a loom, from 1 to 1,000 |
| | `signal -8dBm` | the average power that enters each line |
| | `frequency 6GHz` | where the noise is counted |
| | `attenuation 60dB` | what each line's attenuators add up to, in whole decibels |
| | `noise 0.01` | optional: the most thermal photons that may reach the device |
| `cable NAME` | `area 1.8mm2` | the cross-section that conducts heat |
| | `conductivity 4K 0.27` | a point, in W/(m K). Give two or more, coldest first |
| `plate NAME` | `length 200mm` | the span that comes down to this plate |
| | `cables stainless NbTi` | the choices for that span |
| | `attenuators 0 10 20` | the choices for this plate, where 0 means none |
| | `cooling 20mK 19uW` | a point. Give two or more, with both numbers rising |
| | `load 1uW` | optional: heat from everything but the lines |
| | `limit 20mK` | optional: the warmest that it may be, or else the end of its curve |
| `group NAME` | `lines`, `signal`, `frequency`, `attenuation` | as at the top, for a further group |
| | `noise 0.05` | optional: without it, this group has no noise limit |
| | `loom 16` | optional: without it, this group has no loom |
| | `cables cold NbTi` | optional: replaces that plate's list, for this group alone |
| | `attenuators 4K 17 20 30` | the same |

The units are K, mK; W, mW, uW, nW, pW, dBm; m, cm, mm; m2, mm2; and Hz, kHz, MHz, GHz.

Curves run straight between their points, so give plenty where they bend. They're never extended: a
cable's conductivity has to cover the cooling curves at both its ends, or the room at the top.

## Several groups

Lines are wired alike within a group, and every combination of the groups' wirings is a plan. The
settings at the top and the plates' lists describe the first group. See
[examples/groups.txt](examples/groups.txt).

With two or more groups, the report names the group in each cable column, heat source and refusal
for noise. A plan's heading and `--rank noise` go by the first group's noise. Each group gets a
closing line, with its noise and how many more of its lines would fit if the others stay as they are:

```
  drive: 1.328e-3 photons. 9 more lines would fit. With 58 lines, it's over the temperature limit at mixing.
  flux: 3.605e2 photons. 15 more lines would fit. With 40 lines, it's over the temperature limit at mixing.
  pump: 4.932e-2 photons. 3 more lines would fit. With 16 lines, it's over the temperature limit at mixing.
```

Heat sources that tie come in the groups' order. Groups with the same lines and signal tie on a plate's
attenuators if they have the same total above it and the same attenuator on it, and on delivered signal
if they have the same total. Other sources go by the program's figures, so two that differ only by
rounding may come in either order.

In the CSV, each further group appends `NAME photons`, and then `NAME PLATE cable` and `NAME PLATE dB`
for each plate.

## Looms

If you order a group's lines in looms, give it a `loom`, and its room is given in whole looms. Its
present lines needn't be a multiple of that. With `loom 5` at the top, the first report above ends:

```
  10 more lines would fit, in 2 looms of 5. With 63 lines, it's over the temperature limit at cold.
```

The second sentence is the verdict with the whole next loom added. Rarely, that's acceptable though a
part of the loom isn't. The loom then isn't counted, and the sentence gives the first refused count.

Only looms that end within 100,000 more lines, and a billion in the group, are considered. If they all
fit, the line is like `At least 99,996 more lines would fit, in 8,333 looms of 12.` A loom changes
nothing but its own group's closing line.

## The physics

A plate settles where its cooling equals its fixed load, plus the heat that its attenuators make and
the cables bring from above, less what the cables carry on down, for all the groups together. A cable
carries `area / length` times the integral of its conductivity between its ends' temperatures. An
attenuator that passes a share `p` turns `n` photons of noise into `p n + (1 - p) n(T)`, where `n(T)`
is the Bose-Einstein number at its plate and its group's frequency.
[src/tables.stet](src/tables.stet) and [src/plain.stet](src/plain.stet) explain the method.

Most plans needn't be solved. The search bounds the temperatures and noise of a whole family of plans,
allowing for rounding, and counts the family if they must all get the same verdict. Otherwise it
divides the family. Each plan that's left in doubt, may be among the best or goes in the CSV is then
settled in a SIMD lane. See [src/sieve.stet](src/sieve.stet) and [src/screen.stet](src/screen.stet).

## What's proved, and what isn't

`stet prove` proves the rules below. They share three gaps, which are only tested:
- **The bounds.** Most plans are counted from bounds, and never solved. So it isn't proved that a run
  has the same counts, best plans and CSV as it would with `--plain`.
- **The physics.** "Settled" and "acceptable" go by the solvers' own figures. It isn't proved that
  those are the right temperatures and noise for your file.
- **Crashes.** The rules hold when the program gives an answer. It isn't proved that it always does.

The rules:
- **The plans are exactly those that you could build.** Each combination that gives every group its
  own total, from its own choices, is numbered just once, and nothing else is.
  ([src/plans.stet](src/plans.stet), [src/wirings.stet](src/wirings.stet))
- **Dividing a family of plans loses none and repeats none.** The first family has every plan, and each
  plan of a family is in just one of its parts. That the search then visits every part is only tested.
  ([src/family.stet](src/family.stet))
- **The solvers count each group's cables once.** In each span, they have just as many lines of each
  kind of cable as the groups do. Telling which cables conduct alike, and so are of one kind, is only
  tested. ([src/bundle.stet](src/bundle.stet))
- **For any plan, the SIMD solver gives the plain solver's answer,** to the last bit, whatever is in
  the other lanes. They share their arithmetic, so a mistake in it would be in both.
  ([src/sweeps.stet](src/sweeps.stet), [src/lanes.stet](src/lanes.stet))
- **A plan is called settled only when its plates have stopped upsetting each other.** The heat that
  each plate was balanced against is what it finally gets, to a billionth of its cooling, or of its
  curve's smallest cooling above zero if that's more. The proof assumes that this heat isn't negative.
  That a plan does settle when it should is only tested. ([src/sweeps.stet](src/sweeps.stet))
- **A plan that's been solved is accepted if, and only if,** it settled, every temperature is on its
  cooling curve and within its limit, and each group's noise is within its own limit.
  ([src/verdict.stet](src/verdict.stet))
- **Each line of the CSV is an acceptable plan that you could build,** with that very plan's cables
  and attenuators, and the temperatures, noise and budget that the plain solver would find for it.
  It's only tested that every acceptable plan is listed, once and in order, and that the headings and
  the printed digits are right. The CSV of a plain run is only tested too.
  ([src/sheet.stet](src/sheet.stet))
- **You can add the lines that you're told would fit,** or any fewer, to that group alone, and the plan
  stays acceptable. With a loom, they make whole looms. ([src/spare.stet](src/spare.stet))
- **The next line or loom is refused for the reason that's given.** The reason is the whole loom's, or
  if that's acceptable, the first refused count's. There's always a reason, unless that line or loom
  would end beyond the search. That the search goes to 100,000 more lines is only tested.
  ([src/spare.stet](src/spare.stet))

Checked as the program runs, and it panics if one fails:
- The report's counts add up to the number of plans.
- Each plan in the report is solved again by the plain solver, and has to be accepted again.
- In each plan in the report, heat and cooling agree to a millionth on every plate, give or take the
  rounding of the temperatures. This check reads your curves, and not the solvers' tables. The CSV's
  plans get it only in tests.
- The tables' cooling and heat never fall as the temperature rises, which the proof of the SIMD
  solver needs.

Only tested:
- **The bounds are sound,** though they decide most verdicts. A family that's counted by its bounds
  gets the verdict that the plain solver gives each of its plans, has none of the best, and takes no
  acceptable plan from the CSV. The tests compare with solving every plan, on fridges like the
  example, on plates that cover the same range of temperature, on heavy cables, on nearly flat
  stretches of cooling and on extreme amounts, each with one to four groups. `--plain` uses no bounds.
- That few plans are left to solve where a cable is heavy, a curve has a flat stretch or the noise ties.
- The physics. Temperatures, noise and verdicts agree with a separate model that bisects, on the
  example and on generated fridges of one to four groups.
- That heat and cooling agree to a billionth on your own curves, give or take the rounding of the
  temperatures. The tests include plates that settle at sharp bends, and curves of 100,000 points.
- That a loom changes only its own group's closing line.
- Reading the file, the search's record of which plan is in which lane, the count under each
  verdict, the ranking and its ties, the heat sources and theirs, and the report's text, with its
  closing lines.

## Speed

These times are for four cores with AVX-512. The catalogue is what
[bench/catalogue.sh](bench/catalogue.sh) prints, and [bench/load.sh](bench/load.sh) runs it.

| Input | Time | Memory |
|-|-|-|
| The example, with 19,080 plans | 1.3 ms | 2.6 MB |
| The ten best of a catalogue's 16 to 24 million | 3 to 7 ms | 3.4 MB |
| The same with `--plain` | 2 to 4 s | 2.9 MB |
| Its 549,038 acceptable plans, as a CSV file of 114 MB | 60 ms | 7 MB |
| The example plus 12 pump lines with the same lists: 337,944,960 plans | 10 ms, or 50 ms with `--rank heat` | 3.7 MB |
| The same with `--plain` | 80 s | 3 MB |
| Its 45,752,072 acceptable plans, as 12.7 GB of CSV in a pipe | 6 s | 7 MB |
| examples/groups.txt, with 2,216,332,800 plans | 0.15 s | 3.9 MB |
| The same with a nearly flat stretch that no plan settles near | 0.2 s | 3.5 MB |
| Or with a choice of copper for the flux lines' last span, which doubles the plans | 0.2 s | 3.7 MB |
| Or with 0 dB output lines as a first group: 160 billion plans | 4 s, with either ranking | 4.2 MB |
| Three groups that all have the example's lists: 1.4 trillion plans | 8 to 11 s | 3.9 MB |

Some kinds of fridge still take minutes. In the first three, the bounds can't tell that the plans will
settle, so each is solved. Before you run one of them, see how to narrow a search, below.

| Kind | Example | Time |
|-|-|-|
| Many plans end where a plate has next to no cooling: on a nearly flat stretch, or colder than a curve whose first step is tiny | The copper above, with 1.1 billion plans. It pulls the cold plate onto a stretch from `50mK 0W` to `60mK 1nW` | 90 s |
| `--sweeps` is too low for some plans to settle | examples/groups.txt with `--sweeps 2` | 340 s |
| Plates are coupled far more strongly than they're cooled | Five plates that cover the same range, joined by cables of 10,000 mm2 or more | 2 to 5 s for each million plans |
| A CSV of many groups, even with no plan to list | examples/groups.txt with 500 flux lines, and the output lines as a last group | stopped after 240 s |
| Many groups, each with room for very many more lines | 100 groups of one thin line | 60 to 90 s for each plan in the report |

A report's memory doesn't grow with the number of plans. A CSV's grows with the ways to share out the
attenuation that may be acceptable, unless it's written with `--plain`. With more than 30,000 choices
of cable in all the groups together, every run but one with `--sweeps 0` is a plain one.

| What takes much memory | It grows with | Example |
|-|-|-|
| A CSV, before its first plan | the ways to share out the attenuation | 3.9 GB for 37 million |
| Cables measured at different temperatures | a span's cables times all their points | 1.5 GB for 1,000 cables of 40 points |
| Plates | their square, times the groups | 90 MB for 1,000, or over 5 GB for 2,900 with 10 groups |
| Groups, in a CSV | their number, times the plates | 120 MB for 1,000 |

### Narrowing a search that's too large

Plans multiply with each group, and 2^63 or more are refused. `--sweeps 0` gives the count of plans
at once, unless `--plain` has it go through them. To bring the count down:
- Give each group only the cables that you'd use for it, as in `cables cold NbTi`. Cutting one list
  from three cables to one leaves a third of the plans.
- Do the same for attenuators. `attenuators mixing 0` keeps a group's attenuators off that plate.
- Plan two groups first. Then fix their wiring with lists of one choice, and add the next group. That
  can miss a better plan for all of them together.
- Narrow the search before you ask for `--csv` or `--plain`. The CSV solves every combination of
  wirings that may each be in some acceptable plan, so a tight limit that the groups share saves less
  than shorter lists do. One such run took 25 s to list 2.7 million of 2.2 billion plans.

Put lines that you'll wire alike in one group. Finding the room for more lines grows with the square
of the groups: with little room, each plan in the report takes about 15 ms with 100 groups, and can
take 30 s with 1,000.
