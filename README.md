# heatbudget

heatbudget helps a technician decide how to wire a dilution refrigerator. Such a fridge is a stack of
ever colder plates, and signal lines run down it from the room to a device at the bottom. Each cable
carries heat down. Each attenuator cuts the noise that reaches the device, but turns signal into heat
on its plate.

You give the program your plates' cooling curves, and the cables and attenuators that you could use.
It finds which ways of wiring the fridge stay within your limits. It then lists the best of them, with
each plate's temperature, where its heat comes from, and how many more lines would fit.

This page uses a few words in a particular way:
- A **span** is the stretch of a line that comes down to a plate, from the plate above or the room.
- A **group** is a set of lines that are wired alike, such as all the drive lines.
- A **loom** is a set number of a group's lines that are ordered together.
- A **wiring** gives a group one cable for each span and one attenuator for each plate. Its attenuators
  add up to exactly the total that you ask for.
- A **plan** gives each group a wiring.
- A **sweep** is one pass of the calculation down the stack, which balances each plate's heat against
  its cooling. A plan has **settled** when a sweep leaves all the plates in balance.
- A plan is **acceptable** if it settles with every plate on its cooling curve, and no temperature or
  noise is over a limit that you set. Its **verdict** is either that, or the reason that it's refused.

## Running it

From the top of the project, build the program and ask for the example's best plan:

    stet build
    tmp/main examples/fridge.txt --top 1

It prints this report:

```
Tried 19,080 plans for 48 lines with 60 dB of attenuation:
  5,043  acceptable
  9,357  over the noise limit
    360  over the temperature limit at cold
  3,168  warmer than the cooling curve at cold
  1,152  over the temperature limit at mixing

Plan 1: 1.326e-3 photons of noise, 83% of the tightest heat budget
  plate   cable      dB  settles at  net heat  budget  main heat sources
  50K     stainless   0     33.84 K   9.218 W     31%  fixed load 87%, cables from above 13%
  4K      stainless  10     2.906 K  325.0 mW     22%  fixed load 92%, cables from above 6%
  still   NbTi        7    871.2 mK  12.66 mW     32%  fixed load 95%
  cold    NbTi       13    128.7 mK  166.0 uW     83%  attenuators 87%, fixed load 12%
  mixing  stainless  30    14.56 mK  8.913 uW     47%  attenuators 85%, fixed load 11%
  11 more lines would fit. With 60 lines, it's over the temperature limit at cold.
```

The report first counts the plans by their verdicts. Each plan that it lists has a row for each plate,
with the cable that comes down to it and its attenuator. A plate's *budget* is its net heat, as a share
of the cooling that it has at its temperature limit, and the *tightest* plate is the one whose budget
is highest. The *closing line* says how many more lines would fit, and what stops the next one.

With no file, the program reads standard input. It takes these options:

| Option | What it does |
|-|-|
| `--top N` or `-n N` | It lists the N best plans, in place of three. |
| `--rank noise` | It puts the plans with the least noise first. This is the default. |
| `--rank heat` | It puts first the plans whose tightest plate has the lowest budget. |
| `--csv` | It prints every acceptable plan as CSV, in place of the report. |
| `--sweeps N` | It gives each plan N sweeps to settle, in place of 1,000. |
| `--plain` | It solves every plan, one at a time and with no shortcuts. The output is the same, so this is a slow way to check a run. |

The exit code is 0 if some plan is acceptable, 1 if none is, 2 for a mistake in the input and 3 if
output was lost.

## The fridge file

Start from [examples/fridge.txt](examples/fridge.txt). The settings come first, and then the `cable`,
`plate` and `group` sections, with the plates from the top down.

`#` starts a comment only where it begins a word: at the start of a line, or after white space.
Anywhere else it's part of the word. So `SS#304` is a name, and `10#20` is refused as a bad number.

| Where | Line | Meaning |
|-|-|-|
| top | `room 295K` | the temperature where the lines begin |
| | `name drive` | optional: the first group's name, or else `main` |
| | `lines 48` | how many lines the first group has |
| | `loom 12` | optional: how many of the first group's lines come in a loom, from 1 to 1,000 |
| | `signal -8dBm` | the average power that enters each line |
| | `frequency 6GHz` | where the noise is counted |
| | `attenuation 60dB` | what each line's attenuators add up to, in whole decibels |
| | `noise 0.01` | optional: the most thermal photons that may reach the device |
| `cable NAME` | `area 1.8mm2` | the cross-section that conducts heat |
| | `conductivity 4K 0.27` | a point, in W/(m K). Give two or more, coldest first |
| `plate NAME` | `length 200mm` | the span that comes down to this plate |
| | `cables stainless NbTi` | the choices for that span |
| | `attenuators 0 10 20` | the choices for this plate, where 0 means none |
| | `cooling 20mK 19uW` | a point. Give two or more, with both numbers rising |
| | `load 1uW` | optional: heat from everything but the lines |
| | `limit 20mK` | optional: the warmest that it may be, or else the end of its curve |
| `group NAME` | `lines`, `signal`, `frequency`, `attenuation` | as at the top, for a further group |
| | `noise 0.05` | optional: without it, this group has no noise limit |
| | `loom 16` | optional: without it, this group has no loom |
| | `cables cold NbTi` | optional: replaces that plate's list, for this group alone |
| | `attenuators 4K 17 20 30` | the same |

The units are K, mK; W, mW, uW, nW, pW, dBm; m, cm, mm; m2, mm2; and Hz, kHz, MHz, GHz.

Curves run straight between their points, so give plenty where they bend. They're never extended: a
cable's conductivity has to cover the cooling curves at both its ends, or the room at the top.

## Several groups

Every combination of the groups' wirings is a plan. The settings at the top and the plates' lists
describe the first group, and each `group` section adds another.
[examples/groups.txt](examples/groups.txt) has drive, flux and pump lines:

    tmp/main examples/groups.txt --top 1

With two or more groups, the report names the group in each cable column, heat source and refusal
for noise. A plan's heading and `--rank noise` go by the first group's noise. Each group gets a
closing line, with its noise and how many more of its lines would fit if the others stay as they are:

```
  drive: 1.328e-3 photons. 9 more lines would fit. With 58 lines, it's over the temperature limit at mixing.
  flux: 3.605e2 photons. 15 more lines would fit. With 40 lines, it's over the temperature limit at mixing.
  pump: 4.932e-2 photons. 3 more lines would fit. With 16 lines, it's over the temperature limit at mixing.
```

Heat sources that tie come in the groups' order. Groups with the same lines and signal tie on a plate's
attenuators if they have the same total above it and the same attenuator on it, and on delivered signal
if they have the same total. Other sources go by the program's figures, so two that differ only by
rounding may come in either order.

In the CSV, each further group appends `NAME photons`, and then `NAME PLATE cable` and `NAME PLATE dB`
for each plate.

## Looms

If you give a group a `loom`, its room is counted in whole looms from its present lines, which needn't
be a multiple of that. With `loom 5` at the top, the first report above ends:

```
  10 more lines would fit, in 2 looms of 5. With 63 lines, it's over the temperature limit at cold.
```

The second sentence is the verdict with the whole next loom added. Rarely, that's acceptable though a
part of the loom isn't, since more lines can cool a plate off its curve and still more bring it back.
Neither that loom nor a later one is then counted, and the sentence gives the first refused count.

Only looms that end within 100,000 more lines, and a billion in the group, are considered. If they all
fit, the line is like `At least 99,996 more lines would fit, in 8,333 looms of 12.` A loom changes
nothing but its own group's closing line.

## Limits to keep in mind

- **A cable's own loss is left out.** A total counts only the attenuators, so a real line has more
  attenuation than its total.
- **`--rank heat` goes by the tightest plate alone,** so its first plan may leave less room than a later
  one. In examples/groups.txt with `load 25W` for `load 8W`, plan 1 has room for 3 more pump lines, and
  plan 3 for 95.
- **"It's not settled" in a closing line can understate the room,** and more `--sweeps` may find more.
  Plates settle slowly if their cables couple them far more strongly than they're cooled.

## Narrowing a search that's too large

Plans multiply with each group, and 2^63 or more are refused. `--sweeps 0` gives the count of plans
at once, though with `--plain` it still goes through every plan. You can bring the count down in these
ways:
- Give each group only the cables that you'd use for it, as in `cables cold NbTi`. Cutting one list
  from three cables to one leaves a third of the plans.
- Do the same for attenuators. `attenuators mixing 0` keeps a group's attenuators off that plate.
- Plan two groups first. Then fix their wiring with lists of one choice, and add the next group. That
  can miss a better plan for all of them together.
- Narrow the search before you ask for `--csv` or `--plain`. The CSV solves every combination of
  wirings that may each be in some acceptable plan, so a tight limit that the groups share saves less
  than shorter lists do. One such run took 25 s to list 2.7 million of 2.2 billion plans.

Put lines that you'll wire alike in one group. Finding the room for more lines grows with the square
of the groups: with little room, each plan in the report takes about 15 ms with 100 groups, and can
take 30 s with 1,000.

## How it works

A plate settles where its cooling equals its fixed load, plus the heat that its attenuators make and
the cables bring from above, less what the cables carry on down, for all the groups together. A cable
carries `area / length` times the integral of its conductivity between its ends' temperatures. An
attenuator that passes a share `p` turns `n` photons of noise into `p n + (1 - p) n(T)`, where `n(T)`
is the Bose-Einstein number at its plate and its group's frequency.

There are two solvers. The **plain solver** takes one plan at a time, and sweeps it until it settles,
passes the end of a curve or runs out of sweeps. The **SIMD solver** uses the processor's vector
instructions to sweep several plans at once. A **lane** is the place in those vectors that holds one
plan.

Most plans needn't be solved at all. A **family** is all the plans that agree on some of their choices.
The search works out **bounds** on the temperatures and noise of a whole family, allowing for rounding,
and counts the family if its plans must all get the same verdict. Otherwise it divides the family by
one more choice. Each plan that's left in doubt, may be among the best or goes in the CSV is then
settled in a lane.

| To learn about | Begin with |
|-|-|
| The equations and the solvers | [src/tables.stet](src/tables.stet), [src/plain.stet](src/plain.stet) and [src/lanes.stet](src/lanes.stet) |
| The search, and how it keeps the best plans | [src/sieve.stet](src/sieve.stet) and [src/survey.stet](src/survey.stet) |
| The bounds, and the verdicts that they give | [src/bounder.stet](src/bounder.stet), [src/noise.stet](src/noise.stet) and [src/screen.stet](src/screen.stet) |
| Which choice divides a family, which affects only the speed | [src/guess.stet](src/guess.stet) |

## What's proved, and what isn't

`stet prove` checks the proofs, which hold for every input. `stet test --scripts` runs the tests, which
try particular inputs. The proofs share three gaps, which are only tested:
- **The bounds.** Most plans are counted from bounds, and never solved. So it isn't proved that a run
  has the same counts, best plans and CSV as it would with `--plain`.
- **The physics.** "Settled" and "acceptable" go by the solvers' own figures. It isn't proved that
  those are the right temperatures and noise for your file.
- **Crashes.** The rules hold when the program gives an answer. It isn't proved that it always does.

These rules are proved:
- **The plans are exactly those that you could build.** Each combination that gives every group its
  own total, from its own choices, is numbered just once, and nothing else is.
  ([src/plans.stet](src/plans.stet), [src/wirings.stet](src/wirings.stet))
- **Dividing a family of plans loses none and repeats none.** The first family has every plan, and each
  plan of a family is in just one of its parts. That the search then visits every part is only tested.
  ([src/family.stet](src/family.stet))
- **The solvers count each group's cables once.** In each span, they have just as many lines of each
  kind of cable as the groups do. Telling which cables conduct alike, and so are of one kind, is only
  tested. ([src/bundle.stet](src/bundle.stet))
- **For any plan, the SIMD solver gives the plain solver's answer,** to the last bit, whatever is in
  the other lanes. They share their arithmetic, so a mistake in it would be in both.
  ([src/sweeps.stet](src/sweeps.stet), [src/lanes.stet](src/lanes.stet))
- **A plan is called settled only when its plates have stopped upsetting each other.** The heat that
  each plate was balanced against is what it finally gets, to a billionth of its cooling, or of its
  curve's smallest cooling above zero if that's more. The proof assumes that this heat isn't negative.
  That a plan does settle when it should is only tested. ([src/sweeps.stet](src/sweeps.stet))
- **A plan that's been solved is accepted if, and only if,** it settled, every temperature is on its
  cooling curve and within its limit, and each group's noise is within its own limit.
  ([src/verdict.stet](src/verdict.stet))
- **Each line of the CSV is an acceptable plan that you could build,** with that very plan's cables
  and attenuators, and the temperatures, noise and budget that the plain solver would find for it.
  It's only tested that every acceptable plan is listed, once and in order, and that the headings and
  the printed digits are right. The CSV of a plain run is only tested too.
  ([src/sheet.stet](src/sheet.stet))
- **You can add the lines that you're told would fit,** or any fewer, to that group alone, and the plan
  stays acceptable. With a loom, they make whole looms. ([src/spare.stet](src/spare.stet))
- **The next line or loom is refused for the reason that's given.** The reason is the whole loom's, or
  if that's acceptable, the first refused count's. There's always a reason, unless that line or loom
  would end beyond the search. That the search goes to 100,000 more lines is only tested.
  ([src/spare.stet](src/spare.stet))

These are checked as the program runs, and it stops with an error if one fails:
- The report's counts add up to the number of plans.
- Each plan in the report is solved again by the plain solver, and has to be accepted again.
- In each plan in the report, heat and cooling agree to a millionth on every plate, give or take the
  rounding of the temperatures. This check reads your curves, and not the solvers' tables. The CSV's
  plans get it only in tests.
- The tables' cooling and heat never fall as the temperature rises, which the proof of the SIMD
  solver needs.

These are only tested:
- **The bounds are sound,** though they decide most verdicts. A family that's counted by its bounds
  gets the verdict that the plain solver gives each of its plans, has none of the best, and takes no
  acceptable plan from the CSV. The tests compare with solving every plan, on fridges like the
  example, on plates that cover the same range of temperature, on heavy cables, on nearly flat
  stretches of cooling and on extreme amounts, each with one to four groups. `--plain` uses no bounds.
- Few plans are left to solve where a cable is heavy, a curve has a flat stretch or the noise ties.
- The temperatures, noise and verdicts agree with a separate model of the physics, on the example and
  on generated fridges of one to four groups.
- Heat and cooling agree to a billionth on your own curves, give or take the rounding of the
  temperatures. The tests include plates that settle at sharp bends, and curves of 100,000 points.
- A loom changes only its own group's closing line.
- The file is read as this page describes, and the search keeps track of which plan is in which lane.
- The report has the right count under each verdict, the right order of plans and of heat sources,
  even where they tie, and the right text, including its closing lines.

## Speed

These times are for four cores with AVX-512. The catalogue is what
[bench/catalogue.sh](bench/catalogue.sh) prints, and [bench/load.sh](bench/load.sh) runs it.

| Input | Time | Memory |
|-|-|-|
| The example, with 19,080 plans | 1.3 ms | 2.6 MB |
| The ten best of a catalogue's 16 to 24 million | 3 to 7 ms | 3.4 MB |
| The same with `--plain` | 2 to 4 s | 2.9 MB |
| Its 549,038 acceptable plans, as a CSV file of 114 MB | 60 ms | 7 MB |
| The example plus 12 pump lines with the same lists: 337,944,960 plans | 10 ms, or 50 ms with `--rank heat` | 3.7 MB |
| The same with `--plain` | 80 s | 3 MB |
| Its 45,752,072 acceptable plans, as 12.7 GB of CSV in a pipe | 6 s | 7 MB |
| examples/groups.txt, with 2,216,332,800 plans | 0.15 s | 3.9 MB |
| The same with a nearly flat stretch that no plan settles near | 0.2 s | 3.5 MB |
| Or with a choice of copper for the flux lines' last span, which doubles the plans | 0.2 s | 3.7 MB |
| Or with 0 dB output lines as a first group: 160 billion plans | 4 s, with either ranking | 4.2 MB |
| Three groups that all have the example's lists: 1.4 trillion plans | 8 to 11 s | 3.9 MB |

Some kinds of fridge still take minutes. In the first three, the bounds can't tell that the plans will
settle, so each is solved. Before you run one of them, see
[how to narrow a search](#narrowing-a-search-thats-too-large).

| Kind | Example | Time |
|-|-|-|
| Many plans end where a plate has next to no cooling: on a nearly flat stretch, or colder than a curve whose first step is tiny | The copper above, with 1.1 billion plans. It pulls the cold plate onto a stretch from `50mK 0W` to `60mK 1nW` | 90 s |
| `--sweeps` is too low for some plans to settle | examples/groups.txt with `--sweeps 2` | 340 s |
| Plates are coupled far more strongly than they're cooled | Five plates that cover the same range, joined by cables of 10,000 mm2 or more | 2 to 5 s for each million plans |
| A CSV of many groups, even with no plan to list | examples/groups.txt with 500 flux lines, and the output lines as a last group | stopped after 240 s |
| Many groups, each with room for very many more lines | 100 groups of one thin line | 60 to 90 s for each plan in the report |

A report's memory doesn't grow with the number of plans. A CSV's grows with the ways to share out the
attenuation that may be acceptable, unless it's written with `--plain`. With more than 30,000 choices
of cable in all the groups together, every run but one with `--sweeps 0` is a plain one.

A few kinds of input take much memory, and the program sets no limit on it:

| What takes much memory | It grows with | Example |
|-|-|-|
| A CSV, before its first plan | the ways to share out the attenuation | 3.9 GB for 37 million |
| Cables measured at different temperatures | a span's cables times all their points | 1.5 GB for 1,000 cables of 40 points |
| Plates | their square, times the groups | 90 MB for 1,000, or over 5 GB for 2,900 with 10 groups |
| Groups, in a CSV | their number, times the plates | 120 MB for 1,000 |
