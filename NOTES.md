# Notes

## Open questions
SPEC.md is a short brief. These are the readings that the program follows, for the owner to confirm.

- **Must every plan go through a lane?** No. Every plan that's listed does, and so does any whose
  verdict or rank is in doubt. The rest are counted from bounds, with the plain solver's verdicts.
- **What is a plan?** One cable for each span and one attenuator for each plate. Every line is wired
  alike. Other wiring is given as a plate's fixed load.
- **What is acceptable?** A plan that settles on every cooling curve, with no plate over its
  temperature limit and no more noise than the noise limit. Both kinds of limit are optional.
- **What is best?** The least noise, or if the technician asks, the most cooling left over.
- **Does a cable attenuate?** No. The total counts only the attenuators.
- **Where does the signal end?** All that passes the last attenuator heats the coldest plate. That
  overstates the heat of a line whose signal is reflected, which is the safe side.
- **Which plate is blamed when one is colder than its curve?** That plate is held at its curve's
  first point, which is warmer than it would be. If that overheats a neighbor, the report names the
  neighbor. The plan is rightly refused, but the curve to extend is the cold plate's. The alternative
  is for both solvers to keep sweeping, and name a plate that stays below its curve first.
- **Must a plate with almost no cooling settle?** No. If it has less than a millionth of the heat
  that its cables would carry down to their coldest listed temperature, rounding hides the balance.
  The plan is "not settled" with any `--sweeps`. The alternative is a tolerance on the heat that
  passes through the plate, which would allow uncooled plates.
- **Should each CSV line be checked against the curves, as the report's plans are?** No, since
  that's a second, plain calculation for every line.
- **Is a catalogue ever large enough for the memory in README.md's last table to matter?** No.
  Otherwise the CSV needs a shortlist of ranges, and the tables a grid for each pair of cables.
- **May a name begin with `=`, `+`, `-` or `@`?** Yes, and the CSV has it unchanged, so a spreadsheet
  may take it for a formula. If files come from other people, such names should be refused.

## Rules that must always hold
1. Every plan that I'm offered has exactly the total attenuation that I asked for, from parts that I
   listed.
2. No plan that I could build from my parts is overlooked, or counted twice.
3. I'm never offered a plan that didn't settle: on each plate, heat and cooling balance.
4. I'm never offered a plan that settles outside my cooling curves, over one of my temperature
   limits, or over my noise limit.
5. The SIMD solver accepts exactly the plans that the plain solver accepts, and no shortcut changes
   a count, a ranking or a digit: I get the same output with `--plain`.
6. If I'm told that N more lines fit, I can add any number up to N and the plan is still acceptable.

## Other rules
- A plan has settled when each plate's heat and cooling agree to a billionth of that cooling, or of
  its curve's smallest cooling above zero if that's more. Plates that are tied together far more
  strongly than they're cooled settle slowly, and may need `--sweeps`.
- A plate that would be colder than its curve's first point is outside the curve too. A temperature
  or a noise that's exactly at its limit is allowed. That goes by the solver's figures, so a plan
  that's within their tolerance of a limit, or of a curve's end, may fall on either side.
- A plan isn't refused just because a plate settles warmer than the one above. Heat then flows up.
- A refused plan is counted once, under the first fault that's found. Curves come before temperature
  limits, and those before noise.
- Plans that tie on the ranking go by the other measure, and then by the order of the choices in the
  file, cables first. `--csv` lists them in that last order, and ignores `--top` and `--rank`.
- More lines are wired like the others, and stop at the first count that's refused for any reason.
  After 100,000 more, or at a billion in all, the report says "at least".
- A main heat source brings at least 5% of the heat that enters its plate.
- Amounts are zero or from 1e-30 to 1e30 in SI units, decibels are at most 1,000, and lines at most a
  billion, so that the arithmetic can't overflow. A file with 2^63 plans or more is refused.
- A choice can't be listed twice, and a name can't have a comma, a quote or a control character.
- A closed output pipe ends the program quietly, with 141.
