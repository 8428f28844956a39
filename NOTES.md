# Notes

## Open questions
This is the reading that the program follows, for the owner to confirm.

- **Should `--sweeps 0` be instant with `--plain` too?** It isn't. `--plain` takes no shortcuts, so it
  still goes through every plan, and prints the same count.

## Rules that must always hold
1. Every plan that I'm offered gives each group exactly its own total attenuation, from its own
   choices.
2. No combination that I could build from my parts is overlooked, or counted twice.
3. I'm never offered a plan that didn't settle: on each plate, cooling balances the heat of all the
   groups together, and the fixed load once.
4. I'm never offered a plan that settles outside my cooling curves, over one of my temperature
   limits, or over any group's noise limit.
5. The SIMD solver accepts exactly the plans that the plain solver accepts, and no shortcut changes
   a count, a ranking or a digit: I get the same output with `--plain`.
6. If I'm told that N more of a group's lines fit, I can add any number up to N to that group alone,
   and the whole plan stays acceptable.
7. If I add the looms that I'm told would fit, the whole plan stays acceptable.
8. A loom changes only its own group's closing line. The counts, the ranking, the CSV and the exit
   code are as without it, and `--plain` prints the same.
9. No choice that I list outside a comment is dropped. The file is read whole, or refused.

## Other rules
- A plan gives each group one cable for each span and one attenuator for each plate. Lines are wired
  alike within a group. Other wiring is given as a plate's fixed load.
- A plan is acceptable if it settles on every cooling curve, with no plate over its temperature limit
  and no group over its noise limit. Both kinds of limit are optional.
- The best plan has the least noise on the first group, or if the technician asks, the most cooling
  left over.
- Every plan that's listed goes through a lane, and so does any whose verdict or rank is in doubt. The
  rest are counted from bounds, with the plain solver's verdicts.
- A cable doesn't attenuate. The total counts only the attenuators.
- All the signal that passes the last attenuator heats the coldest plate. That overstates the heat of
  a line whose signal is reflected, which is the safe side.
- A plan has settled when each plate's heat and cooling agree to a billionth of that cooling, or of
  its curve's smallest cooling above zero if that's more. Plates that are tied together far more
  strongly than they're cooled settle slowly, and may need `--sweeps`.
- A plate with almost no cooling needn't settle. If it has less than a millionth of the heat that its
  cables would carry down to their coldest listed temperature, rounding hides the balance, and the
  plan is "not settled" with any `--sweeps`. Each further kind of cable that the groups can have in
  a span at once adds about a fifth of a millionth.
- A plate that would be colder than its curve's first point is outside the curve too. It's held at
  that point, which is warmer than it would be. If that overheats a neighbor, the report names the
  neighbor, though the curve to extend is the cold plate's.
- A temperature or a noise that's exactly at its limit is allowed. That goes by the solver's figures,
  so a plan that's within their tolerance of a limit, or of a curve's end, may fall on either side.
- A plan isn't refused just because a plate settles warmer than the one above. Heat then flows up.
- A refused plan is counted once, under the first fault that's found. Curves come before temperature
  limits, and those before noise, which goes by the groups' order in the file.
- Plans that tie on the ranking go by the other measure, and then by the order of the choices in the
  file: the first group's cables, then its attenuators, then the second group's, and so on. `--csv`
  lists them in that last order, and ignores `--top` and `--rank`.
- Plans that differ only in which groups have which cables tie exactly, if each span has as many
  lines of each cable. So do plans in which two like groups, after the first, swap attenuators.
- The CSV's lines aren't checked against the curves, as the report's plans are.
- The memory that README.md's last table describes isn't limited.
- More lines are wired like the others of their group, and stop at the first count that's refused for
  any reason, including another group's noise. After 100,000 more, or at a billion in the group, the
  report says "at least".
- A group with a loom, even of 1, has that room in whole looms, counted from its present lines. What
  stops the next loom is the verdict with all of it added. Only looms that end within those two limits
  are considered, and if they all fit, the report says "at least". If not even one loom ends within
  them, it says "At least 0 more lines would fit, in 0 looms of 12."
- A whole loom may be acceptable though a part of it isn't, since more lines can cool a plate off its
  curve, and still more bring it back. By rule 6, neither that loom nor a later one is counted, and the
  report gives the first count that's refused, and its reason.
- A main heat source brings at least 5% of the heat that enters its plate. Each group's sources count
  separately. Ties go to the fixed load, and then by the groups' order. If no source brings 5%, the
  report says "none".
- Amounts are zero or from 1e-30 to 1e30 in SI units, decibels are at most 1,000, and a group's lines
  at most a billion, so that the arithmetic can't overflow. A file with 2^63 plans or more is refused.
- Those limits apply to each group. So one with 2^63 wirings or more by itself is refused, even if
  another's total can't be made. If it's only the groups' product that would be too large, the report
  names the total that can't be made.
- A choice can't be listed twice, and a name can't have a comma, a quote or a control character.
- White space is ASCII's. A no-break space is part of a word, so a `#` after one starts no comment.
- A name may begin with `=`, `+`, `-` or `@`. The CSV has it unchanged, so a spreadsheet may take it
  for a formula.
- A closed output pipe ends the program quietly, with 141.
