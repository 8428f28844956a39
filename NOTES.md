# Notes

## Rules that must always hold
1. Every plan that I'm offered gives each group exactly its own total attenuation, from its own
   choices.
2. No combination that I could build from my parts is overlooked, or counted twice.
3. I'm never offered a plan that didn't settle: on each plate, cooling balances the heat of all the
   groups together, and the fixed load once.
4. I'm never offered a plan that settles outside my cooling curves, over one of my temperature
   limits, or over any group's noise limit.
5. The SIMD solver accepts exactly the plans that the plain solver accepts, and no shortcut changes
   a count, a ranking or a digit: I get the same output with `--plain`, with looms or without.
6. If I'm told that N more of a group's lines fit, singly or in looms, I can add any number up to N
   to that group alone, and the whole plan stays acceptable.
7. A loom changes only its own group's closing line. The counts, the ranking, the CSV and the exit
   code are as without it.
8. No choice that I list outside a comment is dropped. The file is read whole, or refused.

## Other rules
These are the rules that neither SPEC.md nor README.md gives.

### The file
- Amounts are zero or from 1e-30 to 1e30 in SI units, decibels are at most 1,000, and each group's
  lines at most a billion, so that the arithmetic can't overflow.
- A group with 2^63 wirings or more by itself is refused, even if another's total can't be made. If
  it's only the groups' product that would be too large, the report names the total that can't be made.
- A choice can't be listed twice.
- A name can't have a comma, a quote or a control character. It may begin with `=`, `+`, `-` or `@`.
  The CSV has it unchanged, so a spreadsheet may take it for a formula.
- White space is ASCII's. A no-break space is part of a word, so a `#` after one starts no comment.

### Heat and verdicts
- All the signal that passes the last attenuator heats the coldest plate. That overstates the heat of
  a line whose signal is reflected, which is the safe side.
- A plan isn't refused just because a plate settles warmer than the one above. Heat then flows up.
- A plate with almost no cooling needn't settle. If it has less than a millionth of the heat that its
  cables would carry down to their coldest listed temperature, rounding hides the balance, and the
  plan is "not settled" with any `--sweeps`. Each further kind of cable that the groups can have in
  a span at once adds about a fifth of a millionth.
- A plate that would be colder than its curve's first point is outside the curve too. It's held at
  that point, which is warmer than it would be. If that overheats a neighbor, the report names the
  neighbor, though the curve to extend is the cold plate's.
- A temperature or a noise that's exactly at its limit is allowed. That goes by the solver's figures,
  so a plan that's within their tolerance of a limit, or of a curve's end, may fall on either side.
- A refused plan is counted once, under the first fault that's found. Curves come before temperature
  limits, and those before noise, which goes by the groups' order in the file.

### The output
- Plans that tie on the ranking go by the other measure, and then by the order of the choices in the
  file: the first group's cables, then its attenuators, then the second group's, and so on. `--csv`
  lists plans in that last order, and ignores `--top` and `--rank`.
- Plans that differ only in which groups have which cables tie exactly, if each span has as many
  lines of each cable. So do plans in which two like groups, after the first, swap attenuators.
- A main heat source brings at least 5% of the heat that enters its plate. Each group's sources count
  separately, and the fixed load comes before any that it ties with. If no source brings 5%, the
  report says "none".
- More lines are wired like the others of their group, and stop at the first count that's refused for
  any reason, including another group's noise. After 100,000 more, or at a billion in the group, the
  report says "at least".
- If not even one loom ends within the limits of the search for room, the report says "At least 0
  more lines would fit, in 0 looms of 12." A loom of 1 is worded like any other.
- A closed output pipe ends the program quietly, with 141.
