# Notes

## Open questions
SPEC.md is a short brief. These are the readings that the program follows, for the owner to confirm.

- **What is a plan?** One cable for each span and one attenuator for each plate. Every line is wired
  alike. Other wiring is given as a plate's fixed load.
- **What is acceptable?** A plan that settles on every cooling curve, with no plate over its
  temperature limit and no more noise than the noise limit. Both kinds of limit are optional.
- **What is best?** The least noise, or if the technician asks, the most cooling left over.
- **Does a cable attenuate?** No. The total counts only the attenuators.
- **Where does the signal end?** All that passes the last attenuator heats the coldest plate. That
  overstates the heat of a line whose signal is reflected, which is the safe side.

## Rules that must always hold
1. Every plan that I'm offered has exactly the total attenuation that I asked for, from parts that I
   listed.
2. No plan that I could build from my parts is overlooked, or counted twice.
3. I'm never offered a plan that didn't settle: on each plate, heat and cooling balance.
4. I'm never offered a plan that settles outside my cooling curves, over one of my temperature
   limits, or over my noise limit.
5. The SIMD solver accepts exactly the plans that the plain solver accepts.
6. If I'm told that N more lines fit, I can add any number up to N and the plan is still acceptable.
