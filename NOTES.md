# Notes

## Open questions about the spec
- **Is a cloth finished while wax is still on it?** The spec doesn't say. Here it isn't: as in real
  batik, the last step is to boil.
- **Is boiling limited?** The spec says "occasionally". Here it isn't. Each boil counts as a step
  against the pattern's par, and so does stamping again what it stripped.

## Rules that must always hold
1. A waxed square never changes color.
2. Every bare square in a bath changes exactly as the chart says.
3. A stamp waxes the squares under its shape and no others, a boil strips all the wax at once, and
   neither changes a color.
4. A square is flagged as ruined when, and only when, no available dyes can bring it to its target.
5. Every pattern can be made with the tools given.
6. I'm never stuck without being told: while no square is flagged, the cloth can still be finished.
