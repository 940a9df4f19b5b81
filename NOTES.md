# Notes

## Open questions about the spec
- **Is a cloth finished while wax is still on it?** The spec doesn't say. Here it isn't: as in real
  batik, the last step is to boil. If it were, every par would be one lower.
- **Is boiling limited?** The spec says "occasionally". Here it isn't. Each boil counts as a step
  against the pattern's par, and so does stamping again what it stripped. It could be
  limited for each pattern instead. The book's recipes take up to three boils.
- **Should a pattern stay finished after `restart`?** The spec has no restart. Here it doesn't, and
  a restart can't be undone, so trying again for par gives up the finish that the player had. The
  game could keep each pattern's best finish instead.
- **Should `undo` take a number?** The spec has no undo. Here it doesn't, so after the hint "Undo 3
  steps", `undo 3` is an unknown command, and the player has to type `undo` three times.

## Rules that must always hold
1. A waxed square never changes color.
2. Every bare square in a bath changes exactly as the chart says.
3. A stamp waxes the squares under its shape and no others, a boil strips all the wax at once, and
   neither changes a color.
4. A square is flagged as ruined when, and only when, no available dyes can bring it to its target.
5. Every pattern can be made with the tools given.
6. I'm never stuck without being told: while no square is flagged, the cloth can still be finished.
7. The step that's suggested for a mistyped one is a step that the open pattern allows.

## Other rules
- A stamp can't be turned. It may hang over the edge, but its middle has to be on the cloth.
- Each stamp, dip and boil is one step, even if it changes nothing. A line that's refused isn't one,
  and hints and undo cost nothing.
- A ruined cloth can still be worked on. A finished one takes no more steps until undo or restart.
- Under the board, each kind of ruin (a color, and the target that it can't become) has a line,
  which names its first eight squares and counts the rest.
- Every pattern is open from the start, and keeps its work while another is open. Nothing is saved
  when the game ends.
- `next` goes to the next unfinished pattern, and from the last goes round to the first.
- The chart that's shown has only the pattern's dyes, and the colors that they can make.
- The example for a mistyped dip or stamp has the open pattern's first dye or first stamp, in the
  board's order. The examples in `help` are for the whole game.
- Commands ignore capitals and spare spaces. A blank line prints nothing, and the end of the input
  is the same as `quit`. So is `exit`, and `?` is the same as `help`.
