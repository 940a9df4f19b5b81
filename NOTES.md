# Notes

## Open questions about the spec
- **Should a hint's count lose its comma?** From 1,000 steps on, a hint says "Undo 1,000 steps", but
  `undo` only takes digits, so the player has to type `undo 1000`. The hint could print 1000, as the
  board and `undo` do, or `undo` could take commas.

## Rules that must always hold
1. A waxed square never changes color.
2. Every bare square in a bath changes exactly as the chart says.
3. A stamp waxes the squares under its shape and no others, a boil strips all the wax at once, and
   neither changes a color.
4. A square is flagged as ruined when, and only when, no available dyes can bring it to its target.
5. Every pattern can be made with the tools given.
6. I'm never stuck without being told: while no square is flagged, the cloth can still be finished.
7. The step that's suggested for a mistyped one is a step that the open pattern allows.
8. A pattern's best finish is the fewest steps in which I really finished it. Nothing that I type
   loses it or makes it worse.
9. `undo N` leaves just what N single undos would. If it's refused, it changes nothing.

## Other rules
- A cloth is finished only once it's bare. Boils are unlimited.
- A stamp can't be turned. It may hang over the edge, but its middle has to be on the cloth.
- Each stamp, dip and boil is one step, even if it changes nothing. A line that's refused isn't one,
  and hints and undo cost nothing.
- A ruined cloth can still be worked on. A finished one takes no more steps until undo or restart.
- Under the board, each kind of ruin (a color, and the target that it can't become) has a line,
  which names its first eight squares and counts the rest.
- Every pattern is open from the start, and keeps its work while another is open. Nothing is saved
  when the game ends.
- `patterns` shows a pattern's best finish, as "finished in 4", and adds ", begun again" if its
  cloth has steps and isn't finished. The board, the lines under it and hints are about the cloth as
  it is now.
- `next`, and the line "Type next for …", pass over every pattern that has a best finish, and from
  the last go round to the first. Once all have one, both give the closing line, whatever is on the
  cloths. It counts a pattern as at par by its best finish.
- `undo N` prints the board once, and works on a finished cloth too. N is one word of digits, worth
  1 or more, and `undo 1` is the same as `undo`. Anything else after `undo` is asked for a number,
  whatever is on the cloth. If N is more than the steps taken, however large, none is taken back.
- The chart that's shown has only the pattern's dyes, and the colors that they can make.
- The example for a mistyped dip or stamp has the open pattern's first dye or first stamp, in the
  board's order. The examples in `help` are for the whole game.
- Commands ignore capitals and spare spaces. A blank line prints nothing, and the end of the input
  is the same as `quit`. So is `exit`, and `?` is the same as `help`.
