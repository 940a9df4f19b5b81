# Notes

## Rules that must always hold
1. A waxed square never changes color.
2. Every bare square in a bath changes exactly as the chart says.
3. A stamp waxes the squares under its shape and no others, a boil strips all the wax at once, and
   neither changes a color.
4. A square is flagged as ruined when, and only when, no available dyes can bring it to its target.
5. Every pattern can be made with the tools given.
6. I'm never stuck without being told: while no square is flagged, the cloth can still be finished.
7. The step that's suggested for a mistyped one is a step that the open pattern allows.
8. A pattern's best finish is the fewest steps in which I really finished it. Nothing that I type
   loses it or makes it worse.
9. `undo N` and `redo N` leave just what N single ones would, and change nothing if they're refused.
   If `undo N` takes steps back, `redo N` straight after it leaves the cloth and its steps just as
   they were.
10. Stopping and starting again with the same FILE changes no later answer. Whatever I've seen
    answered is saved, and FILE is a whole save, even if the game is killed.
11. No file gives me a cloth or a best finish that I couldn't have made by playing.
12. A FILE that's refused is left exactly as it was, and any line that's blamed really is wrong.
13. Once a game has started, it never replaces anything but what it last saved itself.
14. A game that has ended or been killed keeps nobody out of a save, and a running one still does.

## Other rules of play
- A stamp can't be turned. It may hang over the edge, but its middle has to be on the cloth.
- Boils are unlimited, and a step counts even if it changes nothing.
- A ruined cloth can still be worked on. A finished one takes no more steps until undo or restart.
- Under the board, each kind of ruin (a color, and the target that it can't become) has a line,
  which names its first eight squares and counts the rest.
- The chart that's shown has only the pattern's dyes, and the colors that they can make.
- Every pattern is open from the start. `patterns` shows a best finish as "finished in 4", and adds
  ", begun again" if the cloth has steps and isn't finished.
- `next`, and the line "Type next for …", pass over every pattern that has a best finish, and from
  the last go round to the first. Once all have one, both give the closing line, which counts the
  bests that are at par.
- `undo N` and `redo N` print the board once. N is one word of digits, worth 1 or more however large
  it is, and 1 is the same as no number. A refusal is the first that fits: it's not such a number,
  there's no step to move, or there are fewer than N.
- A count of steps has no commas, so a hint's "Undo 1000 steps" can be typed back.
- Each pattern has its own waiting steps, which add up over several undos and restarts. A new step
  forgets them even if it's the one that `redo` would have put back.
- `steps` and `best` list steps as "Step 1: stamp bud c3", or say that there are none. With a word
  after it, either is an unknown command.
- The example for a mistyped dip or stamp has the open pattern's first dye or first stamp, in the
  board's order.
- Commands ignore capitals and spare spaces. A blank line prints nothing, and the end of the input
  is the same as `quit`. So is `exit`, and `?` is the same as `help`.

## Other rules for `--save FILE`
- A save always has `open`, and then each pattern's `best`, `cloth` and `redo`, if they have steps.
- Reading ignores blank lines, capitals, spare spaces, Windows line ends and a byte-order mark.
  Lines after the first may come in any order, and without `open`, pattern 1 is open.
- A finished `cloth` becomes the best if there's none or it's shorter. A `redo` line goes on from
  its pattern's `cloth`, and steps in it that would finish count only once they're put back.
- A line is bad if it's a wrong first line, has no known form or no steps, or names a pattern that
  isn't in the book. So is a second `open`, a pattern's second `best`, `cloth` or `redo`, a line
  with a step that the game wouldn't take, and a `best` that doesn't finish.
- The first bad line is blamed, counting blank ones. Within it, a step that can't be read, such as a
  spare comma, is named before one that can't be taken. But a `redo` line's step after the finish is
  only blamed when nothing else is wrong, even further along that line, since the mistake may be in
  its cloth.
- A refusal prints nothing on standard output, and exits with 1. Standard error names FILE, any bad
  line, and the reason. A folder, a pipe, a device and a name that's too long to take ".lock" are
  refused too. A symbolic link is followed, and stays a link.
- A new FILE.lock has mode 666, whatever the umask, and stays even if FILE is refused. An existing
  one isn't altered. If FILE comes to lead somewhere else, or the lock file is deleted, the game
  takes the lock there at its next save, and lets go of the old one.
- A FILE that changes while the game is starting, after it was read, is refused with "can't write
  FILE: something else has changed it". At a later save, a blank file counts as changed too, and one
  that's no longer a readable file fails with that reason.
- If the disk reports an error at the start once FILE has been rewritten, or there's no telling
  whether it has, the game goes on, since refusing FILE then could break rule 12. If it hadn't been,
  it isn't what the game last saved, and the next save fails.
