# Notes

## Rules that must always hold
1. A waxed square never changes color.
2. Every bare square in a bath changes exactly as the chart says.
3. A stamp waxes the squares under its shape and no others, a boil strips all the wax at once, and
   neither changes a color.
4. A square is flagged as ruined when, and only when, no available dyes can bring it to its target.
5. Every pattern can be made with the tools given.
6. I'm never stuck without being told: while no square is flagged, the cloth can still be finished.
7. The step that's suggested for a mistyped one is a step that the open pattern allows.
8. A pattern's best finish is the fewest steps in which I really finished it. Nothing that I type
   loses it or makes it worse.
9. `undo N` leaves just what N single undos would. If it's refused, it changes nothing.
10. Stopping and starting again with the same FILE changes no later answer. Whatever I've seen
    answered is saved, and FILE is a whole save, even if the game is killed.
11. No file gives me a cloth or a best finish that I couldn't have made by playing.
12. A FILE that's refused is left exactly as it was.
13. If `undo N` takes steps back, `redo N` straight after it leaves the cloth and its steps just as
    they were.
14. `redo N` leaves just what N single redos would. If it's refused, it changes nothing.
15. Once a game has started, it never replaces anything but what it last saved itself.
16. A game that has ended or been killed keeps nobody out of a save, and a running one still does.
17. A refused save's message names a line that really is wrong.

## Other rules
- A cloth is finished only once it's bare. Boils are unlimited.
- A stamp can't be turned. It may hang over the edge, but its middle has to be on the cloth.
- Each stamp, dip and boil is one step, even if it changes nothing. A line that's refused isn't one,
  and hints, undo, redo, `steps` and `best` cost nothing.
- A ruined cloth can still be worked on. A finished one takes no more steps until undo or restart.
- Under the board, each kind of ruin (a color, and the target that it can't become) has a line,
  which names its first eight squares and counts the rest.
- Every pattern is open from the start, and keeps its work while another is open.
- `patterns` shows a pattern's best finish, as "finished in 4", and adds ", begun again" if its
  cloth has steps and isn't finished. The board, the lines under it and hints are about the cloth as
  it is now.
- `next`, and the line "Type next for …", pass over every pattern that has a best finish, and from
  the last go round to the first. Once all have one, both give the closing line, whatever is on the
  cloths. It counts a pattern as at par by its best finish.
- `undo N` prints the board once, and works on a finished cloth too. N is one word of digits, worth
  1 or more, and `undo 1` is the same as `undo`. Anything else after `undo` is asked for a number,
  whatever is on the cloth. If N is more than the steps taken, however large, none is taken back.
- Steps that `undo` or `restart` takes off a cloth wait to be put back, and each pattern has its
  own. They add up, and go back in the order in which they were first taken. A new step makes its
  pattern forget them, even if it's the one that `redo` would have put back. Nothing else does.
- `redo N` takes the numbers that `undo` does, and prints the board once. A step that's put back
  counts toward par as before. A refusal is the first that fits: it's not such a number, no step is
  waiting, or fewer than N are.
- A count of steps has no commas, so a hint's "Undo 1000 steps" can be typed back.
- `steps` and `best` list the open pattern's steps as "Step 1: stamp bud c3", or say that there are
  none. With a word after it, either is an unknown command. Of two equally short finishes, the
  earlier stays the best.
- The chart that's shown has only the pattern's dyes, and the colors that they can make.
- The example for a mistyped dip or stamp has the open pattern's first dye or first stamp, in the
  board's order. The examples in `help` are for the whole game.
- Commands ignore capitals and spare spaces. A blank line prints nothing, and the end of the input
  is the same as `quit`. So is `exit`, and `?` is the same as `help`.

## Other rules for `--save FILE`
- Without the option, no file is touched. If FILE is missing or blank, a new game starts.
- FILE is written at the start, and whenever a line changes what it holds, before that line's answer
  is printed. It always has `open`, and then each pattern's `best`, `cloth` and `redo`, if they have
  steps. `redo` has the waiting steps, in the order in which they'd be put back.
- Reading ignores blank lines, capitals, spare spaces, Windows line ends and a byte-order mark. A
  step may have any form that could be typed. Lines after the first may come in any order, and
  without `open`, pattern 1 is open.
- A finished `cloth` becomes the best if there's none or it's shorter. On a tie, the `best` line
  stays. Waiting steps that would finish the cloth count only once they're put back.
- FILE is refused for a wrong first line, a line of no known form, a line with no steps, a pattern
  that isn't in the book, a second `open`, a pattern's second `best`, `cloth` or `redo`, a step
  that the game wouldn't take, or a `best` that doesn't finish. A spare comma counts as a step that
  can't be read.
- A `redo` line goes on from its pattern's `cloth`, wherever that line is. It's blamed for a step
  after the finish only when nothing else in the file is wrong, and of several such lines, the
  first. Otherwise the first other mistake is named, even if it's further along that same line.
- Within a line, a step that can't be read is named before one that can't be taken.
- A refusal prints nothing on standard output, and exits with 1. Standard error names FILE, its
  first bad line (counting blank ones, and with that exception) and what's wrong with it.
- FILE is refused with the reason but no line if it can't be read or written, or if another running
  game is using it. A game that was killed isn't using it. The empty FILE.lock stays even beside a
  FILE that was refused.
- Whoever may read and write FILE and its folder can play it, whoever played last. So a new
  FILE.lock has mode 666, whatever the umask. One that's already there is left as it is, and FILE is
  refused if it can't be opened.
- If FILE comes to lead somewhere else, or its lock file is deleted, the game takes the lock there
  at its next save, and lets go of the old one. If a second game has got in meanwhile, the first of
  them to save goes on, and the other's save fails.
- A folder, a pipe or a device is refused as FILE. So is a name that's too long to take ".lock". A
  symbolic link is followed, and stays a link.
- If the disk reports an error at the start once FILE has been rewritten, or there's no telling
  whether it has, the game goes on, since refusing FILE then could break rule 12. If it hadn't been,
  it isn't what the game last saved, and the next save fails.
- When a game comes to save, FILE has to be missing, or hold exactly the bytes that it last saved.
  Anything else, even a blank file, is left untouched, and the save fails with "can't save FILE:
  something else has changed it". One that's no longer a readable file fails with that reason. A
  line that changes nothing doesn't look at FILE.
- A FILE that changes while the game is starting, after it was read, is refused with "can't write
  FILE: something else has changed it".
- If a later save fails, standard error says so in place of that line's answer, and the exit code is
  1.
