# Reviews

## 2027-01-08, at 8f4f87e

### What was tried
These all went as they should, on the built game:
- The 20 given cases, and 46,000 random lines (steps, `undo`, `redo`, `restart`, `play`, refusals)
  against a separately written model: headlines, boards, flags and the text of the save. Each game
  was stopped five times, and answered the same as one that never stopped.
- Hints on 1,300 random cloths. Each hint left one step fewer, and no other step tried did better.
  The slowest hint that a search could find took 0.7 s.
- Odd numbers and squares; saves that were edited, cut short or doubled; 150 kills while saving;
  dangling and looping links; a folder moved during a game; the game piped into itself; a terminal.

Not tried: files that another user owns or that can't be written, since the review ran as root.

### Bugs, worst first
**1. If FILE is a symbolic link that's repointed during a game, that game overwrites another save,
even one that a running game is using.** `game` stands for the built program.

    ln -s ann.txt current
    (sleep 2; echo 'cross c3') | game --save current &
    (printf 'cross c3\nblue\nboil\n'; sleep 3; echo best) | game --save bob.txt &
    sleep 1; ln -sfn bob.txt current; wait
    echo best | game --save bob.txt

- Right: the last line lists Bob's best of 3 steps. Ann's step is in ann.txt, or her game says that
  it can't save. Rule 10 says that whatever was answered is saved, and README.md that a running game
  keeps others out of its file "by any path or symbolic link".
- Seen: "You haven't finished this pattern yet." bob.txt holds only Ann's game, and ann.txt lacks
  her step. Neither game warned. It's the same if Bob starts with `--save current` once the link has
  moved. If the link is moved to a file that isn't a save, that file is overwritten too.

**2. Minor: a save with two bad lines can be refused for the second.**

    wax-before-dye 1
    redo 1: cross c3, blue, boil, boil, red
    cloth 1: pink

- Right: line 2, since NOTES.md promises the first bad line, and pattern 1 has no red whatever its
  cloth is. Line 2 is named if it's just `redo 1: red`, or if line 3 is mended to `cloth 1: blue`.
- Seen: "line 3: Step 1 can't be read as a stamp, a dip or a boil." The file is left as it was.

### For the owner to decide
NOTES.md allows or doesn't cover these. Each was seen. The first three lose work with no warning.
- **A save that's replaced during a game is overwritten** by the next save, since FILE is only read
  at the start. Should the game notice, and stop?
- **A save that's deleted during a game** only comes back at the next line that changes the game.
  Finish a pattern, delete FILE, then type `best` and `quit`: the best is listed, but not kept.
- **If FILE.lock is deleted during a game, a second game gets in.** A finish in the second was then
  erased by a step in the first. The file is empty, so it looks safe to tidy away.
- **Two hard links to one save** come apart at the first save, and each then holds its own game.
- **Single undos slow down on a huge cloth.** Taking 5,000 steps and undoing them one by one takes
  1.5 s, and 20,000 take 20 s. No one would meet this by typing.
