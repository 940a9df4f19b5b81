# Reviews

## 2027-01-08, at 8f4f87e

### What was tried
These all went as they should, on the built game:
- The 20 given cases, and 46,000 random lines (steps, `undo`, `redo`, `restart`, `play`, refusals)
  against a separately written model: headlines, boards, flags and the text of the save. Each game
  was stopped five times, and answered the same as one that never stopped.
- Hints on 1,300 random cloths. Each hint left one step fewer, and no other step tried did better.
  The slowest hint that a search could find took 0.7 s.
- Odd numbers and squares; saves that were edited, cut short or doubled; 150 kills while saving;
  dangling and looping links; a folder moved during a game; the game piped into itself; a terminal.

Not tried: files that another user owns or that can't be written, since the review ran as root.

### Bugs, worst first
**1. If FILE is a symbolic link that's repointed during a game, that game overwrites another save,
even one that a running game is using.** `game` stands for the built program.

    ln -s ann.txt current
    (sleep 2; echo 'cross c3') | game --save current &
    (printf 'cross c3\nblue\nboil\n'; sleep 3; echo best) | game --save bob.txt &
    sleep 1; ln -sfn bob.txt current; wait
    echo best | game --save bob.txt

- Right: the last line lists Bob's best of 3 steps. Ann's step is in ann.txt, or her game says that
  it can't save. Rule 10 says that whatever was answered is saved, and README.md that a running game
  keeps others out of its file "by any path or symbolic link".
- Seen: "You haven't finished this pattern yet." bob.txt holds only Ann's game, and ann.txt lacks
  her step. Neither game warned. It's the same if Bob starts with `--save current` once the link has
  moved. If the link is moved to a file that isn't a save, that file is overwritten too.

**2. Minor: a save with two bad lines can be refused for the second.**

    wax-before-dye 1
    redo 1: cross c3, blue, boil, boil, red
    cloth 1: pink

- Right: line 2, since NOTES.md promises the first bad line, and pattern 1 has no red whatever its
  cloth is. Line 2 is named if it's just `redo 1: red`, or if line 3 is mended to `cloth 1: blue`.
- Seen: "line 3: Step 1 can't be read as a stamp, a dip or a boil." The file is left as it was.

### For the owner to decide
NOTES.md allows or doesn't cover these. Each was seen. The first three lose work with no warning.
- **A save that's replaced during a game is overwritten** by the next save, since FILE is only read
  at the start. Should the game notice, and stop?
- **A save that's deleted during a game** only comes back at the next line that changes the game.
  Finish a pattern, delete FILE, then type `best` and `quit`: the best is listed, but not kept.
- **If FILE.lock is deleted during a game, a second game gets in.** A finish in the second was then
  erased by a step in the first. The file is empty, so it looks safe to tidy away.
- **Two hard links to one save** come apart at the first save, and each then holds its own game.
- **Single undos slow down on a huge cloth.** Taking 5,000 steps and undoing them one by one takes
  1.5 s, and 20,000 take 20 s. No one would meet this by typing.

## 2027-01-08, at 6e710e8

This review looked where the one above didn't. The code is the same, so those findings still stand.

### What was tried
These all went as they should, on the built game:
- Par and hints, against a separately written search for the shortest finish. All twelve pars are
  the fewest steps. On about 630 different cloths, each hint's count was the fewest, and its step
  was on a shortest way. That search was too slow for hints on pattern 10, and did only 11 on
  pattern 6.
- 7,000 answers to `next`, `patterns`, `best` and finishes, closing line included, against a
  separate model, in 60 games of five sittings each.
- 635 runs in which a system call was made to fail, once or from then on, as by a bad or full disk.
  No answered step was lost, and each refused save was left as it was.
- Saves and folders that can't be read or written, a save made read-only during a game, a limit on
  file size, 20 games started at once, and saves of zeros, in UTF-16 or of 2 GB.
- Odd options and file names, a line of 300 MB, closed input and output, the save as the game's own
  input, and ten settings of the terminal, ended by Ctrl-D.

Not tried: a real second account. File modes were tried as root without its capabilities, which then
obeys them like anyone else.

### Bugs, worst first
`game` stands for the built program.

**1. If the save's folder is replaced during a game, that game overwrites the save in the new
folder, even one that a running game is using.** This is the harm of bug 1 above, with no link.

    mkdir saves
    (sleep 2; echo 'cross c3') | game --save saves/game.txt &
    sleep 1; mv saves old; mkdir saves
    (printf 'cross c3\nblue\nboil\n'; sleep 2; echo best) | game --save saves/game.txt; wait
    echo best | game --save saves/game.txt

- Right: the last line lists the second game's best of 3 steps, by rule 10. The first game's step is
  in old/game.txt, or that game says that it can't save. README.md warns against moving a save
  during a game, but the save that's lost here was never moved.
- Seen: "You haven't finished this pattern yet." saves/game.txt holds only the first game, and
  old/game.txt lacks its step. Neither game warned. A save is also overwritten if the folder is a
  symbolic link that's repointed, as with `--save current/game.txt`.

**2. Another user's leftover FILE.lock keeps you out of a save that you may read and write, though
no game is running.** Two people who share a save would meet this, as would someone whose first game
with it was under `sudo`. Run this as root. The `chown` stands for the other user having played.

    chmod 777 .; umask 0
    echo 'cross c3' | game --save game.txt
    chown 1234 game.txt game.txt.lock
    echo steps | setpriv --bounding-set=-all game --save game.txt

- Right: "Step 1: stamp cross c3". README.md says that the lock file "stays when a game ends or is
  killed, and then blocks nothing", and none of the reasons in NOTES.md for refusing FILE applies.
- Seen: "can't use game.txt: game.txt.lock: access is denied", and exit 1. The save has mode 666,
  and the lock 600. Nothing is lost, and the save opens once the lock is deleted by hand.

### For the owner to decide
- **A mistyped `cloth` line can get a good `redo` line above it blamed.** After the header, put
  `redo 1: cross c3, blue, boil, boil` and then `cloth 1 blue`, with no colon. The refusal is "line
  2: Step 4 comes after the cloth is finished", though adding the colon to line 3 mends the file.
  With `cloth 1: blu`, line 3 is named. Should a line of no known form be named first here too?
- **A game whose FILE is another's lock file undoes that lock.** While `--save s` ran, `--save
  s.lock` was accepted as a blank save. A third game then got into `s`, and the first erased its
  step with no warning. It takes a slip, such as completing the wrong name at the shell.
