#!/bin/sh
# Plays the built program, $PROGRAM. It runs in an empty folder.
set -e

printf 'stamp cross c3\ndip blue\nboil\n' | "$PROGRAM" > out
grep -q 'Finished in 3 steps' out

# Output that isn't going to a terminal has no colors.
test "$(tr -cd '\033' < out)" = ""

# Neither bytes that aren't text nor a line of 10 MB ends the game.
{
  printf '\377\000\033[2J\n'
  head -c 10000000 /dev/zero | tr '\0' x
  printf '\nblue\n'
} | "$PROGRAM" > out
test "$(grep -c "I don't know that command" out)" = 2
grep -q "Ruined, as blue can't become white: c2 b3 c3 d3 c4" out

# A very long game on the largest cloth doesn't slow down.
{
  echo 'play 12'
  awk 'BEGIN { for (i = 0; i < 10000; i++) print "star d4\nboil" }'
  printf 'undo\nhint\n'
} | timeout 60 "$PROGRAM" | tail -n 5 > out
grep -q 'Steps: 19999 ' out
grep -q 'It can be finished in 13 more steps' out

# Nor does taking all of it back at once, or asking for a number of 10 million digits.
{
  echo 'play 12'
  awk 'BEGIN { for (i = 0; i < 10000; i++) print "star d4\nboil" }'
  printf 'undo '
  head -c 10000000 /dev/zero | tr '\0' 9
  printf '\nundo 20000\n'
} | timeout 60 "$PROGRAM" | tail -n 20 > out
grep -q "You've only taken 20000 steps" out
grep -q 'Took back 20000 steps' out
grep -q 'Steps: 0 ' out

# Nor does putting it back, a step at a time or all at once.
{
  echo 'play 12'
  awk 'BEGIN { for (i = 0; i < 10000; i++) print "star d4\nboil" }'
  echo restart
  awk 'BEGIN { for (i = 0; i < 10000; i++) print "redo" }'
  printf 'redo '
  head -c 10000000 /dev/zero | tr '\0' 9
  printf '\nredo 10000\n'
} | timeout 60 "$PROGRAM" | tail -n 20 > out
grep -q 'You can only put back 10000 steps' out
grep -q 'Put back 10000 steps' out
grep -q 'Steps: 20000 ' out
