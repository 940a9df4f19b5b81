#!/bin/sh
# Saves with the built program, $PROGRAM, on a real disk. It runs in an empty folder.
set -e

# Expects the file to be refused, for this reason.
refused() {
  code=0
  "$PROGRAM" --save "$1" < /dev/null > out 2> err || code=$?
  test "$code" = 1
  test ! -s out
  grep -F "$1" err | grep -qF "$2"
}

# A running game keeps others out, by any name for its file. It has saved what it has answered.
mkdir saves
ln -s saves/game.txt link
ln -s link link_to_link
mkfifo keys answers
timeout 60 sh -c 'echo $$ > pid; exec "$PROGRAM" --save link' < keys > answers &
exec 3> keys 4< answers
echo 'cross c3' >&3
grep -q '^Step 1' <&4
for name in link link_to_link saves/game.txt "$PWD/saves/../saves/game.txt"; do
  refused "$name" 'another running game'
done

# A game that was killed doesn't.
kill -9 "$(cat pid)"
wait
exec 3>&- 4<&-
echo steps | "$PROGRAM" --save "$PWD/saves/game.txt" > out
grep -q '^Step 1: stamp cross c3' out
test -L link

# Another user's game that has ended keeps nobody out. Only root can give its files away, and
# without its capabilities it then obeys their modes like anyone else.
if [ "$(id -u)" = 0 ] && setpriv --bounding-set=-all true; then
  mkdir -m 777 shared
  echo 'cross c3' | "$PROGRAM" --save shared/game.txt > out
  chmod 666 shared/game.txt
  chown 1234:1234 shared shared/game.txt shared/game.txt.lock
  echo steps | setpriv --bounding-set=-all "$PROGRAM" --save shared/game.txt > out
  grep -q '^Step 1: stamp cross c3' out

  # While it runs, that's the reason that is given.
  flock shared/game.txt.lock setpriv --bounding-set=-all "$PROGRAM" --save shared/game.txt \
    < /dev/null 2>&1 | grep -q 'another running game is using it'
fi

# Only the lock file is opened up. A new save follows the umask.
(umask 077; "$PROGRAM" --save private.txt < /dev/null > out)
ls -l private.txt | grep -q '^-rw-------'
ls -l private.txt.lock | grep -q '^-rw-rw-rw-'

refused keys "it's a pipe"
refused missing/game.txt 'no such file or folder'

# Runs the command during a game on played/game.txt, and expects its next save to fail.
stopped_by() {
  rm -rf played
  mkdir played
  timeout 60 "$PROGRAM" --save played/game.txt < keys > answers 2> err &
  exec 3> keys 4< answers
  grep -q '^Steps: 0' <&4
  sh -c "$1"
  echo 'cross c2' >&3
  code=0
  wait $! || code=$?
  exec 3>&- 4<&-
  test "$code" = 1
  test "$(cat err)" = "wax-before-dye: can't save played/game.txt: $2"
}

# A game doesn't replace what has taken its file's place, or read on through a pipe or a huge file.
stopped_by 'mv played moved; cp -R saves played' 'something else has changed it'
cmp saves/game.txt played/game.txt
stopped_by 'truncate -s 100G played/game.txt' 'something else has changed it'
stopped_by 'rm played/game.txt; mkfifo played/game.txt' \
  "it's a pipe, a socket or a device that can't be used here"
stopped_by 'rm -r played' 'no such file or folder'

# A very long game is read, undone and saved without slowing down.
{
  printf 'wax-before-dye 1\nopen 12\ncloth 12: boil'
  awk 'BEGIN { for (i = 0; i < 100000; i++) printf ", star d4, boil" }'
} > long.txt
printf 'steps\nundo 200000\n' | timeout 60 "$PROGRAM" --save long.txt > out
grep -q '^Step 200001: boil' out
{
  printf 'wax-before-dye 1\nopen 12\ncloth 12: boil\nredo 12: stamp star d4, boil'
  awk 'BEGIN { for (i = 1; i < 100000; i++) printf ", stamp star d4, boil"; print "" }'
} | cmp - long.txt

# What was undone can be put back in a later game.
echo 'redo 200000' | timeout 60 "$PROGRAM" --save long.txt > out
grep -q '^Steps: 200001 ' out
