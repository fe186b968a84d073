#!/bin/sh
# Takes the built program through its steps on real, ordinary files.
set -e

# Runs it with these arguments, and checks its exit code.
exits() {
  expected=$1
  shift
  code=0
  "$PROGRAM" "$@" > out 2> err || code=$?
  test "$code" = "$expected" || { echo "exit $code from $*"; cat out err; exit 1; }
}

# A first step that meets a limit on the file's size, or is killed, is carried on.
step="256M --file a.bin --record a.rec"
(trap '' XFSZ; ulimit -f 1000; exits 2 $step)
"$PROGRAM" $step > out &
sleep 0.05
kill -9 $! 2> err || true
wait $! || true
until grep -q '^HEALTHY' out; do
  "$PROGRAM" $step > out || test $? = 4
done
test "$(wc -c < a.bin)" -eq 268435456
test "$(wc -c < a.rec)" -lt 100
test "$(ls -A | tr '\n' ' ')" = "a.bin a.rec err out "
rm a.bin
exits 0 $step

# Links lead to the files, and stay links.
mkdir kept
exits 4 16K --file kept/b.bin --record kept/b.rec
ln -s kept/b.bin b.bin
ln -s kept/b.rec b.rec
exits 4 16K --file b.bin --record b.rec
test -L b.bin
test -L b.rec

# Nothing waits on a pipe, or takes another name of the record for the file.
mkfifo pipe
exits 2 16K --file pipe --record b.rec
grep -q ordinary err
exits 2 16K --file b.bin --record pipe
ln kept/b.rec twin
exits 2 16K --file twin --record b.rec
grep -q 'same file' err
exits 0 16K --file kept/b.bin --record kept/b.rec

# --clean deletes what a link leads to, and keeps the link, the folder and the record.
ln -s b.bin far.bin
exits 0 16K --file far.bin --record b.rec --clean
test "$(tail -n 1 out)" = "Deleted the test's file."
test "$(ls -A kept)" = b.rec
test -L far.bin
test -L b.bin
exits 0 16K --file far.bin --record b.rec --clean
test "$(tail -n 1 out)" = "Blocks and bytes count from the start of the file."
test ! -s err

# It leaves a pipe alone, and a photo behind the same links.
echo 'a photo' > kept/b.bin
for other in pipe far.bin; do
  exits 0 16K --file $other --record b.rec --clean
  grep -q "couldn't delete" err
done
test -p pipe
grep -q 'a photo' kept/b.bin

# It keeps a folder that it empties.
mkdir card
exits 4 256M --file card/d.bin --record d.rec --clean
exits 4 256M --file card/d.bin --record d.rec --clean
exits 0 256M --file card/d.bin --record d.rec --clean
rmdir card

# A step counts even if its line is lost.
if [ -w /dev/full ]; then
  code=0
  "$PROGRAM" 4K --file c.bin --record c.rec > /dev/full 2> err || code=$?
  test "$code" = 3
  exits 4 4K --file c.bin --record c.rec
  grep -q '^Wrote pass 2 of 2' out
fi
