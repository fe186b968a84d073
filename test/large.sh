#!/bin/sh
# Runs the built program on cards that are too large for the other tests.
set -e

"$PROGRAM" 256M > out
grep -q '^HEALTHY' out

# This card claims more bytes than fit in 32 bits, and its real size isn't a power of two.
code=0
"$PROGRAM" 8G --real 250M --stuck-low 700=12 > out || code=$?
test "$code" = 1
diff - out <<'END'
Tested 2097152 blocks (8.0 GiB) in 2 passes, with seed 1.
FAULTY: 2033153 blocks (7.8 GiB) failed.
Pattern: addresses wrap around every 64000 blocks (250.0 MiB).

Failed blocks:
  700            stuck      bit 12 stuck at 0
  64000-2097151  misplaced  holds the data meant for 0-63999, over and over

Largest sound stretch: 701-63999, which is 63299 blocks (247.3 MiB) from byte 2871296.
Write nothing outside it, since that may overwrite what's inside.
END

# A report that couldn't be written mustn't pass for a verdict.
if [ -w /dev/full ]; then
  code=0
  "$PROGRAM" 4K > /dev/full 2> err || code=$?
  test "$code" = 3
  grep -q 'the report was lost' err
fi
