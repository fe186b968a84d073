#!/bin/sh
# A stuck data line sets bit 0 of every byte. That mustn't cost more on a larger card.
set -e

odd=$(awk 'BEGIN { for (b = 0; b < 256; b++) printf "\\%03o", b - b % 2 + 1 }')
for _ in 1 2 3 4; do
  "$PROGRAM" 16M --file f --record r > out || test $? = 4
  test "$(wc -c < r)" -lt 100000
  LC_ALL=C tr '\000-\377' "$odd" < f > stuck
  mv stuck f
done

"$PROGRAM" 16M --file f --record r > out || test $? = 1
test "$(wc -c < r)" -lt 100000
grep -q '^  0-4095  stuck      bit 0 stuck at 1, bit 8 stuck at 1, .* bit 32760 stuck at 1$' out
test "$(wc -l < out)" -eq 9
