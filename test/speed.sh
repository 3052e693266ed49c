#!/bin/bash
# Tests that refusing a mark takes at most three times as long as a maze does without it. These are
# the processor's times, so that a busy machine doesn't matter.
set -eu

# Runs the program, saves its errors in the file err, and sets `code` and `milliseconds`.
run() {
  TIMEFORMAT='%3U %3S'
  code=0
  { time "$PROGRAM" "$@" --out pages > out 2> err || code=$?; } 2> times
  milliseconds=$(awk '{ gsub(",", "."); printf "%d", 1000 * ($1 + $2) }' times)
}

# Takes a file that has no marks, the options, and then pairs of a mark and its refusal.
expect_quick_refusals() {
  file=$1 options=$2
  shift 2
  run "$file" $options
  [ "$code" = 0 ] || { echo "$file $options got no maze: $(cat err)"; exit 1; }
  maze=$milliseconds
  while [ $# -gt 0 ]; do
    { echo "$1"; cat "$file"; } > marked.txt
    run marked.txt $options
    echo "$file $options: a maze took $maze ms, and '$1' took $milliseconds ms"
    [ "$code" = 1 ] && grep -qF "$2" err || { echo "expected '$2', but got: $(cat err)"; exit 1; }
    [ "$milliseconds" -le $((3 * maze)) ] || { echo "that's over three times as long"; exit 1; }
    shift 2
  done
}

no_room='no room for a door at the finish on line 1'
no_door='no door within 30 mm of the finish on line 1'

# A square with a C-shaped moat that's 8 mm wide, and has a million points.
awk 'BEGIN {
  print "0 0\n170 0\n170 170\n0 170\nhole"
  n = 500000
  for (i = 0; i < 2 * n; i++) {
    radius = i < n ? 50 : 42
    angle = 0.5 + 5.28 * (i < n ? i : 2 * n - i) / n
    printf "%.5f %.5f\n", 85 + radius * cos(angle), 85 + radius * sin(angle)
  }
}' > moat.txt
expect_quick_refusals moat.txt '--age 4 --cells hex' \
  'finish 39 85' "$no_room" 'finish 85 60' "$no_door"

# Prints a wavy loop of a million points, given its radius, its waves' height and its noise.
loop() {
  awk -v size="$1" -v wave="$2" -v noise="$3" 'BEGIN {
    for (i = 0; i < 1000000; i++) {
      angle = i * 6.2831853 / 1000000
      radius = size + wave * sin(7 * angle) + noise * (i * 7919 % 101) / 101
      printf "%.5f %.5f\n", radius * cos(angle), radius * sin(angle)
    }
  }'
}

# The same holds wherever the points are, for every shape of cell. The youngest have the most cell
# sizes to try, and the oldest the most cells.
loop 75 10 0 > wavy.txt
expect_quick_refusals wavy.txt '--age 4 --cells ring' 'finish 0 0' "$no_door"
expect_quick_refusals wavy.txt '--age 12' 'finish 900 0' "$no_door"

loop 85 0 0.1 > noisy.txt
expect_quick_refusals noisy.txt '--age 4' 'finish 0 0' "$no_door"

{ printf -- '-85 -85\n85 -85\n85 85\n-85 85\nhole\n'; loop 4 1 0; } > keyhole.txt
expect_quick_refusals keyhole.txt '--age 4 --cells ring' \
  'finish 0 0' "$no_room" 'finish 20 0' "$no_door"

# 100,000 specks, in no order.
awk 'BEGIN {
  print "0 0\n170 0\n170 170\n0 170"
  for (k = 0; k < 100000; k++) {
    i = k * 7919 % 100000
    x = 40 + i % 317 * 0.28
    y = 40 + int(i / 317) * 0.28
    printf "hole\n%.2f %.2f\n%.2f %.2f\n%.2f %.2f\n", x, y, x + 0.1, y, x, y + 0.1
  }
}' > specks.txt
expect_quick_refusals specks.txt '--age 4 --cells hex' \
  'finish 40.02 40.02' "$no_room" 'finish 85 39' "$no_door"
