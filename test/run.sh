#!/bin/sh
# Tests the output and exit codes of the built program, $PROGRAM. It runs in an empty folder.
set -eu

# Runs a command, saves what it prints in the files out and err, and checks its exit code.
expect_exit() {
  expected_code=$1
  shift
  code=0
  "$@" > out 2> err || code=$?
  if [ "$code" != "$expected_code" ]; then
    echo "$*: expected exit code $expected_code, but got $code: $(cat err)"
    exit 1
  fi
}

expect_text() {
  grep -qF -- "$2" "$1" || { echo "expected '$2' in $1, but got: $(cat "$1")"; exit 1; }
}

printf '70 0\n140 60\n125 60\n125 150\n15 150\n15 60\n0 60\n' > house.txt
for cells in square hex ring; do
  expect_exit 0 "$PROGRAM" house.txt --age 8 --cells $cells --out pages/$cells
  expect_text out 'Grade: ages 8-9'
  expect_text pages/$cells/puzzle.svg 'id="walls"'
  expect_text pages/$cells/key.svg 'id="route"'
done

# Another process makes the same pages, byte for byte.
expect_exit 0 "$PROGRAM" house.txt --age 8 --cells ring --out pages/again
cmp pages/ring/puzzle.svg pages/again/puzzle.svg
cmp pages/ring/key.svg pages/again/key.svg

# The most cells that a page can hold.
printf '0 0\n170 0\n170 222\n0 222\n' > page.txt
expect_exit 0 "$PROGRAM" page.txt --age 12 --out pages/full
expect_text out 'Maze: 1452 square cells of 5 mm'

# The same, with the boldest wall that those cells allow.
expect_exit 0 "$PROGRAM" page.txt --age 12 --wall 2.2 --out pages/bold
expect_text out 'Maze: 1419 square cells of 5 mm'
expect_text pages/bold/puzzle.svg 'stroke-width="2.2"'

# An outline that was traced from a scan, with 100,000 points.
awk 'BEGIN {
  for (i = 0; i < 100000; i++) {
    angle = i * 6.2831853 / 100000
    radius = 100 + 15 * sin(7 * angle)
    print radius * cos(angle), radius * sin(angle)
  }
}' > traced.txt
expect_exit 0 "$PROGRAM" traced.txt --age 12 --cells ring --out pages/traced
expect_text out 'Grade: ages 12+'

# The same, with the finish in a traced hole of as many points.
{
  cat traced.txt
  printf 'start 100 0\nfinish 0 0\nhole\n'
  awk '{ print $1 / 4, $2 / 4 }' traced.txt
} > holed.txt
expect_exit 0 "$PROGRAM" holed.txt --age 12 --cells ring --out pages/holed
expect_text out 'Grade: ages 12+'

expect_exit 2 "$PROGRAM" missing.txt --age 8 --out pages
expect_text err 'no such file or folder'

expect_exit 0 "$PROGRAM" --help
expect_text out usage
expect_text out '--wall MM'
