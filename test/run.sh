#!/bin/sh
# Tests the output and exit codes of the built program, $PROGRAM. It runs in an empty folder.
set -eu

# Runs the program, saves what it prints in the files out and err, and checks its exit code.
expect_exit() {
  expected_code=$1
  shift
  code=0
  "$PROGRAM" "$@" > out 2> err || code=$?
  if [ "$code" != "$expected_code" ]; then
    echo "$*: expected exit code $expected_code, but got $code: $(cat err)"
    exit 1
  fi
}

expect_text() {
  grep -qF -- "$2" "$1" || { echo "expected '$2' in $1, but got: $(cat "$1")"; exit 1; }
}

# README.md's example.
expect_exit 0 slice "$(dirname "$0")/../examples/lamp.stl" --wall 2 -o lamp
printf '%s\n' 'layers: 600' 'resin: 3.297883 ml' 'islands: 1' \
  'layer 241: 4 pixels in a 2x2 box at (2079, 1199)' 'pockets: 1 (1.611343 ml)' \
  'layers 41-560: 1.611343 ml at (1680, 1140)' | diff - out
diff out lamp/report.txt
test -s lamp/islands-00241.png
expect_exit 0 show lamp/masks.rle 500 -o layer.png
test -s layer.png

# And its drained one.
expect_exit 0 slice "$(dirname "$0")/../examples/lamp.stl" --wall 2 --drain 3 -o drained
printf '%s\n' 'layers: 600' 'resin: 3.283778 ml' 'islands: 1' \
  'layer 241: 4 pixels in a 2x2 box at (2079, 1199)' 'drains: 1 (1.611343 ml)' \
  'layers 1-40: 1.611343 ml at (1710, 1170)' 'filled: 0 (0.000000 ml)' 'pockets: 0 (0.000000 ml)' |
  diff - out

# And the one without specks.
expect_exit 0 slice "$(dirname "$0")/../examples/lamp.stl" --wall 2 --drain 3 --speck 4 -o sifted
printf '%s\n' 'layers: 600' 'resin: 3.283777 ml' 'islands: 1' \
  'layer 244: 16 pixels in a 4x4 box at (2078, 1198)' 'specks: 3' 'drains: 1 (1.611343 ml)' \
  'layers 1-40: 1.611343 ml at (1710, 1170)' 'filled: 0 (0.000000 ml)' 'pockets: 0 (0.000000 ml)' |
  diff - out
test -s sifted/islands-00244.png
test ! -e sifted/islands-00241.png

expect_exit 2 slice "$(dirname "$0")/../examples/lamp.stl" --drain 3 -o unwritten
expect_text err '--wall'
test ! -e unwritten

expect_exit 1 slice lamp/report.txt -o print
expect_text err "isn't an STL file"

expect_exit 2 slice missing.stl -o print
expect_text err 'no such file or folder'

expect_exit 0 --help
expect_text out usage
