#!/bin/sh
# Runs the built program, $PROGRAM, in an empty folder, on images that come through pipes.
set -eu

seq 1 200 > image
echo 'an earlier patch' > earlier

# refused OLD NEW
refused() {
  cp earlier patch
  code=0
  cat image | timeout 20 "$PROGRAM" "$1" "$2" -w 64 -o patch > report 2> error || code=$?
  test "$code" -eq 2 || { echo "$1 $2: exit code $code, $(cat report error)"; exit 1; }
  grep -q pipe error
  test ! -s report
  cmp earlier patch
}

refused /dev/stdin /dev/stdin
