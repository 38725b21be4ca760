#!/bin/sh
# Runs the built program, $PROGRAM, in an empty folder, on images that come through pipes.
set -eu

seq 1 200 > image
echo 'an earlier patch' > earlier

# refused OLD NEW
refused() {
  cp earlier patch
  code=0
  cat image | timeout 20 "$PROGRAM" "$1" "$2" -w 64 -o patch > report 2> error || code=$?
  test "$code" -eq 2 || { echo "$1 $2: exit code $code, $(cat report error)"; exit 1; }
  grep -q pipe error
  test ! -s report
  cmp earlier patch
}

refused /dev/stdin /dev/stdin

# However the two are spelled. Nothing writes to the named pipe, so reading it would hang.
mkfifo named
ln -s named symbolic
ln named hard
for old in /dev/stdin /dev/fd/0 /proc/self/fd/0; do
  for new in /dev/stdin /dev/fd/0 /proc/self/fd/0; do refused $old $new; done
done
for old in named ./named symbolic hard; do
  for new in named ./named symbolic hard; do refused $old $new; done
done

# Any other way to give the same image twice makes the patch that two files do.
cp image copy
"$PROGRAM" image copy -w 64 -o expected > expected-report

# accepted OLD NEW
accepted() {
  timeout 20 "$PROGRAM" "$1" "$2" -w 64 -o patch > report
  cmp expected patch
  cmp expected-report report
  rm patch
}

accepted image image
accepted /dev/stdin /dev/stdin < image
cat image | accepted /dev/stdin image
cat image | accepted image /dev/stdin
cat image | { cat image | accepted /dev/fd/3 /dev/stdin; } 3<&0
