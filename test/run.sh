#!/bin/sh
# Runs the built program, $PROGRAM, in an empty folder, on README.md's examples, on files that it
# has to refuse, and on a large one.
set -eu

seq 1 20000 > old.bin
sed 's/^5000$/five thousand/' old.bin > new.bin
"$PROGRAM" old.bin new.bin --window 4096 --out update.patch > report
diff - report <<END
patch size: 116 bytes in 2 chunks
inserted literally: 13 of 108903 bytes
END
test "$(wc -c < update.patch)" -eq 116

seq 100001 100800 | cat - old.bin > moved.bin
"$PROGRAM" old.bin moved.bin --window 4096 --passes 8 --out moved.patch > report
diff - report <<END
patch size: 4815 bytes in 10 chunks
inserted literally: 1682 of 114494 bytes
passes: 3
END
"$PROGRAM" old.bin moved.bin --window 4096 --out moved.patch > report
test "$(wc -c < moved.patch)" -eq 104849

# A report that's lost fails the run, but the patch has been saved by then.
code=0
"$PROGRAM" old.bin new.bin --window 4096 --out unreported.patch > /dev/full 2> error || code=$?
test "$code" -eq 101
cmp update.patch unreported.patch

# The same goes for a pipe whose reader has gone.
mkfifo closed
exec 3<> closed 4> closed 3<&-
code=0
"$PROGRAM" old.bin new.bin --window 4096 --out unread.patch >&4 || code=$?
exec 4>&-
test "$code" -eq 141
cmp update.patch unread.patch

# refused CODE MESSAGE OLD NEW OUT [OPTION]
refused() {
  code=0
  timeout 60 "$PROGRAM" "$3" "$4" --window 4096 --out "$5" ${6-} > report 2> error || code=$?
  test "$code" -eq "$1"
  grep -q "$2" error
  test ! -s report
}

# A link to an image is still that image.
for image in old.bin new.bin; do
  cp $image before
  ln -s $image $image.symbolic
  ln $image $image.hard
  refused 2 'one of the images' old.bin new.bin $image.symbolic
  refused 2 'one of the images' old.bin new.bin $image.hard
  cmp before $image
done
seq 1 20000 | cmp - old.bin

mkfifo pipe
refused 1 'a pipe' old.bin new.bin pipe
test -p pipe

# One byte more than the format can count. The file is sparse.
truncate -s 4294967296 huge
refused 1 'too large' huge new.bin update.patch
refused 1 'too large' old.bin huge update.patch

# One byte more than the whole pages that it can count, so the fill would take it past.
truncate -s 4294963201 huge
refused 1 'too large' old.bin huge update.patch --page-size=4096
test "$(wc -c < update.patch)" -eq 116

# From 512 MiB on, SHA-256 needs a second word for an image's size in bits. The run succeeds only if
# the applier gets the header's digest, which starts at byte 16 of the file.
truncate -s 536870913 large
"$PROGRAM" large old.bin --window 4096 --out large.patch > report
test "$(od -An -tx1 -j16 -N32 large.patch | tr -d ' \n')  large" = "$(sha256sum large)"
