#!/bin/sh
# Runs README.md's example through the built program, $PROGRAM, in an empty folder.
set -eu

seq 1 20000 > old.bin
sed 's/^5000$/five thousand/' old.bin > new.bin
"$PROGRAM" old.bin new.bin --window 4096 --out update.patch > report
diff - report <<END
patch size: 60 bytes in 2 chunks
inserted literally: 13 of 108903 bytes
END
test "$(wc -c < update.patch)" -eq 60

# A link to an image is still that image.
ln -s old.bin link
code=0
"$PROGRAM" old.bin new.bin --window 4096 --out link 2> error || code=$?
test "$code" -eq 2
grep -q 'one of the images' error
seq 1 20000 | cmp - old.bin
