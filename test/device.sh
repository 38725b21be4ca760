#!/bin/sh
# Builds the applier on its own, as C89, and tries it on patches from the built program, $PROGRAM.
set -eu
project=$(dirname "$0")/..
checks='-O2 -g -Wall -Wextra -Werror -fsanitize=address,undefined -fno-sanitize-recover=all'

cc $checks -std=c89 -pedantic -Wconversion -ffreestanding -c "$project/device/patch_applier.c"
cc $checks -I"$project/device" "$project/test/device/harness.c" patch_applier.o -o harness

# It needs no library.
cc -O2 -std=c89 -ffreestanding -fno-stack-protector -c "$project/device/patch_applier.c" -o bare.o
test -z "$(nm -u bare.o)"

seq 1 80 > short
seq 1 100 | sed -e 's/^20$/twenty/' -e '/^4[0-5]$/d' > long

# try_patches WINDOW CHUNK_SIZE
try_patches() {
  for images in 'short long' 'long short'; do
    "$PROGRAM" $images --window $1 --chunk-size $2 --out patch-$1-$2 > /dev/null
    for spare in 0 7; do ./harness $images patch-$1-$2 $1 $spare; done
  done
}

# try_passes OLD NEW PASSES
try_passes() {
  "$PROGRAM" $1 $2 --window 33 --chunk-size 64 --passes 32 --out patch-$1 | grep -qx "passes: $3"
  for spare in 0 7; do ./harness $1 $2 patch-$1 33 $spare; done
}

seq 1 150 > whole
seq 19 150 > part

# Each of these takes several seconds, so they run side by side. The header has two chunks of up to
# 64 bytes, or four of up to 32.
jobs=
for sizes in '1 64' '17 64' '64 64' '4096 64' '64 32'; do
  try_patches $sizes &
  jobs="$jobs $!"
done

for images in 'whole part' 'part whole'; do
  try_passes $images 3 &
  jobs="$jobs $!"
done

code=0
for job in $jobs; do wait $job || code=1; done
exit $code
