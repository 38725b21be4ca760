#!/bin/sh
# Builds the applier on its own, as C89, and tries it on patches from the built program, $PROGRAM.
set -eu
project=$(dirname "$0")/..
checks='-O1 -g -Wall -Wextra -Werror -fsanitize=address,undefined -fno-sanitize-recover=all'

cc $checks -std=c89 -pedantic -Wconversion -ffreestanding -c "$project/device/patch_applier.c"
cc $checks -I"$project/device" "$project/test/device/harness.c" patch_applier.o -o harness

seq 1 80 > short
seq 1 100 | sed -e 's/^20$/twenty/' -e '/^4[0-5]$/d' > long

for window in 1 17 64 4096; do
  for images in 'short long' 'long short'; do
    "$PROGRAM" $images --window $window --chunk-size 64 --out patch > /dev/null
    for spare in 0 7; do ./harness $images patch $window $spare; done
  done
done
