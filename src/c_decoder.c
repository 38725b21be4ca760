// The C side of c_decoder.stet. It includes the applier's source, to reach its private decoder.
// files: device
// cc: -Idevice
#include "patch_applier.c"
#include "stet.h"

static Decoded c_decoder_decode(Place place, Bytes input) {
  patch_applier applier = {
    .window_size = place.window,
    .old_size = place.old_size,
    .new_size = place.new_size,
  };
  reader rest = {input.data, input.data + input.size};
  operation op;
  patch_status status = read_operation(&applier, place.position, &rest, &op);
  if (status == PATCH_OUTSIDE_WINDOW) return (Decoded){Decoded_outside_window};
  if (status != PATCH_OK) return (Decoded){Decoded_bad_operation};

  int64_t size = rest.next - input.data;
  if (op.literal) return (Decoded){Decoded_insert, .insert = {stet_bytes(op.literal, op.length), size}};
  return (Decoded){Decoded_copy_old, .copy_old = {op.length, (int64_t)op.source - place.position, size}};
}
