// The C side of applier.stet. It runs the devices' own applier on a flash that's kept in memory.
// files: device
// cc: -Idevice device/patch_applier.c
#include <stdlib.h>
#include <string.h>
#include "patch_applier.h"
#include "stet.h"

// There's one flash, as on a device, so an old byte is gone once it's been overwritten.
struct Session {
  patch_applier applier;
  uint8_t *window, *flash;
  uint32_t flash_size;
  uint32_t written;     // by this pass
  uint32_t image_size;  // what the last whole pass wrote
  int passes_ended;
};

static int read_flash(void *context, uint32_t offset, uint8_t *byte) {
  Session *self = context;
  if (offset >= self->flash_size) return -1;
  *byte = self->flash[offset];
  return 0;
}

// A pass's writes have to come in order, so that none can change output that has already been checked.
static int write_flash(void *context, uint32_t offset, uint8_t byte) {
  Session *self = context;
  if (offset >= self->flash_size || offset != self->written) return -1;
  self->flash[self->written++] = byte;
  return 0;
}

static int end_pass(void *context) {
  Session *self = context;
  self->image_size = self->written;
  self->written = 0;
  self->passes_ended++;
  return 0;
}

static uint8_t *allocate(size_t size) {
  uint8_t *memory = malloc(size > 0 ? size : 1);
  if (!memory) abort();
  return memory;
}

static Refusal refusal_for(patch_status status) {
  switch (status) {
    case PATCH_DAMAGED_CHUNK: return Refusal_damaged_chunk;
    case PATCH_BAD_HEADER: return Refusal_bad_header;
    case PATCH_DEVICE_TOO_SMALL: return Refusal_device_too_small;
    case PATCH_WRONG_OLD_IMAGE: return Refusal_wrong_old_image;
    case PATCH_BAD_OPERATION: return Refusal_bad_operation;
    case PATCH_OUTSIDE_WINDOW: return Refusal_outside_window;
    case PATCH_INCOMPLETE: return Refusal_incomplete;
    case PATCH_WRONG_NEW_IMAGE: return Refusal_wrong_new_image;
    case PATCH_FLASH_FAILED: return Refusal_flash_failed;
    case PATCH_OK: break;
  }
  abort();
}

static void applier_free_Session(Session *self) {
  free(self->window);
  free(self->flash);
  free(self);
}

static Session *applier_Session_open(Device device, Bytes old_image) {
  Session *self = (Session *)allocate(sizeof *self);
  *self = (Session){
    .window = allocate(device.window_size),
    .flash = allocate(device.flash_size),
    .flash_size = device.flash_size,
  };
  if (old_image.size > 0) memcpy(self->flash, old_image.data, old_image.size);
  memset(self->flash + old_image.size, 0xff, device.flash_size - old_image.size);  // Erased flash.

  patch_init(&self->applier, &(patch_device){
    .read = read_flash,
    .write = write_flash,
    .context = self,
    .flash_size = device.flash_size,
    .window = self->window,
    .window_size = device.window_size,
    .chunk_size = device.chunk_size,
    .end_pass = end_pass,
  });
  return self;
}

static StetOutcome applier_Session_feed(Session *self, Bytes chunk, StetOutcome ok(Bytes result)) {
  uint32_t start = self->written;
  int passes_ended = self->passes_ended;
  patch_status status = patch_feed(&self->applier, chunk.data, chunk.size);
  if (status != PATCH_OK) return fail_with_Refusal(refusal_for(status));
  uint32_t end = self->passes_ended > passes_ended ? self->image_size : self->written;
  return ok((Bytes){self->flash + start, end - start});
}

static StetOutcome applier_Session_finish(Session *self, StetOutcome ok(Bytes result)) {
  patch_status status = patch_finish(&self->applier);
  Bytes image = stet_bytes(self->flash, self->image_size);
  applier_free_Session(self);
  return status == PATCH_OK ? ok(image) : fail_with_Refusal(refusal_for(status));
}
