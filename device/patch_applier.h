/* Updates firmware in place from a patch that arrives one chunk at a time. README.md gives the
 * format. This is C89 with <stdint.h>, and uses no heap and no library function.
 *
 * Call patch_init, then patch_feed with each chunk in order, and then patch_finish. Don't start the
 * new firmware unless patch_finish returns PATCH_OK. A patch may rewrite the flash in several
 * passes, and the one applier stays open for all of them. */
#ifndef PATCH_APPLIER_H
#define PATCH_APPLIER_H

#include <stddef.h>
#include <stdint.h>

#define PATCH_HEADER_BYTES 82

typedef enum {
  PATCH_OK,
  PATCH_DAMAGED_CHUNK,    /* Its size or checksum is wrong, or it isn't the next one. */
  PATCH_BAD_HEADER,
  PATCH_DEVICE_TOO_SMALL, /* The patch needs a larger window, chunk or flash. */
  PATCH_WRONG_OLD_IMAGE,
  PATCH_BAD_OPERATION,    /* It's cut short or empty, or writes past the end of the new image. */
  PATCH_OUTSIDE_WINDOW,   /* A copy reads outside the window or the old image. */
  PATCH_INCOMPLETE,
  PATCH_WRONG_NEW_IMAGE,
  PATCH_FLASH_FAILED      /* The update can't go on, and every later call returns this too. */
} patch_status;

typedef struct {
  /* These return 0 if they succeed. A pass writes each byte of its image once, in order, and a
   * write must leave the bytes after it readable. So a driver for flash with pages collects a page
   * before it erases one, and writes its last page in end_pass. */
  int (*read)(void *context, uint32_t offset, uint8_t *byte);
  int (*write)(void *context, uint32_t offset, uint8_t byte);
  void *context;
  uint32_t flash_size;

  uint8_t *window;      /* The RAM for old bytes. */
  uint32_t window_size;
  uint16_t chunk_size;  /* The largest chunk that the device can receive. */

  /* Called once for each pass, the last too, when all of its bytes have been written and before any
   * is read back. The next pass writes from offset 0 again. It returns 0 if it succeeds, and may be
   * NULL only if the driver holds no writes back. */
  int (*end_pass)(void *context);
} patch_device;

/* The fields are the applier's own. */
typedef struct {
  patch_device device;
  int has_flash_failed;
  uint32_t chunk_checksum;
  uint8_t pass_count, passes_ended;
  uint32_t max_image_size;                  /* From the opening chunk, if there is one. */
  uint8_t header[PATCH_HEADER_BYTES];       /* This pass's. */
  uint32_t header_size;                     /* How much of it has been taken. */
  uint32_t window_size, old_size, new_size; /* From the latest whole header, */
  uint16_t chunk_size;                      /* as is this. */
  uint32_t position;                        /* The next byte to write. */
} patch_applier;

void patch_init(patch_applier *applier, const patch_device *device);

/* Unless the flash fails, a chunk that's refused changes nothing, so it may be sent again. The
 * header may take several chunks. At the last of them, this reads all of the image that its pass
 * starts from. */
patch_status patch_feed(patch_applier *applier, const uint8_t *chunk, size_t size);

/* Reads the new image back, and checks it against the last header's SHA-256. Until the last pass is
 * whole, it returns PATCH_INCOMPLETE. */
patch_status patch_finish(patch_applier *applier);

#endif
