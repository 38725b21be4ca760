/* The window is a ring. It holds the old image from window_size / 2 bytes behind the write position
 * up to the rest of its size ahead, and old byte i is in slot i % window_size. */
#include "patch_applier.h"

#define SIZE_BYTES 2
#define CHECKSUM_BYTES 4
#define HEADER_BYTES 26

typedef struct {
  const uint8_t *next, *end;
} reader;

typedef struct {
  uint32_t length;
  uint32_t source;        /* Where a copy starts in the old image. */
  const uint8_t *literal; /* An insert's bytes, or NULL for a copy. */
} operation;

static uint32_t le16(const uint8_t *bytes) { return bytes[0] | (uint32_t)bytes[1] << 8; }
static uint32_t le32(const uint8_t *bytes) { return le16(bytes) | le16(bytes + 2) << 16; }

/* CRC-32, a bit at a time, since a table would take up flash. */
static uint32_t add_to_checksum(uint32_t checksum, uint8_t byte) {
  uint32_t state = ~checksum ^ byte;
  int bit;
  for (bit = 0; bit < 8; bit++) state = (state >> 1) ^ ((state & 1) * UINT32_C(0xedb88320));
  return ~state;
}

static uint32_t bytes_behind(const patch_applier *applier) { return applier->window_size / 2; }

/* This counts the byte at the write position, so each byte is in RAM before it's overwritten. */
static uint32_t bytes_ahead(const patch_applier *applier) {
  return applier->window_size - bytes_behind(applier);
}

static uint8_t *slot(const patch_applier *applier, uint32_t offset) {
  return &applier->device.window[offset % applier->window_size];
}

static int read_flash(patch_applier *applier, uint32_t offset, uint8_t *byte) {
  if (applier->device.read(applier->device.context, offset, byte) != 0) applier->has_flash_failed = 1;
  return !applier->has_flash_failed;
}

static int write_flash(patch_applier *applier, uint32_t offset, uint8_t byte) {
  if (applier->device.write(applier->device.context, offset, byte) != 0) applier->has_flash_failed = 1;
  return !applier->has_flash_failed;
}

static patch_status check_flash(patch_applier *applier, uint32_t size, uint32_t expected,
                                patch_status if_different) {
  uint32_t offset, checksum = 0;
  for (offset = 0; offset < size; offset++) {
    uint8_t byte;
    if (!read_flash(applier, offset, &byte)) return PATCH_FLASH_FAILED;
    checksum = add_to_checksum(checksum, byte);
  }
  return checksum == expected ? PATCH_OK : if_different;
}

static patch_status take_header(patch_applier *applier, reader payload) {
  const patch_device *device = &applier->device;
  const uint8_t *header = payload.next;
  uint32_t offset;
  patch_status status;

  if (payload.end - header != HEADER_BYTES) return PATCH_BAD_HEADER;
  if (header[0] != 'W' || header[1] != 'B' || header[2] != 'P' || header[3] != '1') return PATCH_BAD_HEADER;
  applier->window_size = le32(header + 6);
  applier->old_size = le32(header + 10);
  applier->new_size = le32(header + 18);
  applier->new_checksum = le32(header + 22);

  if (applier->window_size == 0) return PATCH_BAD_HEADER;
  if (le16(header + 4) > device->chunk_size || applier->window_size > device->window_size ||
      applier->new_size > device->flash_size) {
    return PATCH_DEVICE_TOO_SMALL;
  }
  if (applier->old_size > device->flash_size) return PATCH_WRONG_OLD_IMAGE;
  status = check_flash(applier, applier->old_size, le32(header + 14), PATCH_WRONG_OLD_IMAGE);
  if (status != PATCH_OK) return status;

  for (offset = 0; offset < bytes_ahead(applier) && offset < applier->old_size; offset++) {
    if (!read_flash(applier, offset, slot(applier, offset))) return PATCH_FLASH_FAILED;
  }
  applier->has_header = 1;
  return PATCH_OK;
}

/* No number in a patch has more than 33 bits, so five bytes are enough. */
static int read_varint(reader *input, int64_t *number) {
  int bits;
  *number = 0;
  for (bits = 0; bits < 35 && input->next < input->end; bits += 7) {
    uint8_t byte = *input->next++;
    *number |= (int64_t)(byte & 0x7f) << bits;
    if (byte < 0x80) return 1;
  }
  return 0;
}

/* Reads an operation that would write at this position, and checks that it's safe to run. */
static patch_status read_operation(const patch_applier *applier, uint32_t position, reader *input,
                                   operation *op) {
  int64_t tag, length, zigzag, shift, source;

  if (!read_varint(input, &tag)) return PATCH_BAD_OPERATION;
  length = tag / 2;
  if (length == 0 || length > applier->new_size - position) return PATCH_BAD_OPERATION;
  op->length = (uint32_t)length;

  if (tag % 2 == 0) {
    if (length > input->end - input->next) return PATCH_BAD_OPERATION;
    op->source = 0;
    op->literal = input->next;
    input->next += op->length;
    return PATCH_OK;
  }

  if (!read_varint(input, &zigzag)) return PATCH_BAD_OPERATION;
  shift = zigzag % 2 == 0 ? zigzag / 2 : -(zigzag / 2) - 1;
  source = position + shift;
  if (-shift > bytes_behind(applier) || shift >= bytes_ahead(applier)) return PATCH_OUTSIDE_WINDOW;
  if (source < 0 || source + length > applier->old_size) return PATCH_OUTSIDE_WINDOW;
  op->source = (uint32_t)source;
  op->literal = NULL;
  return PATCH_OK;
}

/* Writes the next byte, and moves the window on by one. */
static int write_next(patch_applier *applier, uint8_t byte) {
  uint32_t position = applier->position, ahead = bytes_ahead(applier);
  if (!write_flash(applier, position, byte)) return 0;
  applier->position++;
  if (position >= applier->old_size || ahead >= applier->old_size - position) return 1;
  return read_flash(applier, position + ahead, slot(applier, position + ahead));
}

static patch_status run_operation(patch_applier *applier, const operation *op) {
  uint32_t i;
  for (i = 0; i < op->length; i++) {
    uint8_t byte = op->literal ? op->literal[i] : *slot(applier, op->source + i);
    if (!write_next(applier, byte)) return PATCH_FLASH_FAILED;
  }
  return PATCH_OK;
}

/* A write can't be undone, so all of a chunk's operations are checked before the first is run. */
static patch_status take_operations(patch_applier *applier, reader payload) {
  reader unchecked = payload;
  uint32_t position = applier->position;
  operation op;
  patch_status status = PATCH_OK;

  while (unchecked.next < unchecked.end) {
    status = read_operation(applier, position, &unchecked, &op);
    if (status != PATCH_OK) return status;
    position += op.length;
  }
  while (status == PATCH_OK && payload.next < payload.end) {
    status = read_operation(applier, applier->position, &payload, &op);
    if (status == PATCH_OK) status = run_operation(applier, &op);
  }
  return status;
}

void patch_init(patch_applier *applier, const patch_device *device) {
  applier->device = *device;
  applier->has_header = applier->has_flash_failed = 0;
  applier->chunk_checksum = applier->position = 0;
}

patch_status patch_feed(patch_applier *applier, const uint8_t *chunk, size_t size) {
  reader payload;
  const uint8_t *byte;
  uint32_t checksum = applier->chunk_checksum;
  patch_status status;

  if (applier->has_flash_failed) return PATCH_FLASH_FAILED;
  if (size > applier->device.chunk_size) return PATCH_DEVICE_TOO_SMALL;
  if (size < SIZE_BYTES + CHECKSUM_BYTES || size - SIZE_BYTES - CHECKSUM_BYTES != le16(chunk)) {
    return PATCH_DAMAGED_CHUNK;
  }
  payload.next = chunk + SIZE_BYTES;
  payload.end = chunk + size - CHECKSUM_BYTES;
  for (byte = chunk; byte < payload.end; byte++) checksum = add_to_checksum(checksum, *byte);
  if (checksum != le32(payload.end)) return PATCH_DAMAGED_CHUNK;

  status = applier->has_header ? take_operations(applier, payload) : take_header(applier, payload);
  if (status == PATCH_OK) applier->chunk_checksum = checksum;
  return status;
}

patch_status patch_finish(patch_applier *applier) {
  if (applier->has_flash_failed) return PATCH_FLASH_FAILED;
  if (!applier->has_header || applier->position != applier->new_size) return PATCH_INCOMPLETE;
  return check_flash(applier, applier->new_size, applier->new_checksum, PATCH_WRONG_NEW_IMAGE);
}
