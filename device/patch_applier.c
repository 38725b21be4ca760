/* The window is a ring. It holds the old image from window_size / 2 bytes behind the write position
 * up to the rest of its size ahead, and old byte i is in slot i % window_size. Each pass has its own
 * old and new image. */
#include "patch_applier.h"

#define SIZE_BYTES 2
#define CHECKSUM_BYTES 4
#define MIN_CHUNK_BYTES 32
#define BLOCK_BYTES 64
#define DIGEST_BYTES 32

/* Where the header's fields begin, after the four bytes that name the format. */
#define CHUNK_SIZE_AT 4
#define WINDOW_AT 6
#define OLD_SIZE_AT 10
#define OLD_DIGEST_AT 14
#define NEW_SIZE_AT 46
#define NEW_DIGEST_AT 50

/* The same for the chunk that opens a patch of several passes. */
#define PASS_COUNT_AT 4
#define MAX_IMAGE_SIZE_AT 5
#define OPENING_BYTES 9
#define MAX_PASSES 32

typedef struct {
  const uint8_t *next, *end;
} reader;

typedef struct {
  uint32_t length;
  uint32_t source;        /* Where a copy starts in the old image. */
  const uint8_t *literal; /* An insert's bytes, or NULL for a copy. */
} operation;

static uint32_t le16(const uint8_t *bytes) { return bytes[0] | (uint32_t)bytes[1] << 8; }
static uint32_t le32(const uint8_t *bytes) { return le16(bytes) | le16(bytes + 2) << 16; }

/* CRC-32, a bit at a time, since a table would take up flash. */
static uint32_t add_to_checksum(uint32_t checksum, uint8_t byte) {
  uint32_t state = ~checksum ^ byte;
  int bit;
  for (bit = 0; bit < 8; bit++) state = (state >> 1) ^ ((state & 1) * UINT32_C(0xedb88320));
  return ~state;
}

/* SHA-256, from FIPS 180-4. An image can't be named by a CRC, which is blind to any part of it that's
 * followed by that part's own CRC. */
typedef struct {
  uint32_t state[8];
  uint32_t block[16]; /* The bytes that aren't in the state yet, as big-endian words. */
  unsigned block_size;
} sha256;

static const uint32_t sha256_start[8] = {
  0x6a09e667, 0xbb67ae85, 0x3c6ef372, 0xa54ff53a, 0x510e527f, 0x9b05688c, 0x1f83d9ab, 0x5be0cd19
};

static const uint32_t sha256_rounds[64] = {
  0x428a2f98, 0x71374491, 0xb5c0fbcf, 0xe9b5dba5, 0x3956c25b, 0x59f111f1, 0x923f82a4, 0xab1c5ed5,
  0xd807aa98, 0x12835b01, 0x243185be, 0x550c7dc3, 0x72be5d74, 0x80deb1fe, 0x9bdc06a7, 0xc19bf174,
  0xe49b69c1, 0xefbe4786, 0x0fc19dc6, 0x240ca1cc, 0x2de92c6f, 0x4a7484aa, 0x5cb0a9dc, 0x76f988da,
  0x983e5152, 0xa831c66d, 0xb00327c8, 0xbf597fc7, 0xc6e00bf3, 0xd5a79147, 0x06ca6351, 0x14292967,
  0x27b70a85, 0x2e1b2138, 0x4d2c6dfc, 0x53380d13, 0x650a7354, 0x766a0abb, 0x81c2c92e, 0x92722c85,
  0xa2bfe8a1, 0xa81a664b, 0xc24b8b70, 0xc76c51a3, 0xd192e819, 0xd6990624, 0xf40e3585, 0x106aa070,
  0x19a4c116, 0x1e376c08, 0x2748774c, 0x34b0bcb5, 0x391c0cb3, 0x4ed8aa4a, 0x5b9cca4f, 0x682e6ff3,
  0x748f82ee, 0x78a5636f, 0x84c87814, 0x8cc70208, 0x90befffa, 0xa4506ceb, 0xbef9a3f7, 0xc67178f2
};

static uint32_t rotate(uint32_t word, int bits) { return word >> bits | word << (32 - bits); }

/* The block's own words hold the last 16 of the schedule, to save RAM. */
static void sha256_compress(sha256 *hash) {
  uint32_t *state = hash->state, *words = hash->block;
  uint32_t a = state[0], b = state[1], c = state[2], d = state[3];
  uint32_t e = state[4], f = state[5], g = state[6], h = state[7];
  unsigned i;

  for (i = 0; i < 64; i++) {
    uint32_t first, second;
    if (i >= 16) {
      uint32_t early = words[(i - 15) % 16], late = words[(i - 2) % 16];
      words[i % 16] += (rotate(early, 7) ^ rotate(early, 18) ^ (early >> 3)) + words[(i - 7) % 16] +
                       (rotate(late, 17) ^ rotate(late, 19) ^ (late >> 10));
    }
    first = h + (rotate(e, 6) ^ rotate(e, 11) ^ rotate(e, 25)) + ((e & f) ^ (~e & g)) +
            sha256_rounds[i] + words[i % 16];
    second = (rotate(a, 2) ^ rotate(a, 13) ^ rotate(a, 22)) + ((a & b) ^ (a & c) ^ (b & c));
    h = g, g = f, f = e, e = d + first;
    d = c, c = b, b = a, a = first + second;
  }
  state[0] += a, state[1] += b, state[2] += c, state[3] += d;
  state[4] += e, state[5] += f, state[6] += g, state[7] += h;
}

static void sha256_init(sha256 *hash) {
  int i;
  for (i = 0; i < 8; i++) hash->state[i] = sha256_start[i];
  hash->block_size = 0;
}

static void sha256_add(sha256 *hash, uint8_t byte) {
  uint32_t *word = &hash->block[hash->block_size / 4];
  *word = hash->block_size % 4 == 0 ? byte : *word << 8 | byte;
  hash->block_size = (hash->block_size + 1) % BLOCK_BYTES;
  if (hash->block_size == 0) sha256_compress(hash);
}

/* Ends a hash to which `size` bytes have been added, and says whether it has this digest. */
static int sha256_ends_as(sha256 *hash, uint32_t size, const uint8_t *digest) {
  int i;
  sha256_add(hash, 0x80);
  while (hash->block_size != BLOCK_BYTES - 8) sha256_add(hash, 0);
  hash->block[14] = size >> 29; /* The size in bits takes two words. */
  hash->block[15] = size << 3;
  sha256_compress(hash);

  for (i = 0; i < DIGEST_BYTES; i++) {
    if (digest[i] != (uint8_t)(hash->state[i / 4] >> (24 - 8 * (i % 4)))) return 0;
  }
  return 1;
}

static uint32_t bytes_behind(const patch_applier *applier) { return applier->window_size / 2; }

/* This counts the byte at the write position, so each byte is in RAM before it's overwritten. */
static uint32_t bytes_ahead(const patch_applier *applier) {
  return applier->window_size - bytes_behind(applier);
}

static uint8_t *slot(const patch_applier *applier, uint32_t offset) {
  return &applier->device.window[offset % applier->window_size];
}

static int read_flash(patch_applier *applier, uint32_t offset, uint8_t *byte) {
  if (applier->device.read(applier->device.context, offset, byte) != 0) applier->has_flash_failed = 1;
  return !applier->has_flash_failed;
}

static int write_flash(patch_applier *applier, uint32_t offset, uint8_t byte) {
  if (applier->device.write(applier->device.context, offset, byte) != 0) applier->has_flash_failed = 1;
  return !applier->has_flash_failed;
}

static patch_status check_flash(patch_applier *applier, uint32_t size, const uint8_t *digest,
                                patch_status if_different) {
  uint32_t offset;
  sha256 hash;
  sha256_init(&hash);
  for (offset = 0; offset < size; offset++) {
    uint8_t byte;
    if (!read_flash(applier, offset, &byte)) return PATCH_FLASH_FAILED;
    sha256_add(&hash, byte);
  }
  return sha256_ends_as(&hash, size, digest) ? PATCH_OK : if_different;
}

static int has_header(const patch_applier *applier) { return applier->header_size == PATCH_HEADER_BYTES; }

/* Says whether these four bytes are "WBP" and then this letter. */
static int names_format(const uint8_t *bytes, uint8_t letter) {
  return bytes[0] == 'W' && bytes[1] == 'B' && bytes[2] == 'P' && bytes[3] == letter;
}

/* Only a patch's first chunk can be an opening one. */
static int is_opening(const patch_applier *applier, reader payload) {
  return applier->pass_count == 1 && applier->header_size == 0 &&
         payload.end - payload.next == OPENING_BYTES && names_format(payload.next, 'M');
}

static patch_status take_opening(patch_applier *applier, const uint8_t *opening) {
  uint8_t pass_count = opening[PASS_COUNT_AT];
  uint32_t max_image_size = le32(opening + MAX_IMAGE_SIZE_AT);

  if (pass_count < 2 || pass_count > MAX_PASSES) return PATCH_BAD_HEADER;
  if (max_image_size > applier->device.flash_size) return PATCH_DEVICE_TOO_SMALL;
  applier->pass_count = pass_count;
  applier->max_image_size = max_image_size;
  return PATCH_OK;
}

/* Checks that a whole header is meant for this device, and only then fills the window. */
static patch_status start_pass(patch_applier *applier, const uint8_t *header) {
  const patch_device *device = &applier->device;
  uint16_t chunk_size = (uint16_t)le16(header + CHUNK_SIZE_AT);
  uint32_t window_size = le32(header + WINDOW_AT);
  uint32_t old_size = le32(header + OLD_SIZE_AT), new_size = le32(header + NEW_SIZE_AT);
  uint32_t offset;
  patch_status status;

  if (window_size == 0) return PATCH_BAD_HEADER;

  /* No pass may need more than the device was found to have before it wrote anything. */
  if (old_size > applier->max_image_size || new_size > applier->max_image_size) return PATCH_BAD_HEADER;
  if (applier->passes_ended > 0 && (window_size != applier->window_size || chunk_size != applier->chunk_size)) {
    return PATCH_BAD_HEADER;
  }

  if (chunk_size > device->chunk_size || window_size > device->window_size || new_size > device->flash_size) {
    return PATCH_DEVICE_TOO_SMALL;
  }
  if (old_size > device->flash_size) return PATCH_WRONG_OLD_IMAGE;
  status = check_flash(applier, old_size, header + OLD_DIGEST_AT, PATCH_WRONG_OLD_IMAGE);
  if (status != PATCH_OK) return status;

  applier->chunk_size = chunk_size;
  applier->window_size = window_size;
  applier->old_size = old_size;
  applier->new_size = new_size;
  for (offset = 0; offset < bytes_ahead(applier) && offset < old_size; offset++) {
    if (!read_flash(applier, offset, slot(applier, offset))) return PATCH_FLASH_FAILED;
  }
  return PATCH_OK;
}

/* Takes the next piece of the header. It's added to a copy, so that a refusal changes nothing. */
static patch_status take_header(patch_applier *applier, reader payload) {
  uint8_t header[PATCH_HEADER_BYTES];
  uint32_t piece_size = (uint32_t)(payload.end - payload.next);
  uint32_t size = applier->header_size + piece_size;
  uint32_t chunk_size = SIZE_BYTES + piece_size + CHECKSUM_BYTES, full_size, i;

  if (size < WINDOW_AT || size > PATCH_HEADER_BYTES) return PATCH_BAD_HEADER;
  for (i = 0; i < size; i++) header[i] = i < applier->header_size ? applier->header[i] : *payload.next++;
  if (!names_format(header, '2')) return PATCH_BAD_HEADER;

  /* Each of the header's chunks is full, but for the last. */
  full_size = le16(header + CHUNK_SIZE_AT);
  if (full_size < MIN_CHUNK_BYTES || chunk_size > full_size) return PATCH_BAD_HEADER;
  if (size < PATCH_HEADER_BYTES && chunk_size < full_size) return PATCH_BAD_HEADER;

  if (size == PATCH_HEADER_BYTES) {
    patch_status status = start_pass(applier, header);
    if (status != PATCH_OK) return status;
  }
  for (i = applier->header_size; i < size; i++) applier->header[i] = header[i];
  applier->header_size = size;
  return PATCH_OK;
}

/* No number in a patch has more than 33 bits, so five bytes are enough. */
static int read_varint(reader *input, int64_t *number) {
  int bits;
  *number = 0;
  for (bits = 0; bits < 35 && input->next < input->end; bits += 7) {
    uint8_t byte = *input->next++;
    *number |= (int64_t)(byte & 0x7f) << bits;
    if (byte < 0x80) return 1;
  }
  return 0;
}

/* Reads an operation that would write at this position, and checks that it's safe to run. */
static patch_status read_operation(const patch_applier *applier, uint32_t position, reader *input,
                                   operation *op) {
  int64_t tag, length, zigzag, shift, source;

  if (!read_varint(input, &tag)) return PATCH_BAD_OPERATION;
  length = tag / 2;
  if (length == 0 || length > applier->new_size - position) return PATCH_BAD_OPERATION;
  op->length = (uint32_t)length;

  if (tag % 2 == 0) {
    if (length > input->end - input->next) return PATCH_BAD_OPERATION;
    op->source = 0;
    op->literal = input->next;
    input->next += op->length;
    return PATCH_OK;
  }

  if (!read_varint(input, &zigzag)) return PATCH_BAD_OPERATION;
  shift = zigzag % 2 == 0 ? zigzag / 2 : -(zigzag / 2) - 1;
  source = position + shift;
  if (-shift > bytes_behind(applier) || shift >= bytes_ahead(applier)) return PATCH_OUTSIDE_WINDOW;
  if (source < 0 || source + length > applier->old_size) return PATCH_OUTSIDE_WINDOW;
  op->source = (uint32_t)source;
  op->literal = NULL;
  return PATCH_OK;
}

/* Writes the next byte, and moves the window on by one. */
static int write_next(patch_applier *applier, uint8_t byte) {
  uint32_t position = applier->position, ahead = bytes_ahead(applier);
  if (!write_flash(applier, position, byte)) return 0;
  applier->position++;
  if (position >= applier->old_size || ahead >= applier->old_size - position) return 1;
  return read_flash(applier, position + ahead, slot(applier, position + ahead));
}

static patch_status run_operation(patch_applier *applier, const operation *op) {
  uint32_t i;
  for (i = 0; i < op->length; i++) {
    uint8_t byte = op->literal ? op->literal[i] : *slot(applier, op->source + i);
    if (!write_next(applier, byte)) return PATCH_FLASH_FAILED;
  }
  return PATCH_OK;
}

/* A write can't be undone, so all of a chunk's operations are checked before the first is run. */
static patch_status take_operations(patch_applier *applier, reader payload) {
  reader unchecked = payload;
  uint32_t position = applier->position;
  operation op;
  patch_status status = PATCH_OK;

  while (unchecked.next < unchecked.end) {
    status = read_operation(applier, position, &unchecked, &op);
    if (status != PATCH_OK) return status;
    position += op.length;
  }
  while (status == PATCH_OK && payload.next < payload.end) {
    status = read_operation(applier, applier->position, &payload, &op);
    if (status == PATCH_OK) status = run_operation(applier, &op);
  }
  return status;
}

/* Tells the firmware, once, if the pass has written all of its image. The last pass keeps its
 * header, for patch_finish. Any chunk after it is read as operations, which have no room. */
static patch_status end_pass_if_whole(patch_applier *applier) {
  const patch_device *device = &applier->device;
  if (applier->passes_ended == applier->pass_count) return PATCH_OK;
  if (!has_header(applier) || applier->position != applier->new_size) return PATCH_OK;

  if (device->end_pass && device->end_pass(device->context) != 0) {
    applier->has_flash_failed = 1;
    return PATCH_FLASH_FAILED;
  }
  applier->passes_ended++;
  if (applier->passes_ended < applier->pass_count) applier->header_size = applier->position = 0;
  return PATCH_OK;
}

void patch_init(patch_applier *applier, const patch_device *device) {
  applier->device = *device;
  applier->has_flash_failed = 0;
  applier->pass_count = 1;
  applier->passes_ended = 0;
  applier->max_image_size = UINT32_C(0xffffffff);
  applier->header_size = applier->chunk_checksum = applier->position = 0;
}

patch_status patch_feed(patch_applier *applier, const uint8_t *chunk, size_t size) {
  reader payload;
  const uint8_t *byte;
  uint32_t checksum = applier->chunk_checksum;
  patch_status status;

  if (applier->has_flash_failed) return PATCH_FLASH_FAILED;
  if (size > applier->device.chunk_size) return PATCH_DEVICE_TOO_SMALL;
  if (size < SIZE_BYTES + CHECKSUM_BYTES || size - SIZE_BYTES - CHECKSUM_BYTES != le16(chunk)) {
    return PATCH_DAMAGED_CHUNK;
  }
  payload.next = chunk + SIZE_BYTES;
  payload.end = chunk + size - CHECKSUM_BYTES;
  for (byte = chunk; byte < payload.end; byte++) checksum = add_to_checksum(checksum, *byte);
  if (checksum != le32(payload.end)) return PATCH_DAMAGED_CHUNK;

  if (is_opening(applier, payload)) status = take_opening(applier, payload.next);
  else status = has_header(applier) ? take_operations(applier, payload) : take_header(applier, payload);
  if (status != PATCH_OK) return status;
  applier->chunk_checksum = checksum;
  return end_pass_if_whole(applier);
}

patch_status patch_finish(patch_applier *applier) {
  if (applier->has_flash_failed) return PATCH_FLASH_FAILED;
  if (applier->passes_ended < applier->pass_count) return PATCH_INCOMPLETE;
  return check_flash(applier, applier->new_size, applier->header + NEW_DIGEST_AT, PATCH_WRONG_NEW_IMAGE);
}
