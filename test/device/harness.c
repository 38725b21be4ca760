// harness OLD NEW PATCH WINDOW SPARE
//
// The device has SPARE more bytes of window, chunk and flash than the patch names. With none to
// spare, its driver collects pages, and otherwise it writes each byte at once.
//
// Runs the applier on its own, as firmware would, for what the command's session can't show: a
// flash that fails, and hostile chunks whose checksums are right. Each buffer has its exact size,
// so that a sanitizer sees any access outside it.
#include <assert.h>
#include <stdio.h>
#include <stdlib.h>
#include <string.h>
#include "patch_applier.h"

#define ERASED 0xff
#define PAGE_BYTES 16
#define PASS_COUNT_AT 6

typedef struct { uint8_t *data; size_t size; } Buffer;
typedef struct {
  Buffer bytes;
  long accesses, writes, failing_access, passes_ended;
  uint8_t page[PAGE_BYTES];
  size_t page_start, page_size;  // The writes that are held back.
} Flash;

static Buffer old_image, new_image, patch;
static uint32_t window_size, spare;
static long pass_count;

static Buffer read_file(const char *path) {
  FILE *file = fopen(path, "rb");
  assert(file && fseek(file, 0, SEEK_END) == 0);
  Buffer buffer = {.size = (size_t)ftell(file)};
  buffer.data = malloc(buffer.size);
  rewind(file);
  assert(fread(buffer.data, 1, buffer.size, file) == buffer.size && fclose(file) == 0);
  return buffer;
}

static int read_flash(void *context, uint32_t offset, uint8_t *byte) {
  Flash *flash = context;
  if (++flash->accesses == flash->failing_access) return -1;
  *byte = flash->bytes.data[offset];
  return 0;
}

static void write_page(Flash *flash) {
  memcpy(flash->bytes.data + flash->page_start, flash->page, flash->page_size);
  flash->page_start += flash->page_size;
  flash->page_size = 0;
}

static int write_flash(void *context, uint32_t offset, uint8_t byte) {
  Flash *flash = context;
  if (++flash->accesses == flash->failing_access) return -1;
  assert(offset == flash->page_start + flash->page_size && offset < flash->bytes.size);
  flash->writes++;
  flash->page[flash->page_size++] = byte;
  if (spare > 0 || flash->page_size == PAGE_BYTES) write_page(flash);
  return 0;
}

static int end_pass(void *context) {
  Flash *flash = context;
  if (++flash->accesses == flash->failing_access) return -1;
  write_page(flash);
  flash->page_start = 0;
  flash->passes_ended++;
  return 0;
}

// Gives the chunk a right checksum, and returns it.
static uint32_t sign(uint8_t *chunk, size_t size, uint32_t previous) {
  uint32_t state = ~previous;
  for (size_t i = 0; i < size - 4; i++) {
    state ^= chunk[i];
    for (int bit = 0; bit < 8; bit++) state = state & 1 ? (state >> 1) ^ 0xedb88320 : state >> 1;
  }
  for (int i = 0; i < 4; i++) chunk[size - 4 + i] = (uint8_t)(~state >> 8 * i);
  return ~state;
}

// Fails the given access to the flash, and replaces the given byte of the patch. 0 means neither.
static patch_status run_update(long failing_access, size_t spoiled_at, uint8_t spoiled_byte) {
  size_t larger_size = old_image.size > new_image.size ? old_image.size : new_image.size;
  size_t flash_size = larger_size + spare;
  Flash flash = {.bytes = {malloc(flash_size), flash_size}, .failing_access = failing_access};
  memset(flash.bytes.data, ERASED, flash_size);
  memcpy(flash.bytes.data, old_image.data, old_image.size);
  patch_device device = {
    read_flash, write_flash, &flash, (uint32_t)flash_size,
    malloc(window_size + spare), window_size + spare, (uint16_t)(64 + spare),
    spare > 0 && pass_count == 1 ? NULL : end_pass,
  };
  patch_applier applier = {0};
  patch_init(&applier, &device);

  uint32_t checksum = 0;
  for (size_t at = 0, size; at < patch.size; at += size) {
    size = patch.data[at] + 256u * patch.data[at + 1] + 6;
    uint8_t *chunk = memcpy(malloc(size), patch.data + at, size);
    if (spoiled_at > 0 && at <= spoiled_at && spoiled_at < at + size) chunk[spoiled_at - at] = spoiled_byte;
    checksum = sign(chunk, size, checksum);

    long writes_before = flash.writes, passes_before = flash.passes_ended;
    patch_applier before;
    memcpy(&before, &applier, sizeof applier);
    patch_status status = patch_feed(&applier, chunk, size);
    if (status != PATCH_OK && status != PATCH_FLASH_FAILED) {
      assert(flash.writes == writes_before && memcmp(&before, &applier, sizeof applier) == 0);
      assert(flash.passes_ended == passes_before);
    }
    free(chunk);
  }

  patch_status status = patch_finish(&applier);
  if (status == PATCH_OK) {
    assert(memcmp(flash.bytes.data, new_image.data, new_image.size) == 0);
    assert(flash.passes_ended == (device.end_pass ? pass_count : 0));

    // The flash after the new image, or with several passes after the larger one, is as it was.
    for (size_t at = pass_count == 1 ? new_image.size : larger_size; at < flash_size; at++) {
      assert(flash.bytes.data[at] == (at < old_image.size ? old_image.data[at] : ERASED));
    }
  }

  // A failure is always reported, and the flash is left alone after it.
  int has_failed = failing_access > 0 && flash.accesses >= failing_access;
  assert(has_failed == (status == PATCH_FLASH_FAILED));
  if (has_failed) assert(flash.accesses == failing_access);

  free(flash.bytes.data);
  free(device.window);
  return status;
}

int main(int count, char **arguments) {
  assert(count == 6);
  old_image = read_file(arguments[1]);
  new_image = read_file(arguments[2]);
  patch = read_file(arguments[3]);
  window_size = (uint32_t)atoi(arguments[4]);
  spare = (uint32_t)atoi(arguments[5]);
  pass_count = memcmp(patch.data + 2, "WBPM", 4) == 0 ? patch.data[PASS_COUNT_AT] : 1;

  assert(run_update(0, 0, 0) == PATCH_OK);

  long failing_access = 1;
  while (run_update(failing_access, 0, 0) != PATCH_OK) failing_access++;

  for (size_t at = 1; at < patch.size; at++) {
    for (int byte = 0; byte < 256; byte++) {
      // A lower count, with new checksums, is a valid patch to an earlier image. That's forgery.
      if (at == PASS_COUNT_AT && 2 <= byte && byte < pass_count) continue;
      run_update(0, at, (uint8_t)byte);
    }
  }
  return 0;
}
