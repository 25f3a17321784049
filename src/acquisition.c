// Holds a run's events, and serves them to acquisition.stet.
//
// A run is a file of signed 64-bit little-endian timestamps. If it has tubes, the top 8 bits of each
// are a tube's number instead. The buffer is a read-only mapping of that file, so it may be larger
// than memory, and nothing here changes after it's opened.
// cc:
#include <errno.h>
#include <fcntl.h>
#include <stdlib.h>
#include <string.h>
#include <sys/mman.h>
#include <sys/stat.h>
#include <unistd.h>
#include "stet.h"

_Static_assert(__BYTE_ORDER__ == __ORDER_LITTLE_ENDIAN__, "timestamps are served as they're stored");

struct EventBuffer {
  int64_t *timestamps;  // NULL if there are none, since an empty file can't be mapped.
  int64_t size;
  int64_t time_bits;  // The mask that leaves out any tube's number.
};

static int64_t time_at(const EventBuffer *buffer, int64_t at) {
  return buffer->timestamps[at] & buffer->time_bits;
}

static void acquisition_free_EventBuffer(EventBuffer *self) {
  if (self->timestamps) munmap(self->timestamps, self->size * sizeof(int64_t));
  free(self);
}

// Fills in an empty buffer. Returns NULL, or else what's wrong.
static const char *map_run(int file, EventBuffer *buffer) {
  struct stat status;
  if (fstat(file, &status) != 0) return strerror(errno);
  if (!S_ISREG(status.st_mode)) return "it isn't a regular file";
  if (status.st_size % sizeof(int64_t) != 0) return "it isn't a whole number of 8-byte timestamps";
  if (status.st_size == 0) return NULL;

  void *mapping = mmap(NULL, status.st_size, PROT_READ, MAP_SHARED, file, 0);
  if (mapping == MAP_FAILED) return strerror(errno);
  buffer->timestamps = mapping;
  buffer->size = status.st_size / sizeof(int64_t);

  // A negative timestamp anywhere else is out of order.
  return time_at(buffer, 0) < 0 ? "its first timestamp is negative" : NULL;
}

// Returns a path's own bytes, for the caller to free. Stet passes a path as text, in which a byte
// that isn't UTF-8 is escaped as the character U+10FE00 plus that byte (system.decode_file_name).
static char *unescape_path(Text path) {
  char *bytes = malloc(path.size + 1), *end = bytes;
  if (!bytes) abort();
  for (const char *next = path.data; *next;) {
    if (strncmp(next, "\xF4\x8F\xBA", 3) == 0 || strncmp(next, "\xF4\x8F\xBB", 3) == 0) {
      *end++ = (next[2] & 0x03) << 6 | (next[3] & 0x3F);
      next += 4;
    } else {
      *end++ = *next++;
    }
  }

  *end = 0;
  return bytes;
}

static StetOutcome open_run(Text run, int64_t time_bits, StetOutcome ok(EventBuffer *result)) {
  char *path = unescape_path(run);
  int file = open(path, O_RDONLY | O_NONBLOCK);  // A named pipe would block otherwise.
  int error = errno;
  free(path);
  if (file < 0) return stet_fail("%s", strerror(error));

  EventBuffer *buffer = calloc(1, sizeof *buffer);
  if (!buffer) abort();
  buffer->time_bits = time_bits;
  const char *problem = map_run(file, buffer);
  close(file);
  if (!problem) return ok(buffer);

  acquisition_free_EventBuffer(buffer);
  return stet_fail("%s", problem);
}

static StetOutcome acquisition_EventBuffer_open(Text run, StetOutcome ok(EventBuffer *result)) {
  return open_run(run, ~INT64_C(0), ok);
}

static StetOutcome acquisition_EventBuffer_open_tubes(Text run,
                                                      StetOutcome ok(EventBuffer *result)) {
  return open_run(run, (INT64_C(1) << 56) - 1, ok);
}

static int64_t acquisition_EventBuffer_size(EventBuffer *self) { return self->size; }

static IntOrNone acquisition_EventBuffer_find_disorder(EventBuffer *self) {
  for (int64_t at = 1; at < self->size; at++) {
    if (time_at(self, at) < time_at(self, at - 1)) return (IntOrNone){true, at};
  }
  return (IntOrNone){.is_some = false};
}

static IntList acquisition_EventBuffer_window(EventBuffer *self, int64_t start, int64_t size,
                                              int64_t earliest) {
  (void)earliest;  // The caller checks the answer against this.
  if (start > self->size || size > self->size - start) abort();
  return (IntList){size > 0 ? self->timestamps + start : NULL, size};
}

static U64List acquisition_EventBuffer_tube_window(EventBuffer *self, int64_t start, int64_t size,
                                                   int64_t earliest) {
  IntList window = acquisition_EventBuffer_window(self, start, size, earliest);
  return (U64List){(uint64_t *)window.data, window.size};
}
