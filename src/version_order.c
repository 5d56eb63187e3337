// The C side of version_order.stet.
// cc: -D_GNU_SOURCE
#include <stdlib.h>
#include <string.h>
#include "stet.h"

static int64_t version_order_compare(Text a, Text b) { return strverscmp(a.data, b.data); }

typedef struct { const char *name; size_t position; } Entry;

static int compare_entries(const void *a, const void *b) {
  return strverscmp(((const Entry *)a)->name, ((const Entry *)b)->name);
}

static IntList version_order_ranks(TextList names) {
  if (names.size == 0) return (IntList){0};

  Entry *entries = stet_allocate(names.size * sizeof *entries);
  for (size_t i = 0; i < names.size; i++) entries[i] = (Entry){names.data[i].data, i};
  qsort(entries, names.size, sizeof *entries, compare_entries);

  int64_t *ranks = stet_allocate(names.size * sizeof *ranks);
  for (size_t i = 0; i < names.size; i++) ranks[entries[i].position] = (int64_t)i;
  return (IntList){ranks, names.size};
}
