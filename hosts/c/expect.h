// What the test programs share.
#pragma once
#include <stdbool.h>
#include <stdio.h>
#include <stdlib.h>
#include <string.h>
#include "reservoir.h"

// Ends a test program at the first condition that's false.
#define EXPECT(condition) expect(condition, #condition, __FILE__, __LINE__)

static inline void expect(bool is_true, const char *text, const char *file, int line) {
  if (is_true) return;
  fprintf(stderr, "%s:%d: failed: %s\n", file, line, text);
  exit(1);
}

static inline bool has_message(const reservoir_Problem *problem, const char *expected) {
  reservoir_Text text = reservoir_Problem_message(problem);
  bool is_same = text.size == strlen(expected) && memcmp(text.data, expected, text.size) == 0;
  reservoir_drop_Text(&text);
  return is_same;
}
