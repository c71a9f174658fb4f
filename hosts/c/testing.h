// What all the tests in C share.
//
// test_edits.c and test_library.c stand for callers from before there were longer entries, so this may
// only use what the library had then.
#pragma once
#include <stdio.h>
#include <stdlib.h>
#include <string.h>
#include "nearword.h"

#define EXPECT(condition) ((condition) ? (void)0 : fail(__FILE__, __LINE__, #condition))
#define COUNT(array) (sizeof(array) / sizeof *(array))

// The round that `run_rounds` is in, or -1 outside it.
static int current_round = -1;

static inline _Noreturn void fail(const char *file, int line, const char *condition) {
  printf("FAILED at %s:%d", file, line);
  if (current_round >= 0) printf(", in round %d", current_round);
  printf(": %s\n", condition);
  exit(1);
}

// Repeats a test that draws its input, so that a failure says which round it was in.
static inline void run_rounds(int count, void run_round(void)) {
  for (current_round = 0; current_round < count; current_round++) run_round();
  current_round = -1;
}

// Draws a number. Each run of a program draws the same ones. It's for one thread only.
static inline uint32_t below(uint32_t end) {
  static unsigned seed = 1;
  return rand_r(&seed) % end;
}

static inline uint64_t least(uint64_t a, uint64_t b) { return a < b ? a : b; }

static inline bool is_text(nearword_Text text, const char *wanted) {
  return text.size == strlen(wanted) && memcmp(text.data, wanted, text.size) == 0;
}

static inline nearword_Answer answer_with(const char *word) {
  return (nearword_Answer){.kind = nearword_Answer_word, .word = {(uint8_t *)word, strlen(word), 0}};
}
