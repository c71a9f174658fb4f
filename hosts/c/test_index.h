// A sorted index for the tests to search, and the words of the large one. Like testing.h, this may only
// use what the library had before there were longer entries.
#pragma once
#include "testing.h"

// A word has room for this many letters of two bytes.
enum { MAX_LETTERS = 12, WORD_ROOM = 2 * MAX_LETTERS + 1 };

typedef struct { char (*words)[WORD_ROOM]; size_t count; } Index;

static inline int compare_words(const void *a, const void *b) { return strcmp(a, b); }

// Puts words in strcmp's order, with no repeats. The index uses their memory.
static inline Index index_of(char (*words)[WORD_ROOM], size_t count) {
  qsort(words, count, sizeof *words, compare_words);
  Index index = {words, 0};
  for (size_t i = 0; i < count; i++) {
    if (i == 0 || strcmp(words[i], words[index.count - 1]) != 0) memmove(words[index.count++], words[i], WORD_ROOM);
  }

  return index;
}

// Makes up about this many words, and always the same ones. The alphabet's first half is the more common,
// and each letter takes two bytes. The caller frees `words`.
static inline Index large_index(size_t count) {
  static const char alphabet[] = "абвгдеёжзийклмноөпрстуүфхцчшщъыьэюя";
  char (*words)[WORD_ROOM] = calloc(count, sizeof *words);
  EXPECT(words);
  unsigned seed = 1;
  for (size_t i = 0; i < count; i++) {
    int size = 3 + rand_r(&seed) % (MAX_LETTERS - 2);
    for (int at = 0; at < size; at++) {
      int choices = rand_r(&seed) % 4 ? 17 : 35;
      memcpy(&words[i][2 * at], &alphabet[2 * (rand_r(&seed) % choices)], 2);
    }
  }

  return index_of(words, count);
}

// Like an index on disk, this puts each answer in the same buffer.
typedef struct { const Index *index; char buffer[WORD_ROOM]; size_t seeks; } Cursor;

// Its context is a Cursor.
static inline nearword_Answer seek_index(void *context, nearword_Str key) {
  Cursor *cursor = context;
  const Index *index = cursor->index;
  cursor->seeks++;
  size_t low = 0, high = index->count;
  while (low < high) {
    size_t middle = low + (high - low) / 2;
    if (strncmp(index->words[middle], key.data, key.size) < 0) low = middle + 1;
    else high = middle;
  }

  if (low == index->count) return (nearword_Answer){.kind = nearword_Answer_end};
  return answer_with(strcpy(cursor->buffer, index->words[low]));
}
