// Tests what only a caller in C shows: whose memory is whose, threads, and an index of real size.
#define _POSIX_C_SOURCE 200809L
#include <pthread.h>
#include <stdio.h>
#include <stdlib.h>
#include <string.h>
#include <time.h>
#include "nearword.h"
#include "test_index.h"
#include "testing.h"

typedef nearword_SuggestionListOrSearchError Found;

enum { THREADS = 4, QUERIES = 40, SUGGESTIONS = 10 };

static const nearword_Costs costs = {.insertion = 9, .deletion = 11, .replacement = 10};
static const nearword_Substitution table[] = {{U'о', U'ө', 2}, {U'у', U'ү', 3}};

static nearword_Prices prices;
static Index large;

static Found search(const char *query, uint32_t max_cost, uint32_t count, nearword_search_seek seek, void *context) {
  nearword_Limits limits = {.max_cost = max_cost, .max_suggestions = count};
  return nearword_search(&prices, (nearword_Bytes){(const uint8_t *)query, strlen(query)}, &limits, seek, context);
}

// Gives the words of a list in turn, whatever the key, and can't be read after them.
static nearword_Answer seek_script(void *context, nearword_Str key) {
  (void)key;
  const char ***next = context;
  return **next ? answer_with(*(*next)++) : (nearword_Answer){.kind = nearword_Answer_unreadable};
}

// An index with one word.
static nearword_Answer seek_one(void *word, nearword_Str key) {
  return strncmp(word, key.data, key.size) >= 0 ? answer_with(word) : (nearword_Answer){.kind = nearword_Answer_end};
}

static void test_faulty_indexes(void) {
  Found found = search("ном", 20, 5, seek_script, &(const char **){(const char *[]){"ном", "нам", NULL}});
  EXPECT(found.kind == nearword_SuggestionListOrSearchError_failed);
  EXPECT(found.failed.kind == nearword_SearchError_out_of_order);
  EXPECT(is_text(found.failed.out_of_order.key, "ном\1"));
  EXPECT(is_text(found.failed.out_of_order.word, "нам"));
  nearword_drop_SearchError(&found.failed);

  found = search("ном", 20, 5, seek_script, &(const char **){(const char *[]){"ном", NULL}});
  EXPECT(found.kind == nearword_SuggestionListOrSearchError_failed);
  EXPECT(found.failed.kind == nearword_SearchError_unreadable_index);
}

// The error has its own copy of the word, since the index may reuse its buffer.
static void test_bad_text(void) {
  // These are "ном" in Windows-1251, half of a letter, an overlong "/", a surrogate, and U+110000.
  const char *samples[] = {"\xed\xee\xec", "\xd0", "\xc0\xaf", "\xed\xa0\x80", "\xf4\x90\x80\x80"};
  for (size_t i = 0; i < COUNT(samples); i++) {
    Cursor cursor = {.index = &large};
    Found found = search(samples[i], 20, 5, seek_index, &cursor);
    EXPECT(found.kind == nearword_SuggestionListOrSearchError_failed);
    EXPECT(found.failed.kind == nearword_SearchError_bad_query && cursor.seeks == 0);

    found = search("ном", 20, 5, seek_one, strcpy(cursor.buffer, samples[i]));
    memset(cursor.buffer, 0, sizeof cursor.buffer);
    EXPECT(found.kind == nearword_SuggestionListOrSearchError_failed);
    EXPECT(found.failed.kind == nearword_SearchError_bad_word);
    nearword_U8List word = found.failed.bad_word;
    EXPECT(word.size == strlen(samples[i]) && memcmp(word.data, samples[i], word.size) == 0);
    nearword_drop_SearchError(&found.failed);
  }
}

// These are half of a UTF-16 pair, the number after Unicode's last, and a byte from a signed char.
static void test_bad_letters(void) {
  const uint32_t samples[] = {0xd83d, 0x110000, (uint32_t)(signed char)0xd0};
  for (size_t i = 0; i < COUNT(samples); i++) {
    nearword_Substitution entries[] = {table[0], {U'у', samples[i], 2}};
    nearword_PricesOrPricesError made = nearword_Prices_new(&costs, (nearword_SubstitutionSlice){entries, 2});
    EXPECT(made.kind == nearword_PricesOrPricesError_failed);
    EXPECT(made.failed.kind == nearword_PricesError_not_a_letter && made.failed.not_a_letter == 1);
  }
}

// Puts a number in a table as the letter that's typed, and then as the one that's meant.
static void expect_accepted_just_if_letter(uint32_t number) {
  bool is_letter = number < 0xd800 || (number > 0xdfff && number <= 0x10ffff);
  uint32_t other = number == 'a' ? 'b' : 'a';
  nearword_Substitution entries[] = {{number, other, 2}, {other, number, 2}};
  for (size_t i = 0; i < 2; i++) {
    nearword_PricesOrPricesError made = nearword_Prices_new(&costs, (nearword_SubstitutionSlice){&entries[i], 1});
    EXPECT((made.kind == nearword_PricesOrPricesError_ok) == is_letter);
    if (is_letter) nearword_drop_Prices(&made.ok);
  }
}

// Tries every number up to twice Unicode's size, and a spread of the rest.
static void test_any_number_as_letter(void) {
  for (uint32_t number = 0; number < 0x220000; number++) expect_accepted_just_if_letter(number);
  for (uint32_t number = UINT32_MAX; number >= 0x220000; number -= 4099) expect_accepted_just_if_letter(number);
}

// Each letter of the large index takes two bytes.
static uint32_t plain_charge(const char *typed, const char *meant) {
  if (!memcmp(typed, meant, 2)) return 0;
  if (!memcmp(typed, "о", 2) && !memcmp(meant, "ө", 2)) return 2;
  if (!memcmp(typed, "у", 2) && !memcmp(meant, "ү", 2)) return 3;
  return costs.replacement;
}

static uint32_t plain_cost(const char *query, const char *word) {
  size_t typed = strlen(query) / 2, meant = strlen(word) / 2;
  uint32_t cell[MAX_LETTERS + 1][MAX_LETTERS + 1];
  for (size_t i = 0; i <= typed; i++) {
    for (size_t j = 0; j <= meant; j++) {
      cell[i][j] = i == 0 || j == 0 ? i * costs.deletion + j * costs.insertion
        : least(cell[i - 1][j - 1] + plain_charge(&query[2 * i - 2], &word[2 * j - 2]),
                least(cell[i - 1][j] + costs.deletion, cell[i][j - 1] + costs.insertion));
    }
  }

  return cell[typed][meant];
}

// Checks every word, and expects the same suggestions.
static void expect_closest(const char *query, uint32_t max_cost, nearword_SuggestionList found) {
  uint32_t *plain = malloc(large.count * sizeof *plain);
  EXPECT(plain);
  for (size_t i = 0; i < large.count; i++) plain[i] = plain_cost(query, large.words[i]);

  size_t rank = 0;
  for (uint32_t cost = 0; cost <= max_cost; cost++) {
    for (size_t i = 0; i < large.count && rank < SUGGESTIONS; i++) {
      if (plain[i] != cost) continue;
      EXPECT(rank < found.size && is_text(found.data[rank].word, large.words[i]) && found.data[rank].cost == cost);
      rank++;
    }
  }

  EXPECT(rank == found.size);
  free(plain);
}

static double thread_seconds(void) {
  struct timespec now;
  clock_gettime(CLOCK_THREAD_CPUTIME_ID, &now);
  return now.tv_sec + now.tv_nsec / 1e9;
}

typedef struct { unsigned seed; uint32_t max_cost; size_t seeks; double seconds; } Pupil;

// Searches for words of the index as a pupil without Ө and Ү would type them, some with a slip too.
static void *run_pupil(void *context) {
  Pupil *pupil = context;
  for (int i = 0; i < QUERIES / THREADS; i++) {
    char query[WORD_ROOM], *letter;
    strcpy(query, large.words[rand_r(&pupil->seed) % large.count]);
    while ((letter = strstr(query, "ө"))) memcpy(letter, "о", 2);
    while ((letter = strstr(query, "ү"))) memcpy(letter, "у", 2);
    if (i % 2) memcpy(&query[2 * (rand_r(&pupil->seed) % 3)], "ж", 2);

    Cursor cursor = {.index = &large};
    double start = thread_seconds();
    Found found = search(query, pupil->max_cost, SUGGESTIONS, seek_index, &cursor);
    pupil->seconds += thread_seconds() - start;
    pupil->seeks += cursor.seeks;

    EXPECT(found.kind == nearword_SuggestionListOrSearchError_ok);
    expect_closest(query, pupil->max_cost, found.ok);
    nearword_drop_SuggestionList(&found.ok);
  }

  return NULL;
}

// Several pupils search at once with the same prices. Returns the mean number of seeks.
static size_t test_pupils(uint32_t max_cost) {
  pthread_t threads[THREADS];
  Pupil pupils[THREADS];
  for (unsigned i = 0; i < THREADS; i++) {
    pupils[i] = (Pupil){.seed = i + 2, .max_cost = max_cost};
    EXPECT(pthread_create(&threads[i], NULL, run_pupil, &pupils[i]) == 0);
  }

  size_t seeks = 0;
  double seconds = 0;
  for (int i = 0; i < THREADS; i++) {
    pthread_join(threads[i], NULL);
    seeks += pupils[i].seeks;
    seconds += pupils[i].seconds;
  }

  printf("%zu words, max_cost %u: %zu seeks and %.3f ms a search\n", large.count, max_cost, seeks / QUERIES,
         1000 * seconds / QUERIES);
  return seeks / QUERIES;
}

// Makes a search of its own, with the same prices, before it looks at the key.
static nearword_Answer seek_after_searching(void *cursor, nearword_Str key) {
  Found inner = search("уул", 10, 1, seek_one, "үүл");
  EXPECT(inner.kind == nearword_SuggestionListOrSearchError_ok && inner.ok.size == 1 && inner.ok.data[0].cost == 6);
  nearword_drop_SuggestionList(&inner.ok);
  return seek_index(cursor, key);
}

static void test_search_inside_seek(void) {
  Found found = search("овол", 14, SUGGESTIONS, seek_after_searching, &(Cursor){.index = &large});
  EXPECT(found.kind == nearword_SuggestionListOrSearchError_ok && found.ok.size > 0);
  expect_closest("овол", 14, found.ok);
  nearword_drop_SuggestionList(&found.ok);
}

static void test_widest_limits(void) {
  Found found = search("овол", UINT32_MAX, UINT32_MAX, seek_index, &(Cursor){.index = &large});
  EXPECT(found.kind == nearword_SuggestionListOrSearchError_ok && found.ok.size == large.count);
  nearword_drop_SuggestionList(&found.ok);
}

static void test_long_word(size_t letters) {
  char *word = calloc(2 * letters + 1, 1);
  EXPECT(word);
  for (size_t at = 0; at < letters; at++) memcpy(&word[2 * at], "о", 2);
  char *query = strdup(word);
  EXPECT(query);
  memcpy(&word[2 * (letters / 2)], "ө", 2);

  Found found = search(query, 20, 1, seek_one, word);
  EXPECT(found.kind == nearword_SuggestionListOrSearchError_ok && found.ok.size == 1);
  nearword_Suggestion *only = &found.ok.data[0];
  EXPECT(is_text(only->word, word) && only->cost == 2);
  EXPECT(only->edits.size == 1 && only->edits.data[0].at == (int64_t)letters / 2);
  nearword_drop_SuggestionList(&found.ok);

  found = search(query, 20, SUGGESTIONS, seek_index, &(Cursor){.index = &large});
  EXPECT(found.kind == nearword_SuggestionListOrSearchError_ok && found.ok.size == 0);
  nearword_drop_SuggestionList(&found.ok);
  free(query);
  free(word);
}

// The argument is about how many words the index has, and how many letters the long word has.
int main(int argc, char **argv) {
  EXPECT(argc == 2);
  size_t size = strtoul(argv[1], NULL, 10);
  nearword_PricesOrPricesError made = nearword_Prices_new(&costs, (nearword_SubstitutionSlice){table, 2});
  EXPECT(made.kind == nearword_PricesOrPricesError_ok);
  prices = made.ok;
  large = large_index(size);

  test_faulty_indexes();
  test_bad_text();
  test_bad_letters();
  test_any_number_as_letter();

  // There's room for no ordinary edits, for one and for two. Each allows any of the 35 letters, so it
  // multiplies the prefixes that can match, and so the seeks, by about that.
  EXPECT(test_pupils(6) < 30);
  EXPECT(test_pupils(14) < 1000);
  EXPECT(test_pupils(24) < 35 * 1000);

  test_search_inside_seek();
  test_widest_limits();
  test_long_word(size);
  nearword_drop_Prices(&prices);
  free(large.words);
  return 0;
}
