// Checks every field of every suggestion as C reads it, in small random catalogs whose letters take
// from one to four bytes. The model here works in code points, and calls none of the library.
#define _POSIX_C_SOURCE 200809L
#include <stdio.h>
#include <stdlib.h>
#include <string.h>
#include "nearword.h"
#include "testing.h"

enum { ROUNDS = 20000, LETTERS = 10, MAX_LETTERS = 5, MAX_WORDS = 40, MAX_ENTRIES = 12, KINDS = 4 };

// These are the first and last letters of each size, and the two that pupils confuse.
static const struct { uint32_t point; const char *bytes; } alphabet[LETTERS] = {
  {0x1, "\x01"}, {0x7f, "\x7f"},
  {0x80, "\xc2\x80"}, {U'о', "о"}, {U'ө', "ө"}, {0x7ff, "\xdf\xbf"},
  {0x800, "\xe0\xa0\x80"}, {0xffff, "\xef\xbf\xbf"},
  {0x10000, "\xf0\x90\x80\x80"}, {0x10ffff, "\xf4\x8f\xbf\xbf"},
};

typedef struct { char text[4 * MAX_LETTERS + 1]; uint32_t letters[MAX_LETTERS]; size_t size; } Word;

typedef struct {
  nearword_Costs costs;
  nearword_Substitution table[MAX_ENTRIES];
  size_t entry_count;
  Word words[MAX_WORDS];  // In strcmp's order, with no repeats.
  size_t word_count, seeks;
  char answer[4 * MAX_LETTERS + 1];
} Catalog;

// How many edits of each kind were checked, by the size of their letter.
static size_t checked[KINDS][4];

static Word random_word(void) {
  Word word = {.size = below(MAX_LETTERS + 1)};
  for (size_t at = 0; at < word.size; at++) {
    uint32_t choice = below(LETTERS);
    word.letters[at] = alphabet[choice].point;
    strcat(word.text, alphabet[choice].bytes);
  }

  return word;
}

// Returns the teacher's price for a substitution, or 0 if it isn't listed.
static uint32_t listed(const Catalog *catalog, uint32_t typed, uint32_t meant) {
  for (size_t i = 0; i < catalog->entry_count; i++) {
    if (catalog->table[i].typed == typed && catalog->table[i].meant == meant) return catalog->table[i].cost;
  }

  return 0;
}

static int compare_words(const void *a, const void *b) { return strcmp(((const Word *)a)->text, ((const Word *)b)->text); }

// Each price is a few times `unit`.
static Catalog random_catalog(uint32_t unit) {
  Catalog catalog = {0};
  catalog.costs.insertion = unit * (1 + below(5));
  catalog.costs.deletion = unit * (1 + below(5));
  catalog.costs.replacement = unit * (1 + below(5));
  for (uint32_t tries = below(MAX_ENTRIES + 1); tries > 0; tries--) {
    uint32_t typed = alphabet[below(LETTERS)].point, meant = alphabet[below(LETTERS)].point;
    if (typed == meant || listed(&catalog, typed, meant)) continue;
    catalog.table[catalog.entry_count++] = (nearword_Substitution){typed, meant, unit * (1 + below(7))};
  }

  Word words[MAX_WORDS];
  size_t count = below(MAX_WORDS + 1);
  for (size_t i = 0; i < count; i++) words[i] = random_word();
  qsort(words, count, sizeof *words, compare_words);
  for (size_t i = 0; i < count; i++) {
    if (i == 0 || compare_words(&words[i - 1], &words[i]) != 0) catalog.words[catalog.word_count++] = words[i];
  }

  return catalog;
}

static nearword_Answer seek(void *context, nearword_Str key) {
  Catalog *catalog = context;
  EXPECT(catalog->seeks++ <= catalog->word_count);
  EXPECT(key.size == 0 || !memchr(key.data, 0, key.size));
  for (size_t i = 0; i < catalog->word_count; i++) {
    if (strncmp(catalog->words[i].text, key.data, key.size) < 0) continue;
    return answer_with(strcpy(catalog->answer, catalog->words[i].text));
  }

  return (nearword_Answer){.kind = nearword_Answer_end};
}

static uint64_t plain_cost(const Catalog *catalog, const Word *query, const Word *word) {
  nearword_Costs costs = catalog->costs;
  uint64_t cell[MAX_LETTERS + 1][MAX_LETTERS + 1];
  for (uint64_t i = 0; i <= query->size; i++) {
    for (uint64_t j = 0; j <= word->size; j++) {
      cell[i][j] = i * costs.deletion + j * costs.insertion;
      if (i == 0 || j == 0) continue;
      uint32_t typed = query->letters[i - 1], meant = word->letters[j - 1], price = listed(catalog, typed, meant);
      uint64_t by_typing = cell[i - 1][j - 1] + (typed == meant ? 0 : price ? price : costs.replacement);
      cell[i][j] = least(by_typing, least(cell[i - 1][j] + costs.deletion, cell[i][j - 1] + costs.insertion));
    }
  }

  return cell[query->size][word->size];
}

static void count_edit(const nearword_Edit *edit, uint32_t letter) {
  checked[edit->change.kind][(letter >= 0x80) + (letter >= 0x800) + (letter >= 0x10000)]++;
}

// Makes the edits from left to right, checks each one, and expects to end up with the word.
static void expect_edits(const Catalog *catalog, const Word *query, const Word *word, const nearword_Suggestion *found) {
  size_t read = 0, written = 0;
  uint64_t total = 0;
  for (size_t i = 0; i < found->edits.size; i++) {
    const nearword_Edit *edit = &found->edits.data[i];
    const nearword_Change *change = &edit->change;
    EXPECT((int64_t)read <= edit->at && edit->at <= (int64_t)query->size);
    while ((int64_t)read < edit->at) EXPECT(written < word->size && word->letters[written++] == query->letters[read++]);

    total += edit->cost;
    if (change->kind == nearword_Change_inserted) {
      EXPECT(written < word->size && change->inserted == word->letters[written++]);
      EXPECT(edit->cost == catalog->costs.insertion);
      count_edit(edit, change->inserted);
    } else if (change->kind == nearword_Change_deleted) {
      EXPECT(read < query->size && change->deleted == query->letters[read++]);
      EXPECT(edit->cost == catalog->costs.deletion);
      count_edit(edit, change->deleted);
    } else {
      EXPECT(read < query->size && written < word->size);
      uint32_t typed = query->letters[read++], meant = word->letters[written++], price = listed(catalog, typed, meant);
      EXPECT(change->kind == (price ? nearword_Change_substituted : nearword_Change_replaced));
      nearword_Mistype pair = price ? change->substituted : change->replaced;
      EXPECT(pair.typed == typed && pair.meant == meant && typed != meant);
      EXPECT(edit->cost == (price ? price : catalog->costs.replacement));
      count_edit(edit, meant);
    }
  }

  while (read < query->size) EXPECT(written < word->size && word->letters[written++] == query->letters[read++]);
  EXPECT(written == word->size && total == found->cost);
}

// Picks the cheapest word that's left, again and again, and expects the same suggestions.
static void expect_closest(const Catalog *catalog, const Word *query, nearword_Limits limits, nearword_SuggestionList found) {
  uint64_t costs[MAX_WORDS];
  for (size_t i = 0; i < catalog->word_count; i++) costs[i] = plain_cost(catalog, query, &catalog->words[i]);

  size_t rank = 0;
  for (; rank < limits.max_suggestions && rank < catalog->word_count; rank++) {
    size_t best = 0;
    for (size_t i = 1; i < catalog->word_count; i++) best = costs[i] < costs[best] ? i : best;
    if (costs[best] > limits.max_cost) break;

    EXPECT(rank < found.size);
    const nearword_Suggestion *one = &found.data[rank];
    const Word *word = &catalog->words[best];
    EXPECT(is_text(one->word, word->text));
    EXPECT(one->cost == costs[best]);
    expect_edits(catalog, query, word, one);
    costs[best] = UINT64_MAX;
  }

  EXPECT(rank == found.size);
}

static void run_round(void) {
  // In some rounds, the prices are so high that a few of them add up to more than 32 bits hold.
  uint32_t unit = below(4) ? 1 : UINT32_MAX / 7;
  Catalog catalog = random_catalog(unit);
  nearword_PricesOrPricesError prices =
    nearword_Prices_new(&catalog.costs, (nearword_SubstitutionSlice){catalog.table, catalog.entry_count});
  EXPECT(prices.kind == nearword_PricesOrPricesError_ok);

  Word query = catalog.word_count > 0 && below(4) == 0 ? catalog.words[below(catalog.word_count)] : random_word();
  nearword_Limits limits = {.max_cost = least((uint64_t)unit * below(14), UINT32_MAX), .max_suggestions = below(8)};
  nearword_Bytes typed = {(const uint8_t *)query.text, strlen(query.text)};
  nearword_SuggestionListOrSearchError found = nearword_search(&prices.ok, typed, &limits, seek, &catalog);
  nearword_drop_Prices(&prices.ok);

  EXPECT(found.kind == nearword_SuggestionListOrSearchError_ok);
  expect_closest(&catalog, &query, limits, found.ok);
  nearword_drop_SuggestionList(&found.ok);
}

int main(void) {
  run_rounds(ROUNDS, run_round);

  // The rounds met each kind of edit, with letters of each size.
  for (int kind = 0; kind < KINDS; kind++) {
    for (int size = 0; size < 4; size++) EXPECT(checked[kind][size] >= 100);
  }

  return 0;
}
