// A small catalog program, which looks words up with nearword.
//
//     catalog WORDS TABLE QUERY...
//
// WORDS has a word on each line. TABLE is the teacher's, and each of its lines has the letters that are
// typed, the letters that are meant, and a cost. Both are UTF-8, and catalog_files.h reads them.
//
// A caller of nearword needs three things, which are `make_prices`, `seek` and `look_up` here.
#define _POSIX_C_SOURCE 200809L
#include <inttypes.h>
#include <locale.h>
#include <stdio.h>
#include <stdlib.h>
#include <string.h>
#include "catalog_files.h"
#include "nearword.h"

static const nearword_Costs costs = {.insertion = 10, .deletion = 10, .replacement = 10};
static const nearword_Limits limits = {.max_cost = 14, .max_suggestions = 3};

static _Noreturn void refuse_table(const Table *table, nearword_PricesError error) {
  char **lines = table->lines.at;
  switch (error.kind) {
  case nearword_PricesError_same_letter: {
    bool is_single = table->entries[error.same_letter].typed.size == 1;
    refuse_line(lines[error.same_letter], is_single ? "has one letter twice" : "has one spelling twice");
  }
  case nearword_PricesError_conflict: refuse_line(lines[error.conflict], "contradicts an earlier one");
  case nearword_PricesError_long_side: refuse_line(lines[error.long_side], "has a spelling of more than four letters");

  // No other error can happen here. None of `costs` is 0, a line that parses has no empty side, and a file
  // that's UTF-8 has only letters.
  default: abort();
  }
}

// The prices keep their own copy of the table, and serve any number of searches.
static nearword_Prices make_prices(const Table *table) {
  nearword_EntrySlice entries = {.data = table->entries, .size = table->lines.count};
  nearword_PricesOrPricesError made = nearword_Prices_from_entries(&costs, entries);
  if (made.kind == nearword_PricesOrPricesError_failed) refuse_table(table, made.failed);
  return made.ok;
}

// nearword needs the index in strcmp's order, which isn't a dictionary's.
static int compare_words(const void *a, const void *b) { return strcmp(*(char *const *)a, *(char *const *)b); }

// The index: finds the first word at or after `key`, by binary search.
static nearword_Answer seek(void *context, nearword_Str key) {
  const Lines *words = context;
  size_t low = 0, high = words->count;
  while (low < high) {
    size_t middle = low + (high - low) / 2;
    if (strncmp(words->at[middle], key.data, key.size) < 0) low = middle + 1;
    else high = middle;
  }

  if (low == words->count) return (nearword_Answer){.kind = nearword_Answer_end};
  char *word = words->at[low];
  return (nearword_Answer){
    .kind = nearword_Answer_word,
    .word = {.data = (uint8_t *)word, .size = strlen(word), .capacity = 0},
  };
}

static void print_letters(nearword_CharList letters) {
  for (size_t i = 0; i < letters.size; i++) printf("%lc", letters.data[i]);
}

static void print_edit(const nearword_Edit *edit) {
  const nearword_Change *change = &edit->change;
  printf("    letter %" PRId64 ": ", edit->at + 1);
  switch (change->kind) {
  case nearword_Change_inserted: printf("insert %lc", change->inserted); break;
  case nearword_Change_deleted: printf("delete %lc", change->deleted); break;
  case nearword_Change_replaced: printf("%lc -> %lc", change->replaced.typed, change->replaced.meant); break;
  case nearword_Change_substituted:
    printf("%lc -> %lc, from the table", change->substituted.typed, change->substituted.meant);
    break;
  case nearword_Change_respelled:
    print_letters(change->respelled.typed);
    printf(" -> ");
    print_letters(change->respelled.meant);
    printf(", from the table");
    break;
  }

  printf(" (%" PRIu32 ")\n", edit->cost);
}

static void print_suggestion(const nearword_Suggestion *suggestion) {
  printf("  %.*s (%" PRIu32 ")\n", (int)suggestion->word.size, suggestion->word.data, suggestion->cost);
  for (size_t i = 0; i < suggestion->edits.size; i++) print_edit(&suggestion->edits.data[i]);
}

static void print_error(const nearword_SearchError *error) {
  switch (error->kind) {
  case nearword_SearchError_bad_query: fputs("The query isn't UTF-8.\n", stderr); break;
  case nearword_SearchError_bad_word: fputs("A word in the index isn't UTF-8.\n", stderr); break;
  case nearword_SearchError_unreadable_index: fputs("The index can't be read.\n", stderr); break;
  case nearword_SearchError_out_of_order:
    fprintf(stderr, "The index is out of order at %.*s.\n", (int)error->out_of_order.word.size,
            error->out_of_order.word.data);
    break;
  }
}

static bool look_up(const nearword_Prices *prices, Lines *words, const char *query) {
  nearword_Bytes typed = {.data = (const uint8_t *)query, .size = strlen(query)};
  nearword_SuggestionListOrSearchError found = nearword_search(prices, typed, &limits, seek, words);
  if (found.kind == nearword_SuggestionListOrSearchError_failed) {
    print_error(&found.failed);
    nearword_drop_SearchError(&found.failed);
    return false;
  }

  printf("%s\n", query);
  if (found.ok.size == 0) puts("  nothing is near");
  for (size_t i = 0; i < found.ok.size; i++) print_suggestion(&found.ok.data[i]);
  nearword_drop_SuggestionList(&found.ok);
  return true;
}

int main(int argc, char **argv) {
  if (argc < 4) {
    fputs("usage: catalog WORDS TABLE QUERY...\n", stderr);
    return 2;
  }

  // In this locale, a wchar_t is a Unicode code point, which is how nearword gives a letter.
  if (!setlocale(LC_CTYPE, "C.UTF-8")) give_up("the locale C.UTF-8");

  Table table = read_table(argv[2]);
  nearword_Prices prices = make_prices(&table);
  free_table(&table);

  Lines words = read_words(argv[1]);
  if (words.count > 0) qsort(words.at, words.count, sizeof *words.at, compare_words);

  bool is_ok = true;
  for (int i = 3; i < argc && is_ok; i++) is_ok = look_up(&prices, &words, argv[i]);
  if (fflush(stdout) != 0 || ferror(stdout)) {
    fputs("The suggestions can't be written.\n", stderr);
    is_ok = false;
  }

  free_lines(&words);
  nearword_drop_Prices(&prices);
  return is_ok ? 0 : 1;
}
