// A small catalog program, which looks words up with nearword.
//
//     catalog WORDS TABLE QUERY...
//
// WORDS has a word on each line. TABLE is the teacher's, and each of its lines has the letters that are
// typed, the letters that are meant, and a cost. Both are UTF-8.
#define _POSIX_C_SOURCE 200809L
#include <inttypes.h>
#include <locale.h>
#include <stdio.h>
#include <stdlib.h>
#include <string.h>
#include <wchar.h>
#include "nearword.h"

static const nearword_Costs costs = {.insertion = 10, .deletion = 10, .replacement = 10};
static const nearword_Limits limits = {.max_cost = 14, .max_suggestions = 3};

typedef struct { char **at; size_t count; } Lines;

// The index: finds the first word at or after `key`, by binary search.
static nearword_Answer seek(void *context, nearword_Str key) {
  const Lines *words = context;
  size_t low = 0, high = words->count;
  while (low < high) {
    size_t middle = low + (high - low) / 2;
    if (strncmp(words->at[middle], key.data, key.size) < 0) low = middle + 1;
    else high = middle;
  }

  if (low == words->count) return (nearword_Answer){.kind = nearword_Answer_end};
  char *word = words->at[low];
  return (nearword_Answer){
    .kind = nearword_Answer_word,
    .word = {.data = (uint8_t *)word, .size = strlen(word), .capacity = 0},
  };
}

static void print_letters(nearword_CharList letters) {
  for (size_t i = 0; i < letters.size; i++) printf("%lc", letters.data[i]);
}

static void print_edit(const nearword_Edit *edit) {
  const nearword_Change *change = &edit->change;
  printf("    letter %" PRId64 ": ", edit->at + 1);
  switch (change->kind) {
  case nearword_Change_inserted: printf("insert %lc", change->inserted); break;
  case nearword_Change_deleted: printf("delete %lc", change->deleted); break;
  case nearword_Change_replaced: printf("%lc -> %lc", change->replaced.typed, change->replaced.meant); break;
  case nearword_Change_substituted:
    printf("%lc -> %lc, from the table", change->substituted.typed, change->substituted.meant);
    break;
  case nearword_Change_respelled:
    print_letters(change->respelled.typed);
    printf(" -> ");
    print_letters(change->respelled.meant);
    printf(", from the table");
    break;
  }

  printf(" (%" PRIu32 ")\n", edit->cost);
}

static void print_suggestion(const nearword_Suggestion *suggestion) {
  printf("  %.*s (%" PRIu32 ")\n", (int)suggestion->word.size, suggestion->word.data, suggestion->cost);
  for (size_t i = 0; i < suggestion->edits.size; i++) print_edit(&suggestion->edits.data[i]);
}

static void print_error(const nearword_SearchError *error) {
  switch (error->kind) {
  case nearword_SearchError_bad_query: fputs("The query isn't UTF-8.\n", stderr); break;
  case nearword_SearchError_bad_word: fputs("A word in the index isn't UTF-8.\n", stderr); break;
  case nearword_SearchError_unreadable_index: fputs("The index can't be read.\n", stderr); break;
  case nearword_SearchError_out_of_order:
    fprintf(stderr, "The index is out of order at %.*s.\n", (int)error->out_of_order.word.size,
            error->out_of_order.word.data);
    break;
  }
}

static bool look_up(const nearword_Prices *prices, Lines *words, const char *query) {
  nearword_Bytes typed = {.data = (const uint8_t *)query, .size = strlen(query)};
  nearword_SuggestionListOrSearchError found = nearword_search(prices, typed, &limits, seek, words);
  if (found.kind == nearword_SuggestionListOrSearchError_failed) {
    print_error(&found.failed);
    nearword_drop_SearchError(&found.failed);
    return false;
  }

  printf("%s\n", query);
  if (found.ok.size == 0) puts("  nothing is near");
  for (size_t i = 0; i < found.ok.size; i++) print_suggestion(&found.ok.data[i]);
  nearword_drop_SuggestionList(&found.ok);
  return true;
}

static _Noreturn void give_up(const char *what) {
  perror(what);
  exit(1);
}

// A byte order mark isn't part of the text. Joining files can leave one at the start of any line.
static const char *without_mark(const char *line) {
  static const char mark[] = "\xef\xbb\xbf";
  return strncmp(line, mark, strlen(mark)) == 0 ? line + strlen(mark) : line;
}

static const char blanks[] = " \t";

// Returns the lines of a file that aren't blank. A line may end with LF, CR or both.
static Lines read_lines(const char *path) {
  FILE *file = fopen(path, "r");
  if (!file) give_up(path);

  Lines lines = {0};
  char *text = NULL;
  size_t text_room = 0, room = 0;
  ssize_t size;
  while ((size = getline(&text, &text_room, file)) >= 0) {
    if (memchr(text, 0, size)) {
      fprintf(stderr, "%s has a zero byte. Save it as UTF-8 text.\n", path);
      exit(1);
    }

    for (const char *line = strtok(text, "\r\n"); line; line = strtok(NULL, "\r\n")) {
      line = without_mark(line);
      if (!line[strspn(line, blanks)]) continue;
      if (lines.count == room) lines.at = realloc(lines.at, (room = room * 2 + 16) * sizeof *lines.at);
      if (!lines.at || !(lines.at[lines.count++] = strdup(line))) give_up(path);
    }
  }

  if (!feof(file)) give_up(path);
  free(text);
  fclose(file);
  return lines;
}

static void free_lines(Lines *lines) {
  for (size_t i = 0; i < lines->count; i++) free(lines->at[i]);
  free(lines->at);
}

static int compare_words(const void *a, const void *b) { return strcmp(*(char *const *)a, *(char *const *)b); }

static void trim(char *line) {
  const char *word = line + strspn(line, blanks);
  size_t size = strlen(word);
  while (size > 0 && strchr(blanks, word[size - 1])) size--;
  memmove(line, word, size);
  line[size] = 0;
}

// Returns a file's words in the index's order, without the spaces and tabs around them.
static Lines read_words(const char *path) {
  Lines words = read_lines(path);
  for (size_t i = 0; i < words.count; i++) trim(words.at[i]);
  if (words.count > 0) qsort(words.at, words.count, sizeof *words.at, compare_words);
  return words;
}

static nearword_U32Slice side_of(const wchar_t *letters) {
  return (nearword_U32Slice){.data = (const uint32_t *)letters, .size = wcslen(letters)};
}

// The sides may be of any length here, since nearword checks them. The caller frees them.
static bool parse_entry(const char *line, nearword_Entry *entry) {
  wchar_t *typed = calloc(strlen(line) + 1, sizeof *typed), *meant = calloc(strlen(line) + 1, sizeof *meant);
  if (!typed || !meant) give_up("the table");

  char digits[12] = "", extra;
  int fields = sscanf(line, " %ls%*[ \t]%ls%*[ \t]%11[0-9] %c", typed, meant, digits, &extra);
  unsigned long long cost = strtoull(digits, NULL, 10);
  *entry = (nearword_Entry){.typed = side_of(typed), .meant = side_of(meant), .cost = (uint32_t)cost};
  return fields == 3 && cost <= UINT32_MAX;
}

static _Noreturn void refuse_line(const char *line, const char *why) {
  fprintf(stderr, "The table's line \"%s\" %s.\n", line, why);
  exit(1);
}

static nearword_Prices read_prices(const char *path) {
  Lines lines = read_lines(path);
  nearword_Entry *table = calloc(lines.count + 1, sizeof *table);
  if (!table) give_up(path);
  for (size_t i = 0; i < lines.count; i++) {
    if (!parse_entry(lines.at[i], &table[i])) refuse_line(lines.at[i], "isn't two spellings and a cost");
  }

  nearword_PricesOrPricesError made = nearword_Prices_from_entries(&costs, (nearword_EntrySlice){table, lines.count});
  if (made.kind == nearword_PricesOrPricesError_failed) {
    switch (made.failed.kind) {
    case nearword_PricesError_same_letter: {
      size_t at = made.failed.same_letter;
      refuse_line(lines.at[at], table[at].typed.size == 1 ? "has one letter twice" : "has one spelling twice");
    }
    case nearword_PricesError_conflict: refuse_line(lines.at[made.failed.conflict], "contradicts an earlier one");
    case nearword_PricesError_not_a_letter: refuse_line(lines.at[made.failed.not_a_letter], "has something that isn't a letter");
    case nearword_PricesError_long_side: refuse_line(lines.at[made.failed.long_side], "has a spelling of more than four letters");
    default: abort();  // None of `costs` is 0, an entry may be free, and a line that parses has no empty side.
    }
  }

  for (size_t i = 0; i < lines.count; i++) {
    free((void *)table[i].typed.data);
    free((void *)table[i].meant.data);
  }

  free(table);
  free_lines(&lines);
  return made.ok;
}

int main(int argc, char **argv) {
  if (argc < 4) {
    fputs("usage: catalog WORDS TABLE QUERY...\n", stderr);
    return 2;
  }

  // In this locale, a wchar_t is a Unicode code point, which is how nearword gives a letter.
  if (!setlocale(LC_CTYPE, "C.UTF-8")) give_up("the locale C.UTF-8");

  nearword_Prices prices = read_prices(argv[2]);
  Lines words = read_words(argv[1]);

  bool is_ok = true;
  for (int i = 3; i < argc && is_ok; i++) is_ok = look_up(&prices, &words, argv[i]);
  if (fflush(stdout) != 0 || ferror(stdout)) {
    fputs("The suggestions can't be written.\n", stderr);
    is_ok = false;
  }

  free_lines(&words);
  nearword_drop_Prices(&prices);
  return is_ok ? 0 : 1;
}
