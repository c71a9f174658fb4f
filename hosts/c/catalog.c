// A small catalog program, which looks words up with nearword.
//
//     catalog WORDS TABLE QUERY...
//
// WORDS has a word on each line. TABLE is the teacher's, and each of its lines has the letters that are
// typed, the letters that are meant, and a cost. Both are UTF-8.
#define _POSIX_C_SOURCE 200809L
#include <inttypes.h>
#include <locale.h>
#include <stdio.h>
#include <stdlib.h>
#include <string.h>
#include <wchar.h>
#include "nearword.h"

static const nearword_Costs costs = {.insertion = 10, .deletion = 10, .replacement = 10};
static const nearword_Limits limits = {.max_cost = 14, .max_suggestions = 3};

// The lines point into `text`, which is the whole file's.
typedef struct { char *text, **at; size_t count; } Lines;

// The index: finds the first word at or after `key`, by binary search.
static nearword_Answer seek(void *context, nearword_Str key) {
  const Lines *words = context;
  size_t low = 0, high = words->count;
  while (low < high) {
    size_t middle = low + (high - low) / 2;
    if (strncmp(words->at[middle], key.data, key.size) < 0) low = middle + 1;
    else high = middle;
  }

  if (low == words->count) return (nearword_Answer){.kind = nearword_Answer_end};
  char *word = words->at[low];
  return (nearword_Answer){
    .kind = nearword_Answer_word,
    .word = {.data = (uint8_t *)word, .size = strlen(word), .capacity = 0},
  };
}

static void print_letters(nearword_CharList letters) {
  for (size_t i = 0; i < letters.size; i++) printf("%lc", letters.data[i]);
}

static void print_edit(const nearword_Edit *edit) {
  const nearword_Change *change = &edit->change;
  printf("    letter %" PRId64 ": ", edit->at + 1);
  switch (change->kind) {
  case nearword_Change_inserted: printf("insert %lc", change->inserted); break;
  case nearword_Change_deleted: printf("delete %lc", change->deleted); break;
  case nearword_Change_replaced: printf("%lc -> %lc", change->replaced.typed, change->replaced.meant); break;
  case nearword_Change_substituted:
    printf("%lc -> %lc, from the table", change->substituted.typed, change->substituted.meant);
    break;
  case nearword_Change_respelled:
    print_letters(change->respelled.typed);
    printf(" -> ");
    print_letters(change->respelled.meant);
    printf(", from the table");
    break;
  }

  printf(" (%" PRIu32 ")\n", edit->cost);
}

static void print_suggestion(const nearword_Suggestion *suggestion) {
  printf("  %.*s (%" PRIu32 ")\n", (int)suggestion->word.size, suggestion->word.data, suggestion->cost);
  for (size_t i = 0; i < suggestion->edits.size; i++) print_edit(&suggestion->edits.data[i]);
}

static void print_error(const nearword_SearchError *error) {
  switch (error->kind) {
  case nearword_SearchError_bad_query: fputs("The query isn't UTF-8.\n", stderr); break;
  case nearword_SearchError_bad_word: fputs("A word in the index isn't UTF-8.\n", stderr); break;
  case nearword_SearchError_unreadable_index: fputs("The index can't be read.\n", stderr); break;
  case nearword_SearchError_out_of_order:
    fprintf(stderr, "The index is out of order at %.*s.\n", (int)error->out_of_order.word.size,
            error->out_of_order.word.data);
    break;
  }
}

static bool look_up(const nearword_Prices *prices, Lines *words, const char *query) {
  nearword_Bytes typed = {.data = (const uint8_t *)query, .size = strlen(query)};
  nearword_SuggestionListOrSearchError found = nearword_search(prices, typed, &limits, seek, words);
  if (found.kind == nearword_SuggestionListOrSearchError_failed) {
    print_error(&found.failed);
    nearword_drop_SearchError(&found.failed);
    return false;
  }

  printf("%s\n", query);
  if (found.ok.size == 0) puts("  nothing is near");
  for (size_t i = 0; i < found.ok.size; i++) print_suggestion(&found.ok.data[i]);
  nearword_drop_SuggestionList(&found.ok);
  return true;
}

static _Noreturn void give_up(const char *what) {
  perror(what);
  exit(1);
}

// A byte order mark isn't part of the text. Joining files can leave several at the start of any line.
static char *without_marks(char *line) {
  static const char mark[] = "\xef\xbb\xbf";
  while (strncmp(line, mark, strlen(mark)) == 0) line += strlen(mark);
  return line;
}

static const char blanks[] = " \t";

// Returns all of a file, or refuses it if it has a zero byte.
static char *read_text(const char *path) {
  FILE *file = fopen(path, "r");
  if (!file) give_up(path);

  char *text = NULL;
  size_t room = 0;
  ssize_t size = getdelim(&text, &room, 0, file);
  if (size > 0 && text[size - 1] == 0) {
    fprintf(stderr, "%s has a zero byte. Save it as UTF-8 text.\n", path);
    exit(1);
  }

  if (!feof(file)) give_up(path);
  fclose(file);
  if (size > 0) return text;

  free(text);
  if (!(text = strdup(""))) give_up(path);
  return text;
}

// Returns the code point at `*text` and moves past it, or returns -1 if it isn't UTF-8. This has to be as
// strict as nearword, and mbrtowc may accept numbers above U+10FFFF.
static int32_t next_letter(const char **text) {
  uint8_t first = *(*text)++;
  if (first < 0x80) return first;
  if (first < 0xc0 || first >= 0xf8) return -1;

  int size = first < 0xe0 ? 2 : first < 0xf0 ? 3 : 4;
  int32_t letter = first & (0x7f >> size);
  for (int i = 1; i < size; i++) {
    if ((**text & 0xc0) != 0x80) return -1;
    letter = letter << 6 | (*(*text)++ & 0x3f);
  }

  static const int32_t least_of_size[] = {[2] = 0x80, [3] = 0x800, [4] = 0x10000};
  bool is_surrogate = 0xd800 <= letter && letter <= 0xdfff;
  return letter < least_of_size[size] || letter > 0x10ffff || is_surrogate ? -1 : letter;
}

// A byte order mark, a no-break space or a zero-width space.
static bool is_unseen(int32_t letter) { return letter == 0xfeff || letter == 0x00a0 || letter == 0x200b; }

// Refuses the file if this line isn't UTF-8, or else if it has a character that can't be seen.
static void check_line(const char *path, size_t number, const char *line) {
  int32_t first_unseen = 0;
  while (*line) {
    int32_t letter = next_letter(&line);
    if (letter < 0) {
      fprintf(stderr, "%s, line %zu, isn't UTF-8.\n", path, number);
      exit(1);
    }

    if (!first_unseen && is_unseen(letter)) first_unseen = letter;
  }

  if (first_unseen) {
    fprintf(stderr, "%s, line %zu, has a character that can't be seen (U+%04" PRIX32 ").\n", path, number, first_unseen);
    exit(1);
  }
}

// Cuts off the line at `*text`, and moves past its ending, which is LF, CR or CR LF.
static char *next_line(char **text) {
  char *line = *text, *end = line + strcspn(line, "\r\n");
  *text = end;
  if (**text == '\r') ++*text;
  if (**text == '\n') ++*text;
  *end = 0;
  return line;
}

// Returns the lines of a file that aren't blank, or refuses it at its first bad one.
static Lines read_lines(const char *path) {
  Lines lines = {.text = read_text(path)};
  char *rest = lines.text;
  for (size_t number = 1, room = 0; *rest; number++) {
    char *line = without_marks(next_line(&rest));
    check_line(path, number, line);
    if (!line[strspn(line, blanks)]) continue;
    if (lines.count == room) lines.at = realloc(lines.at, (room = room * 2 + 16) * sizeof *lines.at);
    if (!lines.at) give_up(path);
    lines.at[lines.count++] = line;
  }

  return lines;
}

static void free_lines(Lines *lines) {
  free(lines->text);
  free(lines->at);
}

static int compare_words(const void *a, const void *b) { return strcmp(*(char *const *)a, *(char *const *)b); }

static char *trim(char *line) {
  char *word = line + strspn(line, blanks);
  size_t size = strlen(word);
  while (size > 0 && strchr(blanks, word[size - 1])) size--;
  word[size] = 0;
  return word;
}

// Returns a file's words in the index's order, without the spaces and tabs around them.
static Lines read_words(const char *path) {
  Lines words = read_lines(path);
  for (size_t i = 0; i < words.count; i++) words.at[i] = trim(words.at[i]);
  if (words.count > 0) qsort(words.at, words.count, sizeof *words.at, compare_words);
  return words;
}

static nearword_U32Slice side_of(const wchar_t *letters) {
  return (nearword_U32Slice){.data = (const uint32_t *)letters, .size = wcslen(letters)};
}

// The sides may be of any length here, since nearword checks them. The caller frees them.
static bool parse_entry(const char *line, nearword_Entry *entry) {
  wchar_t *typed = calloc(strlen(line) + 1, sizeof *typed), *meant = calloc(strlen(line) + 1, sizeof *meant);
  if (!typed || !meant) give_up("the table");

  char digits[12] = "", extra;
  int fields = sscanf(line, " %ls%*[ \t]%ls%*[ \t]%11[0-9] %c", typed, meant, digits, &extra);
  unsigned long long cost = strtoull(digits, NULL, 10);
  *entry = (nearword_Entry){.typed = side_of(typed), .meant = side_of(meant), .cost = (uint32_t)cost};
  return fields == 3 && cost <= UINT32_MAX;
}

static _Noreturn void refuse_line(const char *line, const char *why) {
  fprintf(stderr, "The table's line \"%s\" %s.\n", line, why);
  exit(1);
}

static nearword_Prices read_prices(const char *path) {
  Lines lines = read_lines(path);
  nearword_Entry *table = calloc(lines.count + 1, sizeof *table);
  if (!table) give_up(path);
  for (size_t i = 0; i < lines.count; i++) {
    if (!parse_entry(lines.at[i], &table[i])) refuse_line(lines.at[i], "isn't two spellings and a cost");
  }

  nearword_PricesOrPricesError made = nearword_Prices_from_entries(&costs, (nearword_EntrySlice){table, lines.count});
  if (made.kind == nearword_PricesOrPricesError_failed) {
    switch (made.failed.kind) {
    case nearword_PricesError_same_letter: {
      size_t at = made.failed.same_letter;
      refuse_line(lines.at[at], table[at].typed.size == 1 ? "has one letter twice" : "has one spelling twice");
    }
    case nearword_PricesError_conflict: refuse_line(lines.at[made.failed.conflict], "contradicts an earlier one");
    case nearword_PricesError_not_a_letter: refuse_line(lines.at[made.failed.not_a_letter], "has something that isn't a letter");
    case nearword_PricesError_long_side: refuse_line(lines.at[made.failed.long_side], "has a spelling of more than four letters");
    default: abort();  // None of `costs` is 0, an entry may be free, and a line that parses has no empty side.
    }
  }

  for (size_t i = 0; i < lines.count; i++) {
    free((void *)table[i].typed.data);
    free((void *)table[i].meant.data);
  }

  free(table);
  free_lines(&lines);
  return made.ok;
}

int main(int argc, char **argv) {
  if (argc < 4) {
    fputs("usage: catalog WORDS TABLE QUERY...\n", stderr);
    return 2;
  }

  // In this locale, a wchar_t is a Unicode code point, which is how nearword gives a letter.
  if (!setlocale(LC_CTYPE, "C.UTF-8")) give_up("the locale C.UTF-8");

  nearword_Prices prices = read_prices(argv[2]);
  Lines words = read_words(argv[1]);

  bool is_ok = true;
  for (int i = 3; i < argc && is_ok; i++) is_ok = look_up(&prices, &words, argv[i]);
  if (fflush(stdout) != 0 || ferror(stdout)) {
    fputs("The suggestions can't be written.\n", stderr);
    is_ok = false;
  }

  free_lines(&words);
  nearword_drop_Prices(&prices);
  return is_ok ? 0 : 1;
}
