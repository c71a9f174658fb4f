// Reads the catalog program's two files, and exits with a message if one is bad. Nothing here calls nearword.
// It's a header so that catalog.c is the only file of the program that has to be compiled.
#pragma once
#include <inttypes.h>
#include <stdio.h>
#include <stdlib.h>
#include <string.h>
#include <wchar.h>
#include "nearword.h"

// The lines point into `text`, which is the whole file's.
typedef struct { char *text, **at; size_t count; } Lines;

static _Noreturn void give_up(const char *what) {
  perror(what);
  exit(1);
}

// A byte order mark isn't part of the text. Joining files can leave several at the start of any line.
static char *without_marks(char *line) {
  static const char mark[] = "\xef\xbb\xbf";
  while (strncmp(line, mark, strlen(mark)) == 0) line += strlen(mark);
  return line;
}

static const char blanks[] = " \t";

// Returns all of a file, or refuses it if it has a zero byte.
static char *read_text(const char *path) {
  FILE *file = fopen(path, "r");
  if (!file) give_up(path);

  // With a zero as its delimiter, getdelim reads all of a text file in one call, even from a pipe. If it
  // does meet a zero, it stops there, and that's the last byte that it gives.
  char *text = NULL;
  size_t room = 0;
  ssize_t size = getdelim(&text, &room, 0, file);
  if (size > 0 && text[size - 1] == 0) {
    fprintf(stderr, "%s has a zero byte. Save it as UTF-8 text.\n", path);
    exit(1);
  }

  if (!feof(file)) give_up(path);
  fclose(file);
  if (size > 0) return text;

  free(text);
  if (!(text = strdup(""))) give_up(path);
  return text;
}

// Returns the code point at `*text` and moves past it, or returns -1 if it isn't UTF-8. This has to be as
// strict as nearword, and mbrtowc may accept numbers above U+10FFFF.
static int32_t next_letter(const char **text) {
  uint8_t first = *(*text)++;
  if (first < 0x80) return first;
  if (first < 0xc0 || first >= 0xf8) return -1;

  int size = first < 0xe0 ? 2 : first < 0xf0 ? 3 : 4;
  int32_t letter = first & (0x7f >> size);
  for (int i = 1; i < size; i++) {
    if ((**text & 0xc0) != 0x80) return -1;
    letter = letter << 6 | (*(*text)++ & 0x3f);
  }

  static const int32_t least_of_size[] = {[2] = 0x80, [3] = 0x800, [4] = 0x10000};
  bool is_surrogate = 0xd800 <= letter && letter <= 0xdfff;
  return letter < least_of_size[size] || letter > 0x10ffff || is_surrogate ? -1 : letter;
}

// A byte order mark, a no-break space or a zero-width space.
static bool is_unseen(int32_t letter) { return letter == 0xfeff || letter == 0x00a0 || letter == 0x200b; }

// Refuses the file if this line isn't UTF-8, or else if it has a character that can't be seen.
static void check_line(const char *path, size_t number, const char *line) {
  int32_t first_unseen = 0;
  while (*line) {
    int32_t letter = next_letter(&line);
    if (letter < 0) {
      fprintf(stderr, "%s, line %zu, isn't UTF-8.\n", path, number);
      exit(1);
    }

    if (!first_unseen && is_unseen(letter)) first_unseen = letter;
  }

  if (first_unseen) {
    fprintf(stderr, "%s, line %zu, has a character that can't be seen (U+%04" PRIX32 ").\n", path, number, first_unseen);
    exit(1);
  }
}

// Cuts off the line at `*text`, and moves past its ending, which is LF, CR or CR LF.
static char *next_line(char **text) {
  char *line = *text, *end = line + strcspn(line, "\r\n");
  *text = end;
  if (**text == '\r') ++*text;
  if (**text == '\n') ++*text;
  *end = 0;
  return line;
}

// Returns the lines of a file that aren't blank, or refuses it at its first bad one.
static Lines read_lines(const char *path) {
  Lines lines = {.text = read_text(path)};
  char *rest = lines.text;
  for (size_t number = 1, room = 0; *rest; number++) {
    char *line = without_marks(next_line(&rest));
    check_line(path, number, line);
    if (!line[strspn(line, blanks)]) continue;
    if (lines.count == room) lines.at = realloc(lines.at, (room = room * 2 + 16) * sizeof *lines.at);
    if (!lines.at) give_up(path);
    lines.at[lines.count++] = line;
  }

  return lines;
}

static void free_lines(Lines *lines) {
  free(lines->text);
  free(lines->at);
}

static char *trim(char *line) {
  char *word = line + strspn(line, blanks);
  size_t size = strlen(word);
  while (size > 0 && strchr(blanks, word[size - 1])) size--;
  word[size] = 0;
  return word;
}

// Returns a file's words, without the spaces and tabs around them.
static Lines read_words(const char *path) {
  Lines words = read_lines(path);
  for (size_t i = 0; i < words.count; i++) words.at[i] = trim(words.at[i]);
  return words;
}

static nearword_U32Slice side_of(const wchar_t *letters) {
  return (nearword_U32Slice){.data = (const uint32_t *)letters, .size = wcslen(letters)};
}

// Accepts two spellings and a cost, with spaces or tabs between them, and only white space around them. A
// spelling is any run of letters that has no ASCII white space, and nearword checks its length. A cost is up
// to 11 digits, with no sign, and has to fit in 32 bits. The caller frees the entry's sides.
static bool parse_entry(const char *line, nearword_Entry *entry) {
  wchar_t *typed = calloc(strlen(line) + 1, sizeof *typed), *meant = calloc(strlen(line) + 1, sizeof *meant);
  if (!typed || !meant) give_up("the table");

  // The last %c only matches if something follows the cost, which makes a fourth field.
  char digits[12] = "", extra;
  int fields = sscanf(line, " %ls%*[ \t]%ls%*[ \t]%11[0-9] %c", typed, meant, digits, &extra);
  unsigned long long cost = strtoull(digits, NULL, 10);
  *entry = (nearword_Entry){.typed = side_of(typed), .meant = side_of(meant), .cost = (uint32_t)cost};
  return fields == 3 && cost <= UINT32_MAX;
}

static _Noreturn void refuse_line(const char *line, const char *why) {
  fprintf(stderr, "The table's line \"%s\" %s.\n", line, why);
  exit(1);
}

// The teacher's table. Each entry comes from the line at the same position.
typedef struct { Lines lines; nearword_Entry *entries; } Table;

// This needs a UTF-8 locale.
static Table read_table(const char *path) {
  Lines lines = read_lines(path);
  nearword_Entry *entries = calloc(lines.count + 1, sizeof *entries);
  if (!entries) give_up(path);
  for (size_t i = 0; i < lines.count; i++) {
    if (!parse_entry(lines.at[i], &entries[i])) refuse_line(lines.at[i], "isn't two spellings and a cost");
  }

  return (Table){lines, entries};
}

static void free_table(Table *table) {
  for (size_t i = 0; i < table->lines.count; i++) {
    free((void *)table->entries[i].typed.data);
    free((void *)table->entries[i].meant.data);
  }

  free(table->entries);
  free_lines(&table->lines);
}
