// Draws files as a teacher might paste and join them, and runs the catalog program on them. A file is
// drawn in parts, so the test knows what it holds without having to read it.
//
//     test_files CATALOG WORDS TABLE
//
// It overwrites WORDS and TABLE, and after a failure they're the files that failed.
#define _POSIX_C_SOURCE 200809L
#include <locale.h>
#include <stdarg.h>
#include <stdbool.h>
#include <stdio.h>
#include <stdlib.h>
#include <string.h>
#include <sys/wait.h>
#include "nearword.h"
#include "testing.h"

#define ONE_OF(array) ((array)[below(COUNT(array))])
#define APPEND(text, ...) snprintf((text) + strlen(text), sizeof(text) - strlen(text), __VA_ARGS__)

enum { MAX_LINES = 12, LINE_ROOM = 128 };

#define MARK "\uFEFF"

static const char *const marks[] = {"", "", "", MARK, MARK MARK, MARK MARK MARK};
static const char *const gaps[] = {"", "", "", " ", "\t", "  ", " \t ", "\t\t "};
static const char *const endings[] = {"\n", "\r\n", "\r"};

// Most of these could be taken for a space, a mark or a line's ending, or share bytes with one.
static const char *const letters[] = {
  "н", "ө", "Р", "z", "\f", "\v", "\xc2\x85", "\u00A1", "\u2003", "\u200C", "\u2028", "\uFEFE", "\U0010FFFF",
};

static const char *const bad_bytes[] = {"\xed\xee\xec", "\xd0", "\xa0", "\xef\xbb", "\xf0\x9f\x98", "\xff\xfe"};

typedef struct { const char *bytes, *name; } Unseen;

static const Unseen unseen[] = {{MARK, "U+FEFF"}, {"\u00A0", "U+00A0"}, {"\u200B", "U+200B"}};

typedef struct {
  const char *marks, *before, *after, *ending;
  char text[LINE_ROOM];  // A word or an entry, or empty if the line is to be skipped.
  bool has_zero, has_bad_bytes, is_bad_entry;
} Line;

typedef struct { const char *path; Line lines[MAX_LINES]; size_t count; } File;
typedef struct { int code; char printed[1 << 16]; } Run;

static const char *catalog;
static File words, table;

static void draw_word(Line *line) {
  APPEND(line->text, "%s", ONE_OF(letters));
  for (size_t left = below(4); left > 0; left--) {
    APPEND(line->text, "%s", ONE_OF(gaps));
    APPEND(line->text, "%s", ONE_OF(letters));
  }
}

// Each line of the table has a typed letter of its own, so that no two disagree.
static char typed_letter(size_t at) { return 'A' + at; }

static void draw_entry(Line *line) { APPEND(line->text, "%c ө %u", typed_letter(line - table.lines), below(10)); }

static void draw(File *file, void draw_text(Line *)) {
  file->count = below(MAX_LINES + 1);
  for (size_t at = 0; at < file->count; at++) {
    Line *line = &file->lines[at];
    *line = (Line){.marks = ONE_OF(marks)};
    line->before = ONE_OF(gaps);
    if (below(3)) draw_text(line);
    line->after = ONE_OF(gaps);
    line->ending = at + 1 == file->count && below(2) ? "" : ONE_OF(endings);

    // A bare LF after a CR would be the rest of that ending, and not a line.
    bool is_bare_lf = !*line->marks && !*line->before && !*line->text && !*line->after && *line->ending == '\n';
    if (is_bare_lf && at > 0 && strcmp(line[-1].ending, "\r") == 0) line->ending = "\r";
  }
}

// A line's text, without any marks that landed at the very start of the line.
static const char *text_of(const Line *line) {
  const char *text = line->text;
  while (!*line->before && strstr(text, MARK) == text) text += strlen(MARK);
  return text;
}

static void save(const File *file) {
  FILE *saved = fopen(file->path, "w");
  EXPECT(saved);
  for (const Line *line = file->lines; line < file->lines + file->count; line++) {
    fprintf(saved, "%s%s%s", line->marks, line->before, line->text);
    if (line->has_zero) fputc(0, saved);
    fprintf(saved, "%s%s", line->after, line->ending);
  }

  EXPECT(fclose(saved) == 0);
}

// Saves just the words or the entries, each with an LF.
static void save_tidily(const File *file) {
  FILE *saved = fopen(file->path, "w");
  EXPECT(saved);
  for (const Line *line = file->lines; line < file->lines + file->count; line++) {
    if (*text_of(line)) fprintf(saved, "%s\n", text_of(line));
  }

  EXPECT(fclose(saved) == 0);
}

// Takes the rest of the shell's command, after the two files.
static Run run(const char *rest) {
  char command[1 << 14] = "";
  APPEND(command, "exec '%s' '%s' '%s' %s", catalog, words.path, table.path, rest);
  FILE *output = popen(command, "r");
  EXPECT(output);

  Run result = {0};
  EXPECT(fread(result.printed, 1, sizeof result.printed, output) < sizeof result.printed);
  int status = pclose(output);
  EXPECT(WIFEXITED(status));
  result.code = WEXITSTATUS(status);
  return result;
}

// No search fails, each word finds itself first, at 0, and all the answers are those of the tidy files.
static void expect_accepted(void) {
  // The empty query would find a stray space, and a typed letter shows whether its entry is used.
  char queries[1 << 12] = "''";
  for (size_t at = 0; at < table.count; at++) APPEND(queries, " %c", typed_letter(at));
  for (size_t at = 0; at < words.count; at++) APPEND(queries, " '%s'", text_of(&words.lines[at]));

  save_tidily(&words);
  save_tidily(&table);
  Run tidy = run(queries);
  save(&words);
  save(&table);
  Run pasted = run(queries);

  EXPECT(tidy.code == 0 && pasted.code == 0);
  EXPECT(strcmp(pasted.printed, tidy.printed) == 0);
  for (size_t at = 0; at < words.count; at++) {
    const char *word = text_of(&words.lines[at]);
    char finds_itself[3 * LINE_ROOM] = "";
    APPEND(finds_itself, "\n%s\n  %s (0)\n", word, word);
    EXPECT(!*word || strstr(pasted.printed, finds_itself));
  }
}

static void test_sound_files(void) {
  draw(&words, draw_word);
  draw(&table, draw_entry);
  expect_accepted();
}

// Puts a piece into a line's text, at either end or between two letters.
static void insert(Line *line, const char *piece) {
  char *place = line->text + below(strlen(line->text) + 1);
  while ((*place & 0xc0) == 0x80) place++;
  memmove(place + strlen(piece), place, strlen(place) + 1);
  memcpy(place, piece, strlen(piece));
}

// Gives faults to a few lines, or to none. A line may get several.
static void spoil(File *file) {
  for (Line *line = file->lines; line < file->lines + file->count; line++) {
    if (below(5)) continue;
    if ((line->is_bad_entry = file == &table && !below(3))) strcpy(line->text, "у у 2");
    for (size_t left = below(3); left > 0; left--) insert(line, ONE_OF(unseen).bytes);
    if ((line->has_bad_bytes = !below(3))) insert(line, ONE_OF(bad_bytes));
    line->has_zero = !below(10);
  }
}

// The saved files are refused with this message on standard error, and nothing on standard output.
static void expect_refusal(const char *format, ...) {
  char message[1 << 12];
  va_list arguments;
  va_start(arguments, format);
  vsnprintf(message, sizeof message, format, arguments);
  va_end(arguments);

  Run errors = run("ном 2>&1 > /dev/null");
  EXPECT(errors.code == 1 && strcmp(errors.printed, message) == 0);
  EXPECT(!*run("ном 2> /dev/null").printed);
}

static const Unseen *first_unseen(const char *text) {
  for (; *text; text++) {
    for (const Unseen *one = unseen; one < unseen + COUNT(unseen); one++) {
      if (strstr(text, one->bytes) == text) return one;
    }
  }

  return NULL;
}

// Expects a refusal for the fault that ranks first in this file, or returns false if it has none.
static bool expect_first_fault(const File *file) {
  for (size_t at = 0; at < file->count; at++) {
    if (!file->lines[at].has_zero) continue;
    expect_refusal("%s has a zero byte. Save it as UTF-8 text.\n", file->path);
    return true;
  }

  for (size_t at = 0; at < file->count; at++) {
    const Line *line = &file->lines[at];
    if (line->has_bad_bytes) {
      expect_refusal("%s, line %zu, isn't UTF-8.\n", file->path, at + 1);
      return true;
    }

    const Unseen *first = first_unseen(text_of(line));
    if (first) {
      expect_refusal("%s, line %zu, has a character that can't be seen (%s).\n", file->path, at + 1, first->name);
      return true;
    }
  }

  for (const Line *line = file->lines; line < file->lines + file->count; line++) {
    if (!line->is_bad_entry) continue;
    expect_refusal("The table's line \"%s%s%s\" has one letter twice.\n", line->before, text_of(line), line->after);
    return true;
  }

  return false;
}

static void test_spoiled_files(void) {
  draw(&words, draw_word);
  draw(&table, draw_entry);
  spoil(&words);
  spoil(&table);
  save(&words);
  save(&table);
  if (!expect_first_fault(&table) && !expect_first_fault(&words)) expect_accepted();
}

static nearword_Answer give_word(void *word, nearword_Str key) {
  return key.size == 0 ? answer_with(word) : (nearword_Answer){.kind = nearword_Answer_end};
}

static bool fails_a_search(char *word) {
  nearword_PricesOrPricesError prices = nearword_Prices_new(&(nearword_Costs){1, 1, 1}, (nearword_SubstitutionSlice){0});
  EXPECT(prices.kind == nearword_PricesOrPricesError_ok);
  nearword_SuggestionListOrSearchError found =
    nearword_search(&prices.ok, (nearword_Bytes){0}, &(nearword_Limits){1, 1}, give_word, word);
  nearword_drop_Prices(&prices.ok);

  bool has_failed = found.kind == nearword_SuggestionListOrSearchError_failed;
  if (has_failed) nearword_drop_SearchError(&found.failed);
  else nearword_drop_SuggestionList(&found.ok);
  return has_failed;
}

// At the edges of UTF-8, the catalog refuses each word that the library would fail a search over.
static void test_words_that_fail_a_search(void) {
  table.count = 0;
  save(&table);
  words.count = 1;
  size_t refused = 0;
  for (const char *first = "\x80\xbf\xc0\xc1\xc2\xdf\xe0\xe1\xed\xef\xf0\xf1\xf4\xf5\xf7\xf8\xfc\xff"; *first; first++) {
    for (const char *second = "\x7f\x80\x8f\x90\x9f\xa0\xbf\xc0"; *second; second++) {
      for (const char *rest = "\x80\xbf\xc0"; *rest; rest++) {
        for (size_t size = 2; size <= 5; size++) {
          words.lines[0] = (Line){"", "", "", "", .text = {*first, *second, *rest, *rest, *rest}};
          words.lines[0].text[size] = 0;
          if (!fails_a_search(words.lines[0].text)) continue;
          save(&words);
          expect_refusal("%s, line 1, isn't UTF-8.\n", words.path);
          refused++;
        }
      }
    }
  }

  EXPECT(refused > 1000);
}

// Nothing else is refused.
static void test_every_letter(void) {
  table.count = 0;
  save(&table);
  FILE *saved = fopen(words.path, "w");
  EXPECT(saved);
  for (unsigned letter = 1; letter <= 0x10ffff; letter++) {
    if ((0xd800 <= letter && letter <= 0xdfff) || letter == 0xa0 || letter == 0x200b) continue;
    EXPECT(fprintf(saved, "%lc\n", letter) > 0);
  }

  EXPECT(fclose(saved) == 0);
  EXPECT(run("\U0010FFFF").code == 0);
}

int main(int argc, char **argv) {
  EXPECT(argc == 4 && setlocale(LC_CTYPE, "C.UTF-8"));
  catalog = argv[1];
  words.path = argv[2];
  table.path = argv[3];
  run_rounds(500, test_sound_files);
  run_rounds(1500, test_spoiled_files);
  test_words_that_fail_a_search();
  test_every_letter();
  return 0;
}
