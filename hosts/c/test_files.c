// Draws files as a teacher might paste and join them, and runs the catalog program on them. A file is
// drawn in parts, so the test knows what it holds without having to read it.
//
//     test_files CATALOG WORDS TABLE
//
// It overwrites WORDS and TABLE, and after a failure they're the files that failed.
#define _POSIX_C_SOURCE 200809L
#include <stdbool.h>
#include <stdio.h>
#include <stdlib.h>
#include <string.h>
#include <sys/wait.h>

#define EXPECT(condition) ((condition) ? (void)0 : (printf("FAILED at line %d: %s\n", __LINE__, #condition), exit(1)))
#define COUNT(array) (sizeof(array) / sizeof *(array))
#define ONE_OF(array) ((array)[below(COUNT(array))])
#define APPEND(text, ...) snprintf((text) + strlen(text), sizeof(text) - strlen(text), __VA_ARGS__)

enum { MAX_LINES = 12, LINE_ROOM = 128 };

#define MARK "\uFEFF"

static const char *const marks[] = {"", "", MARK};
static const char *const gaps[] = {"", "", "", " ", "\t", "  ", " \t ", "\t\t "};
static const char *const endings[] = {"\n", "\r\n", "\r"};

// Most of these could be taken for a space, a mark or a line's ending, or share bytes with one.
static const char *const letters[] = {
  "н", "ө", "Р", "z", "\f", "\v", "\xc2\x85", "\u00A1", "\u2003", "\u200C", "\u2028", "\uFEFE", "\U0010FFFF",
};

// Its text is a word or an entry, or is empty if the line is to be skipped.
typedef struct { const char *marks, *before, *after, *ending; char text[LINE_ROOM]; } Line;
typedef struct { const char *path; Line lines[MAX_LINES]; size_t count; } File;
typedef struct { int code; char printed[1 << 16]; } Run;

static const char *catalog;
static File words, table;

static size_t below(size_t end) {
  static unsigned seed = 1;
  return rand_r(&seed) % end;
}

static void draw_word(Line *line) {
  APPEND(line->text, "%s", ONE_OF(letters));
  for (size_t left = below(4); left > 0; left--) {
    APPEND(line->text, "%s", ONE_OF(gaps));
    APPEND(line->text, "%s", ONE_OF(letters));
  }
}

// Each line of the table has a typed letter of its own, so that no two disagree.
static char typed_letter(size_t at) { return 'A' + at; }

static void draw_entry(Line *line) { APPEND(line->text, "%c ө %zu", typed_letter(line - table.lines), below(10)); }

static void draw(File *file, void draw_text(Line *)) {
  file->count = below(MAX_LINES + 1);
  for (size_t at = 0; at < file->count; at++) {
    Line *line = &file->lines[at];
    *line = (Line){.marks = ONE_OF(marks)};
    line->before = ONE_OF(gaps);
    if (below(3)) draw_text(line);
    line->after = ONE_OF(gaps);
    line->ending = at + 1 == file->count && below(2) ? "" : ONE_OF(endings);
  }
}

static void save(const File *file) {
  FILE *saved = fopen(file->path, "w");
  EXPECT(saved);
  for (const Line *line = file->lines; line < file->lines + file->count; line++) {
    fprintf(saved, "%s%s%s%s%s", line->marks, line->before, line->text, line->after, line->ending);
  }

  EXPECT(fclose(saved) == 0);
}

// Saves just the words or the entries, each with an LF.
static void save_tidily(const File *file) {
  FILE *saved = fopen(file->path, "w");
  EXPECT(saved);
  for (const Line *line = file->lines; line < file->lines + file->count; line++) {
    if (*line->text) fprintf(saved, "%s\n", line->text);
  }

  EXPECT(fclose(saved) == 0);
}

// Takes the rest of the shell's command, after the two files.
static Run run(const char *rest) {
  char command[1 << 14] = "";
  APPEND(command, "exec '%s' '%s' '%s' %s", catalog, words.path, table.path, rest);
  FILE *output = popen(command, "r");
  EXPECT(output);

  Run result = {0};
  EXPECT(fread(result.printed, 1, sizeof result.printed, output) < sizeof result.printed);
  int status = pclose(output);
  EXPECT(WIFEXITED(status));
  result.code = WEXITSTATUS(status);
  return result;
}

// No search fails, each word finds itself first, at 0, and all the answers are those of the tidy files.
static void expect_accepted(void) {
  // The empty query would find a stray space, and a typed letter shows whether its entry is used.
  char queries[1 << 12] = "''";
  for (size_t at = 0; at < table.count; at++) APPEND(queries, " %c", typed_letter(at));
  for (size_t at = 0; at < words.count; at++) APPEND(queries, " '%s'", words.lines[at].text);

  save_tidily(&words);
  save_tidily(&table);
  Run tidy = run(queries);
  save(&words);
  save(&table);
  Run pasted = run(queries);

  EXPECT(tidy.code == 0 && pasted.code == 0);
  EXPECT(strcmp(pasted.printed, tidy.printed) == 0);
  for (size_t at = 0; at < words.count; at++) {
    const char *word = words.lines[at].text;
    char finds_itself[3 * LINE_ROOM] = "";
    APPEND(finds_itself, "\n%s\n  %s (0)\n", word, word);
    EXPECT(!*word || strstr(pasted.printed, finds_itself));
  }
}

static void test_sound_files(void) {
  for (int round = 0; round < 500; round++) {
    draw(&words, draw_word);
    draw(&table, draw_entry);
    expect_accepted();
  }
}

int main(int argc, char **argv) {
  EXPECT(argc == 4);
  catalog = argv[1];
  words.path = argv[2];
  table.path = argv[3];
  test_sound_files();
  return 0;
}
