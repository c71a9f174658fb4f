// Searches an index of real size with the Latin table, and checks the seeks and the words that are found.
//
//     test_latin LATIN_TABLE WORD_COUNT
#define _POSIX_C_SOURCE 200809L
#include <locale.h>
#include <time.h>
#include "test_teacher.h"

// The model is slow, so it only checks the first few queries at each limit.
enum { CHECKED_QUERIES = 3 };

static Teacher read_teacher(const char *path) {
  FILE *file = fopen(path, "r");
  EXPECT(file);
  Teacher teacher = {.costs = {.insertion = 10, .deletion = 10, .replacement = 10}};
  for (Line line; fscanf(file, "%4ls %4ls %u", line.typed, line.meant, &line.cost) == 3;) {
    EXPECT(teacher.line_count < MAX_LINES);
    teacher.lines[teacher.line_count++] = line;
  }

  EXPECT(feof(file));
  fclose(file);
  return teacher;
}

// Spells each letter of a word in the first way that the table lists. A slip leaves one letter out.
static void type_in_latin(const Teacher *teacher, const char *word, bool has_slip, wchar_t *query) {
  wchar_t letters[MAX_LETTERS + 1];
  query[0] = 0;
  size_t size = mbstowcs(letters, word, MAX_LETTERS + 1), left_out = has_slip ? below(size) : size;
  for (size_t at = 0; at < size; at++) {
    if (at == left_out) continue;
    size_t i = 0;
    while (wcscmp(teacher->lines[i].meant, (wchar_t[]){letters[at], 0})) EXPECT(++i < teacher->line_count);
    wcscat(query, teacher->lines[i].typed);
  }
}

typedef struct { Teacher teacher; nearword_Prices prices; Index index; } School;
typedef struct { size_t mean_seeks, in_top_five; } Outcome;

// Searches for words of the index as they're typed in Latin letters.
static Outcome test_pupils(const School *school, uint32_t max_cost, bool has_slip, int queries) {
  nearword_Limits limits = {.max_cost = max_cost, .max_suggestions = 10};
  size_t in_top_five = 0;
  clock_t ticks = 0;
  Cursor cursor = {.index = &school->index};
  for (int i = 0; i < queries; i++) {
    const char *word = school->index.words[below(school->index.count)];
    wchar_t query[MAX_TYPED + 1];
    type_in_latin(&school->teacher, word, has_slip, query);

    clock_t start = clock();
    nearword_SuggestionList found = search(&school->prices, &cursor, query, limits);
    ticks += clock() - start;

    if (i < CHECKED_QUERIES) expect_closest(&school->teacher, &school->index, query, limits, found);
    for (size_t rank = 0; rank < least(found.size, 5); rank++) in_top_five += is_text(found.data[rank].word, word);
    nearword_drop_SuggestionList(&found);
  }

  printf("%zu words, Latin%s, max_cost %u: %zu seeks and %.3f ms a search, and %zu of %d in the top five\n",
         school->index.count, has_slip ? " with a slip" : "", max_cost, cursor.seeks / queries,
         1000.0 * ticks / CLOCKS_PER_SEC / queries, in_top_five, queries);
  return (Outcome){cursor.seeks / queries, in_top_five};
}

int main(int argc, char **argv) {
  EXPECT(argc == 3 && setlocale(LC_CTYPE, "C.UTF-8"));
  School school = {.teacher = read_teacher(argv[1]), .index = large_index(strtoul(argv[2], NULL, 10))};
  school.prices = prices_of(&school.teacher);

  // It still leaps. A typed letter such as i has several meanings, and each is a prefix that can match,
  // so it takes a few times the seeks that test_library.c allows.
  EXPECT(test_pupils(&school, 9, false, 300).mean_seeks < 100);
  Outcome usual = test_pupils(&school, 14, false, 300);
  EXPECT(usual.mean_seeks < 3000 && usual.in_top_five >= 290);
  EXPECT(test_pupils(&school, 24, false, 40).mean_seeks < 70 * 1000);

  // The usual spellings are free, so the catalog's limit has room for a slip. A short word that has lost
  // a letter is as near to many others, so not all are found.
  EXPECT(test_pupils(&school, 0, false, 300).mean_seeks < 30);
  Outcome slipped = test_pupils(&school, 14, true, 300);
  EXPECT(slipped.mean_seeks < 3000 && slipped.in_top_five >= 200);

  nearword_drop_Prices(&school.prices);
  free(school.index.words);
  return 0;
}
