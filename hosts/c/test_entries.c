// Checks longer and free entries as C sees them: in small random catalogs, and with the Latin table on
// an index of real size. The model here works in code points, and calls none of the library.
//
//     test_entries LATIN_TABLE WORD_COUNT
#define _POSIX_C_SOURCE 200809L
#include <locale.h>
#include <stdio.h>
#include <stdlib.h>
#include <string.h>
#include <time.h>
#include <wchar.h>
#include "nearword.h"
#include "test_index.h"
#include "testing.h"

enum { MAX_SIDE = 4, MAX_TYPED = MAX_SIDE * MAX_LETTERS, MAX_LINES = 100 };
enum { CHECKED_QUERIES = 3 };

typedef struct { wchar_t typed[MAX_SIDE + 1], meant[MAX_SIDE + 1]; uint32_t cost; } Line;

static nearword_Costs costs;
static Line lines[MAX_LINES];
static size_t line_count;
static Index sorted;
static Cursor cursor = {.index = &sorted};

// How many longer edits were checked, by the sizes of their two sides.
static size_t checked[MAX_SIDE + 1][MAX_SIDE + 1];

// How many free edits were checked, and how many exact matches that an earlier word tied with.
static size_t free_edits, exact_ties;

static nearword_U32Slice side_of(const wchar_t *letters) {
  return (nearword_U32Slice){(const uint32_t *)letters, wcslen(letters)};
}

static nearword_PricesOrPricesError make_prices(void) {
  nearword_Entry entries[MAX_LINES];
  for (size_t i = 0; i < line_count; i++) {
    entries[i] = (nearword_Entry){side_of(lines[i].typed), side_of(lines[i].meant), lines[i].cost};
  }

  return nearword_Prices_from_entries(&costs, (nearword_EntrySlice){entries, line_count});
}

static nearword_SuggestionList search(const nearword_Prices *prices, const wchar_t *query, nearword_Limits limits) {
  char text[4 * MAX_TYPED + 1];
  nearword_Bytes bytes = {(const uint8_t *)text, wcstombs(text, query, sizeof text)};
  nearword_SuggestionListOrSearchError found = nearword_search(prices, bytes, &limits, seek_index, &cursor);
  EXPECT(found.kind == nearword_SuggestionListOrSearchError_ok);
  return found.ok;
}

static bool starts_with(const wchar_t *text, const wchar_t *start) {
  while (*start && *text == *start) text++, start++;
  return !*start;
}

// Returns the teacher's line for two sides, or NULL if they aren't listed.
static const Line *listed(const wchar_t *typed, const wchar_t *meant) {
  for (size_t i = 0; i < line_count; i++) {
    if (!wcscmp(lines[i].typed, typed) && !wcscmp(lines[i].meant, meant)) return &lines[i];
  }

  return NULL;
}

// Returns what each word of the index costs. A cell is for what's left of the query and the word.
static uint64_t *plain_costs(const wchar_t *query) {
  size_t typed = wcslen(query);
  const Line *usable[MAX_TYPED + 1][MAX_LINES + 1] = {0};
  for (size_t i = 0; i < typed; i++) {
    for (size_t at = 0, count = 0; at < line_count; at++) {
      if (starts_with(&query[i], lines[at].typed)) usable[i][count++] = &lines[at];
    }
  }

  uint64_t *all = calloc(sorted.count + 1, sizeof *all), rest[MAX_TYPED + 1][MAX_LETTERS + 1];
  EXPECT(all);
  for (size_t w = 0; w < sorted.count; w++) {
    wchar_t word[MAX_LETTERS + 1];
    size_t meant = mbstowcs(word, sorted.words[w], MAX_LETTERS + 1);
    for (size_t i = typed + 1; i-- > 0;) {
      for (size_t j = meant + 1; j-- > 0;) {
        rest[i][j] = (typed - i) * (uint64_t)costs.deletion + (meant - j) * (uint64_t)costs.insertion;
        if (i == typed || j == meant) continue;

        uint64_t best = least(rest[i + 1][j] + costs.deletion, rest[i][j + 1] + costs.insertion);
        uint64_t charge = query[i] == word[j] ? 0 : costs.replacement;
        for (const Line **line = usable[i]; *line; line++) {
          if (!starts_with(&word[j], (*line)->meant)) continue;
          size_t read = wcslen((*line)->typed), written = wcslen((*line)->meant);
          if (read == 1 && written == 1) charge = (*line)->cost;
          else best = least(best, rest[i + read][j + written] + (*line)->cost);
        }

        rest[i][j] = least(best, rest[i + 1][j + 1] + charge);
      }
    }

    all[w] = rest[0][0];
  }

  return all;
}

static void copy_side(wchar_t *side, nearword_CharList letters) {
  EXPECT(1 <= letters.size && letters.size <= MAX_SIDE);
  memcpy(side, letters.data, letters.size * sizeof *side);
}

// Returns an edit's two sides, and what the teacher charges for an edit of its kind.
static Line line_of(const nearword_Change *change) {
  Line line = {0};
  if (change->kind == nearword_Change_inserted) return (Line){{0}, {change->inserted}, costs.insertion};
  if (change->kind == nearword_Change_deleted) return (Line){{change->deleted}, {0}, costs.deletion};
  if (change->kind == nearword_Change_replaced) {
    line = (Line){{change->replaced.typed}, {change->replaced.meant}, costs.replacement};
    EXPECT(!listed(line.typed, line.meant));
    return line;
  }

  if (change->kind == nearword_Change_substituted) {
    line = (Line){{change->substituted.typed}, {change->substituted.meant}, 0};
  } else {
    EXPECT(change->kind == nearword_Change_respelled);
    copy_side(line.typed, change->respelled.typed);
    copy_side(line.meant, change->respelled.meant);
    checked[wcslen(line.typed)][wcslen(line.meant)]++;
  }

  const Line *given = listed(line.typed, line.meant);
  EXPECT(given);
  return *given;
}

// Makes the edits from left to right, checks each one, and expects to end up with the word.
static void expect_edits(const wchar_t *query, const char *word, const nearword_Suggestion *found) {
  wchar_t made[MAX_TYPED + MAX_SIDE * MAX_LETTERS + 1] = L"", wanted[MAX_LETTERS + 1];
  int64_t read = 0;
  uint64_t total = 0;
  for (size_t i = 0; i < found->edits.size; i++) {
    const nearword_Edit *edit = &found->edits.data[i];
    Line line = line_of(&edit->change);
    EXPECT(read <= edit->at && edit->at <= (int64_t)wcslen(query) && starts_with(&query[edit->at], line.typed));
    EXPECT(edit->cost == line.cost);
    free_edits += edit->cost == 0;
    wcscat(wcsncat(made, &query[read], edit->at - read), line.meant);
    read = edit->at + wcslen(line.typed);
    total += edit->cost;
  }

  mbstowcs(wanted, word, MAX_LETTERS + 1);
  EXPECT(!wcscmp(wcscat(made, &query[read]), wanted) && total == found->cost);
}

// Picks the query if the index has it, and then the cheapest word that's left, again and again. Expects
// the same suggestions.
static void expect_closest(const wchar_t *query, nearword_Limits limits, nearword_SuggestionList found) {
  char text[4 * MAX_TYPED + 1];
  wcstombs(text, query, sizeof text);
  char (*exact)[WORD_ROOM] = bsearch(text, sorted.words, sorted.count, WORD_ROOM, compare_words);

  uint64_t *plain = plain_costs(query);
  size_t rank = 0;
  for (; rank < limits.max_suggestions && rank < sorted.count; rank++) {
    size_t best = 0;
    for (size_t i = 1; i < sorted.count; i++) best = plain[i] < plain[best] ? i : best;
    if (rank == 0 && exact) {
      exact_ties += exact != &sorted.words[best];
      best = exact - sorted.words;
    }

    if (plain[best] > limits.max_cost) break;

    EXPECT(rank < found.size);
    const nearword_Suggestion *one = &found.data[rank];
    EXPECT(is_text(one->word, sorted.words[best]));
    EXPECT(one->cost == plain[best]);
    expect_edits(query, sorted.words[best], one);
    plain[best] = UINT64_MAX;
  }

  EXPECT(rank == found.size);
  free(plain);
}

// These take from one to four bytes.
static void random_letters(wchar_t *letters, size_t size) {
  for (size_t at = 0; at < size; at++) letters[at] = L"kө\x800\x10ffff"[below(4)];
  letters[size] = 0;
}

// Strings together the typed or the meant sides of a few entries, and stray letters.
static void random_word(wchar_t *letters, bool is_typed, size_t most) {
  letters[0] = 0;
  for (uint32_t parts = below(4); parts > 0; parts--) {
    wchar_t part[MAX_SIDE + 1];
    random_letters(part, 1);
    if (line_count > 0 && below(4)) wcscpy(part, is_typed ? lines[below(line_count)].typed : lines[below(line_count)].meant);
    wcsncat(letters, part, most - wcslen(letters));
  }
}

static void run_round(void) {
  // In some rounds, the prices are so high that a few of them add up to more than 32 bits hold.
  uint32_t unit = below(4) ? 1 : UINT32_MAX / 9;
  costs = (nearword_Costs){unit * (1 + below(9)), unit * (1 + below(9)), unit * (1 + below(9))};
  line_count = 0;
  for (uint32_t tries = below(8); tries > 0; tries--) {
    Line line = {.cost = unit * below(8)};
    random_letters(line.typed, 1 + below(MAX_SIDE));
    random_letters(line.meant, 1 + below(MAX_SIDE));
    if (wcscmp(line.typed, line.meant) && !listed(line.typed, line.meant)) lines[line_count++] = line;
  }

  wchar_t letters[MAX_LETTERS + 1];
  static char words[40][WORD_ROOM];
  size_t count = below(COUNT(words));
  for (size_t i = 0; i < count; i++) {
    random_word(letters, false, (WORD_ROOM - 1) / 4);
    wcstombs(words[i], letters, WORD_ROOM);
  }

  // Sometimes the index has the query too.
  random_word(letters, true, MAX_LETTERS);
  if (below(4) == 0 && wcstombs(NULL, letters, 0) < WORD_ROOM) wcstombs(words[count++], letters, WORD_ROOM);

  sorted = index_of(words, count);
  nearword_PricesOrPricesError prices = make_prices();
  EXPECT(prices.kind == nearword_PricesOrPricesError_ok);
  nearword_Limits limits = {.max_cost = least((uint64_t)unit * below(14), UINT32_MAX), .max_suggestions = below(8)};
  nearword_SuggestionList found = search(&prices.ok, letters, limits);
  nearword_drop_Prices(&prices.ok);  // The edits have their own copies of an entry's letters.
  expect_closest(letters, limits, found);
  nearword_drop_SuggestionList(&found);
}

static void test_small_catalogs(void) {
  run_rounds(20000, run_round);
  EXPECT(free_edits >= 1000 && exact_ties >= 20);
  for (int typed = 1; typed <= MAX_SIDE; typed++) {
    for (int meant = 1; meant <= MAX_SIDE; meant++) {
      EXPECT(typed + meant == 2 ? checked[typed][meant] == 0 : checked[typed][meant] >= 100);
    }
  }
}

// Returns the error for a table of `kh х 1` and this entry.
static nearword_PricesError refusal(nearword_U32Slice typed, nearword_U32Slice meant) {
  nearword_Entry entries[] = {{side_of(L"kh"), side_of(L"х"), 1}, {typed, meant, 1}};
  nearword_PricesOrPricesError made = nearword_Prices_from_entries(&costs, (nearword_EntrySlice){entries, 2});
  EXPECT(made.kind == nearword_PricesOrPricesError_failed);
  return made.failed;
}

static void test_refusals(void) {
  nearword_PricesError error = refusal((nearword_U32Slice){NULL, 0}, side_of(L"х"));
  EXPECT(error.kind == nearword_PricesError_empty_side && error.empty_side == 1);
  error = refusal(side_of(L"shchh"), side_of(L"щ"));
  EXPECT(error.kind == nearword_PricesError_long_side && error.long_side == 1);
  error = refusal(side_of(L"sh"), (nearword_U32Slice){(uint32_t[]){U'ш', 0xd83d}, 2});
  EXPECT(error.kind == nearword_PricesError_not_a_letter && error.not_a_letter == 1);
}

// A caller from before there were free entries may name their error, and may have stored the numbers.
_Static_assert(nearword_PricesError_free_substitution == 1 && nearword_PricesError_long_side == 6, "renumbered");
_Static_assert(sizeof (nearword_PricesError){0}.free_substitution == sizeof(int64_t), "retyped");

static void test_free_substitution(void) {
  nearword_Costs ordinary = {.insertion = 10, .deletion = 10, .replacement = 10};
  nearword_SubstitutionSlice table = {(nearword_Substitution[]){{U'о', U'ө', 0}}, 1};
  nearword_PricesOrPricesError made = nearword_Prices_new(&ordinary, table);
  EXPECT(made.kind == nearword_PricesOrPricesError_ok);

  static char words[][WORD_ROOM] = {"өвөл"};
  sorted = index_of(words, 1);
  nearword_SuggestionList found = search(&made.ok, L"овол", (nearword_Limits){.max_cost = 0, .max_suggestions = 9});
  EXPECT(found.size == 1 && found.data[0].cost == 0 && found.data[0].edits.size == 2);
  nearword_drop_SuggestionList(&found);
  nearword_drop_Prices(&made.ok);

  ordinary.insertion = 0;
  made = nearword_Prices_new(&ordinary, table);
  EXPECT(made.kind == nearword_PricesOrPricesError_failed && made.failed.kind == nearword_PricesError_free_edit);
}

static void read_table(const char *path) {
  FILE *file = fopen(path, "r");
  EXPECT(file);
  Line line;
  for (line_count = 0; fscanf(file, "%4ls %4ls %u", line.typed, line.meant, &line.cost) == 3; line_count++) {
    EXPECT(line_count < MAX_LINES);
    lines[line_count] = line;
  }

  EXPECT(feof(file));
  fclose(file);
}

// Spells each letter of a word in the first way that the table lists. A slip leaves one letter out.
static void type_in_latin(const char *word, bool has_slip, wchar_t *query) {
  wchar_t letters[MAX_LETTERS + 1];
  query[0] = 0;
  size_t size = mbstowcs(letters, word, MAX_LETTERS + 1), left_out = has_slip ? below(size) : size;
  for (size_t at = 0; at < size; at++) {
    if (at == left_out) continue;
    size_t i = 0;
    while (wcscmp(lines[i].meant, (wchar_t[]){letters[at], 0})) EXPECT(++i < line_count);
    wcscat(query, lines[i].typed);
  }
}

typedef struct { size_t mean_seeks, in_top_five; } Outcome;

// Searches for words of the index as they're typed in Latin letters.
static Outcome test_pupils(const nearword_Prices *prices, uint32_t max_cost, bool has_slip, int queries) {
  nearword_Limits limits = {.max_cost = max_cost, .max_suggestions = 10};
  size_t in_top_five = 0;
  clock_t ticks = 0;
  cursor.seeks = 0;
  for (int i = 0; i < queries; i++) {
    const char *word = sorted.words[below(sorted.count)];
    wchar_t query[MAX_TYPED + 1];
    type_in_latin(word, has_slip, query);

    clock_t start = clock();
    nearword_SuggestionList found = search(prices, query, limits);
    ticks += clock() - start;

    if (i < CHECKED_QUERIES) expect_closest(query, limits, found);
    for (size_t rank = 0; rank < least(found.size, 5); rank++) in_top_five += is_text(found.data[rank].word, word);
    nearword_drop_SuggestionList(&found);
  }

  printf("%zu words, Latin%s, max_cost %u: %zu seeks and %.3f ms a search, and %zu of %d in the top five\n", sorted.count,
         has_slip ? " with a slip" : "", max_cost, cursor.seeks / queries, 1000.0 * ticks / CLOCKS_PER_SEC / queries,
         in_top_five, queries);
  return (Outcome){cursor.seeks / queries, in_top_five};
}

static void test_large_index(const char *table_path, size_t size) {
  costs = (nearword_Costs){.insertion = 10, .deletion = 10, .replacement = 10};
  read_table(table_path);
  nearword_PricesOrPricesError prices = make_prices();
  EXPECT(prices.kind == nearword_PricesOrPricesError_ok);
  sorted = large_index(size);

  // It still leaps. A typed letter such as i has several meanings, and each is a prefix that can match,
  // so it takes a few times the seeks that test_library.c allows.
  EXPECT(test_pupils(&prices.ok, 9, false, 300).mean_seeks < 100);
  Outcome usual = test_pupils(&prices.ok, 14, false, 300);
  EXPECT(usual.mean_seeks < 3000 && usual.in_top_five >= 290);
  EXPECT(test_pupils(&prices.ok, 24, false, 40).mean_seeks < 70 * 1000);

  // The usual spellings are free, so the catalog's limit has room for a slip. A short word that has lost
  // a letter is as near to many others, so not all are found.
  EXPECT(test_pupils(&prices.ok, 0, false, 300).mean_seeks < 30);
  Outcome slipped = test_pupils(&prices.ok, 14, true, 300);
  EXPECT(slipped.mean_seeks < 3000 && slipped.in_top_five >= 200);
  nearword_drop_Prices(&prices.ok);
}

int main(int argc, char **argv) {
  EXPECT(argc == 3 && setlocale(LC_CTYPE, "C.UTF-8"));
  size_t size = strtoul(argv[2], NULL, 10);
  test_small_catalogs();
  test_refusals();
  test_free_substitution();
  test_large_index(argv[1], size);
  free(sorted.words);
  return 0;
}
