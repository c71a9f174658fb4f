// Checks longer and free entries as C sees them, against the model, in small random catalogs.
#define _POSIX_C_SOURCE 200809L
#include <locale.h>
#include "test_teacher.h"

enum { ROUNDS = 20000, MAX_WORDS = 40 };

// What the rounds have checked: longer edits by the sizes of their two sides, free edits, and exact
// matches that an earlier word tied with.
static struct { size_t longer_edits[MAX_SIDE + 1][MAX_SIDE + 1], free_edits, exact_ties; } checked;

// These take from one to four bytes.
static void random_letters(wchar_t *letters, size_t size) {
  for (size_t at = 0; at < size; at++) letters[at] = L"kө\x800\x10ffff"[below(4)];
  letters[size] = 0;
}

// Strings together the typed or the meant sides of a few entries, and stray letters.
static void random_word(const Teacher *teacher, wchar_t *letters, bool is_typed, size_t most) {
  letters[0] = 0;
  for (uint32_t parts = below(4); parts > 0; parts--) {
    wchar_t part[MAX_SIDE + 1];
    random_letters(part, 1);
    if (teacher->line_count > 0 && below(4)) {
      const Line *line = &teacher->lines[below(teacher->line_count)];
      wcscpy(part, is_typed ? line->typed : line->meant);
    }

    wcsncat(letters, part, most - wcslen(letters));
  }
}

// Each price is a few times `unit`.
static Teacher random_teacher(uint32_t unit) {
  Teacher teacher = {.costs = {unit * (1 + below(9)), unit * (1 + below(9)), unit * (1 + below(9))}};
  for (uint32_t tries = below(8); tries > 0; tries--) {
    Line line = {.cost = unit * below(8)};
    random_letters(line.typed, 1 + below(MAX_SIDE));
    random_letters(line.meant, 1 + below(MAX_SIDE));
    if (!wcscmp(line.typed, line.meant) || listed(&teacher, line.typed, line.meant)) continue;
    teacher.lines[teacher.line_count++] = line;
  }

  return teacher;
}

static void count_edits(nearword_SuggestionList found) {
  for (const nearword_Suggestion *one = found.data; one < found.data + found.size; one++) {
    for (const nearword_Edit *edit = one->edits.data; edit < one->edits.data + one->edits.size; edit++) {
      checked.free_edits += edit->cost == 0;
      if (edit->change.kind != nearword_Change_respelled) continue;
      checked.longer_edits[edit->change.respelled.typed.size][edit->change.respelled.meant.size]++;
    }
  }
}

static void run_round(void) {
  // In some rounds, the prices are so high that a few of them add up to more than 32 bits hold.
  uint32_t unit = below(4) ? 1 : UINT32_MAX / 9;
  Teacher teacher = random_teacher(unit);

  char words[MAX_WORDS][WORD_ROOM];
  size_t count = below(MAX_WORDS);
  for (size_t i = 0; i < count; i++) {
    wchar_t word[MAX_LETTERS + 1];
    random_word(&teacher, word, false, (WORD_ROOM - 1) / 4);
    wcstombs(words[i], word, WORD_ROOM);
  }

  // Sometimes the index has the query too.
  wchar_t query[MAX_LETTERS + 1];
  random_word(&teacher, query, true, MAX_LETTERS);
  if (below(4) == 0 && wcstombs(NULL, query, 0) < WORD_ROOM) wcstombs(words[count++], query, WORD_ROOM);

  Index index = index_of(words, count);
  nearword_Prices prices = prices_of(&teacher);
  nearword_Limits limits = {.max_cost = least((uint64_t)unit * below(14), UINT32_MAX), .max_suggestions = below(8)};
  nearword_SuggestionList found = search(&prices, &(Cursor){.index = &index}, query, limits);
  nearword_drop_Prices(&prices);  // The edits have their own copies of an entry's letters.
  checked.exact_ties += expect_closest(&teacher, &index, query, limits, found);
  count_edits(found);
  nearword_drop_SuggestionList(&found);
}

int main(void) {
  EXPECT(setlocale(LC_CTYPE, "C.UTF-8"));
  run_rounds(ROUNDS, run_round);

  EXPECT(checked.free_edits >= 1000 && checked.exact_ties >= 20);
  for (int typed = 1; typed <= MAX_SIDE; typed++) {
    for (int meant = 1; meant <= MAX_SIDE; meant++) {
      size_t count = checked.longer_edits[typed][meant];
      EXPECT(typed + meant == 2 ? count == 0 : count >= 100);
    }
  }

  return 0;
}
