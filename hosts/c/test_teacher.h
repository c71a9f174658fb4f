// A teacher whose entries may be longer or free, and a slow, plain model of the search with such a table.
// A program that includes this has to set a UTF-8 locale.
#pragma once
#include <wchar.h>
#include "test_index.h"
#include "testing.h"

enum { MAX_SIDE = 4, MAX_TYPED = MAX_SIDE * MAX_LETTERS, MAX_LINES = 100 };

typedef struct { wchar_t typed[MAX_SIDE + 1], meant[MAX_SIDE + 1]; uint32_t cost; } Line;
typedef struct { nearword_Costs costs; Line lines[MAX_LINES]; size_t line_count; } Teacher;

static inline nearword_U32Slice side_of(const wchar_t *letters) {
  return (nearword_U32Slice){(const uint32_t *)letters, wcslen(letters)};
}

static inline nearword_Prices prices_of(const Teacher *teacher) {
  nearword_Entry entries[MAX_LINES];
  for (size_t i = 0; i < teacher->line_count; i++) {
    const Line *line = &teacher->lines[i];
    entries[i] = (nearword_Entry){side_of(line->typed), side_of(line->meant), line->cost};
  }

  nearword_PricesOrPricesError made =
    nearword_Prices_from_entries(&teacher->costs, (nearword_EntrySlice){entries, teacher->line_count});
  EXPECT(made.kind == nearword_PricesOrPricesError_ok);
  return made.ok;
}

static inline nearword_SuggestionList search(const nearword_Prices *prices, Cursor *cursor, const wchar_t *query,
                                             nearword_Limits limits) {
  char text[4 * MAX_TYPED + 1];
  nearword_Bytes bytes = {(const uint8_t *)text, wcstombs(text, query, sizeof text)};
  nearword_SuggestionListOrSearchError found = nearword_search(prices, bytes, &limits, seek_index, cursor);
  EXPECT(found.kind == nearword_SuggestionListOrSearchError_ok);
  return found.ok;
}

// The rest is the model, which works in code points, and calls none of the library.

static inline bool starts_with(const wchar_t *text, const wchar_t *start) {
  while (*start && *text == *start) text++, start++;
  return !*start;
}

// Returns the teacher's line for two sides, or NULL if they aren't listed.
static inline const Line *listed(const Teacher *teacher, const wchar_t *typed, const wchar_t *meant) {
  for (const Line *line = teacher->lines; line < teacher->lines + teacher->line_count; line++) {
    if (!wcscmp(line->typed, typed) && !wcscmp(line->meant, meant)) return line;
  }

  return NULL;
}

// Returns what each word of the index costs. A cell is for what's left of the query and the word.
static inline uint64_t *plain_costs(const Teacher *teacher, const Index *index, const wchar_t *query) {
  nearword_Costs costs = teacher->costs;
  size_t typed = wcslen(query);
  const Line *usable[MAX_TYPED + 1][MAX_LINES + 1] = {0};
  for (size_t i = 0; i < typed; i++) {
    for (size_t at = 0, count = 0; at < teacher->line_count; at++) {
      if (starts_with(&query[i], teacher->lines[at].typed)) usable[i][count++] = &teacher->lines[at];
    }
  }

  uint64_t *all = calloc(index->count + 1, sizeof *all), rest[MAX_TYPED + 1][MAX_LETTERS + 1];
  EXPECT(all);
  for (size_t w = 0; w < index->count; w++) {
    wchar_t word[MAX_LETTERS + 1];
    size_t meant = mbstowcs(word, index->words[w], MAX_LETTERS + 1);
    for (size_t i = typed + 1; i-- > 0;) {
      for (size_t j = meant + 1; j-- > 0;) {
        rest[i][j] = (typed - i) * (uint64_t)costs.deletion + (meant - j) * (uint64_t)costs.insertion;
        if (i == typed || j == meant) continue;

        uint64_t best = least(rest[i + 1][j] + costs.deletion, rest[i][j + 1] + costs.insertion);
        uint64_t charge = query[i] == word[j] ? 0 : costs.replacement;
        for (const Line **line = usable[i]; *line; line++) {
          if (!starts_with(&word[j], (*line)->meant)) continue;
          size_t read = wcslen((*line)->typed), written = wcslen((*line)->meant);
          if (read == 1 && written == 1) charge = (*line)->cost;
          else best = least(best, rest[i + read][j + written] + (*line)->cost);
        }

        rest[i][j] = least(best, rest[i + 1][j + 1] + charge);
      }
    }

    all[w] = rest[0][0];
  }

  return all;
}

static inline void copy_side(wchar_t *side, nearword_CharList letters) {
  EXPECT(1 <= letters.size && letters.size <= MAX_SIDE);
  memcpy(side, letters.data, letters.size * sizeof *side);
}

// Returns an edit's two sides, and what the teacher charges for an edit of its kind.
static inline Line line_of(const Teacher *teacher, const nearword_Change *change) {
  nearword_Costs costs = teacher->costs;
  Line line = {0};
  if (change->kind == nearword_Change_inserted) return (Line){{0}, {change->inserted}, costs.insertion};
  if (change->kind == nearword_Change_deleted) return (Line){{change->deleted}, {0}, costs.deletion};
  if (change->kind == nearword_Change_replaced) {
    line = (Line){{change->replaced.typed}, {change->replaced.meant}, costs.replacement};
    EXPECT(!listed(teacher, line.typed, line.meant));
    return line;
  }

  if (change->kind == nearword_Change_substituted) {
    line = (Line){{change->substituted.typed}, {change->substituted.meant}, 0};
  } else {
    EXPECT(change->kind == nearword_Change_respelled);
    copy_side(line.typed, change->respelled.typed);
    copy_side(line.meant, change->respelled.meant);
  }

  const Line *given = listed(teacher, line.typed, line.meant);
  EXPECT(given);
  return *given;
}

// Makes the edits from left to right, checks each one, and expects to end up with the word.
static inline void expect_edits(const Teacher *teacher, const wchar_t *query, const char *word,
                                const nearword_Suggestion *found) {
  wchar_t made[MAX_TYPED + MAX_SIDE * MAX_LETTERS + 1] = L"", wanted[MAX_LETTERS + 1];
  int64_t read = 0;
  uint64_t total = 0;
  for (size_t i = 0; i < found->edits.size; i++) {
    const nearword_Edit *edit = &found->edits.data[i];
    Line line = line_of(teacher, &edit->change);
    EXPECT(read <= edit->at && edit->at <= (int64_t)wcslen(query) && starts_with(&query[edit->at], line.typed));
    EXPECT(edit->cost == line.cost);
    wcscat(wcsncat(made, &query[read], edit->at - read), line.meant);
    read = edit->at + wcslen(line.typed);
    total += edit->cost;
  }

  mbstowcs(wanted, word, MAX_LETTERS + 1);
  EXPECT(!wcscmp(wcscat(made, &query[read]), wanted) && total == found->cost);
}

// Picks the query if the index has it, and then the cheapest word that's left, again and again. Expects
// the same suggestions. Returns whether an exact match had to win a tie with an earlier word.
static inline bool expect_closest(const Teacher *teacher, const Index *index, const wchar_t *query,
                                  nearword_Limits limits, nearword_SuggestionList found) {
  char text[4 * MAX_TYPED + 1];
  wcstombs(text, query, sizeof text);
  char (*exact)[WORD_ROOM] = bsearch(text, index->words, index->count, WORD_ROOM, compare_words);

  uint64_t *plain = plain_costs(teacher, index, query);
  bool won_a_tie = false;
  size_t rank = 0;
  for (; rank < limits.max_suggestions && rank < index->count; rank++) {
    size_t best = 0;
    for (size_t i = 1; i < index->count; i++) best = plain[i] < plain[best] ? i : best;
    if (rank == 0 && exact) {
      won_a_tie = exact != &index->words[best];
      best = exact - index->words;
    }

    if (plain[best] > limits.max_cost) break;

    EXPECT(rank < found.size);
    const nearword_Suggestion *one = &found.data[rank];
    EXPECT(is_text(one->word, index->words[best]));
    EXPECT(one->cost == plain[best]);
    expect_edits(teacher, query, index->words[best], one);
    plain[best] = UINT64_MAX;
  }

  EXPECT(rank == found.size);
  free(plain);
  return won_a_tie;
}
