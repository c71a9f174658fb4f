// Checks which longer and free entries are accepted, and the errors as C sees them.
#define _POSIX_C_SOURCE 200809L
#include <locale.h>
#include "test_teacher.h"

static const nearword_Costs costs = {.insertion = 10, .deletion = 10, .replacement = 10};

// Returns the error for a table of `kh х 1` and this entry.
static nearword_PricesError refusal(nearword_U32Slice typed, nearword_U32Slice meant) {
  nearword_Entry entries[] = {{side_of(L"kh"), side_of(L"х"), 1}, {typed, meant, 1}};
  nearword_PricesOrPricesError made = nearword_Prices_from_entries(&costs, (nearword_EntrySlice){entries, 2});
  EXPECT(made.kind == nearword_PricesOrPricesError_failed);
  return made.failed;
}

static void test_refusals(void) {
  nearword_PricesError error = refusal((nearword_U32Slice){NULL, 0}, side_of(L"х"));
  EXPECT(error.kind == nearword_PricesError_empty_side && error.empty_side == 1);
  error = refusal(side_of(L"shchh"), side_of(L"щ"));
  EXPECT(error.kind == nearword_PricesError_long_side && error.long_side == 1);
  error = refusal(side_of(L"sh"), (nearword_U32Slice){(uint32_t[]){U'ш', 0xd83d}, 2});
  EXPECT(error.kind == nearword_PricesError_not_a_letter && error.not_a_letter == 1);
}

// A caller from before there were free entries may name their error, and may have stored the numbers.
_Static_assert(nearword_PricesError_free_substitution == 1 && nearword_PricesError_long_side == 6, "renumbered");
_Static_assert(sizeof (nearword_PricesError){0}.free_substitution == sizeof(int64_t), "retyped");

static void test_free_substitution(void) {
  nearword_SubstitutionSlice table = {(nearword_Substitution[]){{U'о', U'ө', 0}}, 1};
  nearword_PricesOrPricesError made = nearword_Prices_new(&costs, table);
  EXPECT(made.kind == nearword_PricesOrPricesError_ok);

  Index index = index_of((char[][WORD_ROOM]){"өвөл"}, 1);
  nearword_Limits limits = {.max_cost = 0, .max_suggestions = 9};
  nearword_SuggestionList found = search(&made.ok, &(Cursor){.index = &index}, L"овол", limits);
  EXPECT(found.size == 1 && found.data[0].cost == 0 && found.data[0].edits.size == 2);
  nearword_drop_SuggestionList(&found);
  nearword_drop_Prices(&made.ok);

  made = nearword_Prices_new(&(nearword_Costs){.insertion = 0, .deletion = 10, .replacement = 10}, table);
  EXPECT(made.kind == nearword_PricesOrPricesError_failed && made.failed.kind == nearword_PricesError_free_edit);
}

int main(void) {
  EXPECT(setlocale(LC_CTYPE, "C.UTF-8"));
  test_refusals();
  test_free_substitution();
  return 0;
}
