# nearword
nearword is a library for C programs that finds the words that someone probably meant to type. It was written for a Mongolian school, whose pupils often search the library's catalog on keyboards that lack Ө and Ү. A teacher's table makes chosen spellings cheap or free, so a pupil can type овол and find өвөл, or type tsetseg and find цэцэг.

You keep your own sorted index of words, and it only has to answer one question: what's the first word at or after this key? nearword leaps over the prefixes that can't match, and returns the closest words, with the edits that turn the query into each.

## Run a search
Save this program as example.c, in this folder. It makes prices from a table, and searches an index of four words for овол.
```c
#include <stdio.h>
#include <string.h>
#include "nearword.h"

static const char *words[] = {"ном", "уул", "үүл", "өвөл", NULL};  // In strcmp's order.

// Answers with the first word at or after the key, which has no zero byte at its end.
static nearword_Answer seek(void *context, nearword_Str key) {
  for (const char **word = context; *word; word++) {
    if (strncmp(*word, key.data, key.size) < 0) continue;
    return (nearword_Answer){.kind = nearword_Answer_word, .word = {(uint8_t *)*word, strlen(*word), 0}};
  }
  return (nearword_Answer){.kind = nearword_Answer_end};
}

int main(void) {
  nearword_Costs costs = {.insertion = 10, .deletion = 10, .replacement = 10};
  nearword_Entry table[] = {
    {.typed = {U"о", 1}, .meant = {U"ө", 1}, .cost = 2},  // Each side is its letters, and how many there are.
    {.typed = {U"kh", 2}, .meant = {U"х", 1}, .cost = 0},
  };
  nearword_PricesOrPricesError prices = nearword_Prices_from_entries(&costs, (nearword_EntrySlice){table, 2});
  if (prices.kind != nearword_PricesOrPricesError_ok) return 1;

  nearword_Bytes query = {(const uint8_t *)"овол", strlen("овол")};
  nearword_Limits limits = {.max_cost = 14, .max_suggestions = 5};
  nearword_SuggestionListOrSearchError found = nearword_search(&prices.ok, query, &limits, seek, words);
  nearword_drop_Prices(&prices.ok);
  if (found.kind != nearword_SuggestionListOrSearchError_ok) {
    nearword_drop_SearchError(&found.failed);
    return 1;
  }

  for (size_t i = 0; i < found.ok.size; i++) {
    nearword_Suggestion *s = &found.ok.data[i];
    printf("%.*s costs %u, in %zu edits\n", (int)s->word.size, s->word.data, s->cost, s->edits.size);
  }
  nearword_drop_SuggestionList(&found.ok);
  return 0;
}
```
These commands build the library and run the program. The first release takes a few minutes, since it proves the library's claims.
```sh
stet release nearword.stet --lib c -o out
cc -O2 -iquote out example.c out/nearword_rt.c out/libnearword.a -pthread -o out/example
out/example
```
```text
өвөл costs 4, in 2 edits
```
A search returns up to `max_suggestions` words that cost at most `max_cost`, with the cheapest first. If the index has the query itself, that comes first, and other words that cost the same come in the index's order. The header, out/nearword.h, documents each type and error.

## Costs and the teacher's table
A word costs the least that any edits from the query to it add up to. The three ordinary edits insert, delete or replace one letter, and each has to cost at least 1. No letter is edited twice, so swapping two letters takes two edits.

Each *entry* of the table has what's typed, what's meant and a cost, and only works in that direction. Each side has one to four letters, and a table may mix all sizes.
- **An entry of one letter for one,** such as о for ө, takes the place of the ordinary replacement, even if it costs more. Its edit's kind is `substituted`. If all your entries are like this, you can pass them to `nearword_Prices_new` as plain letters.
- **A *longer entry* has more than one letter on at least one side,** such as kh for х, or о for өө. It's one more way to reach a word, and is only used where no other edits are cheaper. It counts as one edit, whose kind is `respelled`. That edit has all the letters of both sides, which are freed with the suggestions.

An entry of either kind may be free, and is still shown as an edit. So a suggestion that costs 0 needn't be the query: an exact match is the one with no edits. The header's error `free_substitution` is never given.

## What your program has to do
**Sort the index by its UTF-8 bytes,** as `strcmp` does, which puts ө and ү after я. An answer that's before its key stops the search with `out_of_order`, but an index that skips a word looks just like one that lacks it.

**Check your index by searching once for each of its words,** with your own table and a `max_cost` of 0. Each word should be its own first suggestion. Two easy mistakes lose words with no error: sorting in dictionary order, and a `seek` that gives the first word after the key, and never the key itself.

- **Put words and queries in the same form,** such as lower-case NFC. A letter is one Unicode code point, and is compared as it is. So a capital differs from its small letter, и with a combining breve is two letters and not й, and a space or an invisible character is a letter too.
- **Expect an error for bad text.** A search fails if the query, or a word that it reaches, isn't UTF-8 or has a zero byte. If your index can't be read, answer `unreadable`.
- **The process aborts** if memory runs out, or if `seek` answers with a `kind` that isn't in the header. `nearword_TRY`, in out/nearword_rt.h, lets you carry on.

Several threads may search with the same prices at once.

## The sample catalog
hosts/c/catalog.c is a fuller example, which takes a file of words, a file with a table, and some queries. Once you've built the library, you can run it like this.
```sh
cc -O2 -iquote out hosts/c/catalog.c out/nearword_rt.c out/libnearword.a -pthread -o out/catalog
out/catalog hosts/c/words.txt hosts/c/keyboard.txt уул
```
```text
уул
  уул (0)
  үүл (4)
    letter 1: у -> ү, from the table (2)
    letter 2: у -> ү, from the table (2)
  уур (10)
    letter 3: л -> р (10)
```

hosts/c/latin.txt is a table for Latin keyboards, with a spelling for each of the 35 Mongolian letters. The usual spellings are free, so tsetseg finds цэцэг at 0. It has all of keyboard.txt's entries too, so it also finds өвөл from овол.
```sh
out/catalog hosts/c/words.txt hosts/c/latin.txt devtr oglo
```
```text
devtr
  дэвтэр (10)
    letter 1: d -> д, from the table (0)
    letter 2: e -> э, from the table (0)
    letter 3: v -> в, from the table (0)
    letter 4: t -> т, from the table (0)
    letter 5: insert э (10)
    letter 5: r -> р, from the table (0)
oglo
  өглөө (3)
    letter 1: o -> ө, from the table (1)
    letter 2: g -> г, from the table (0)
    letter 3: l -> л, from the table (0)
    letter 4: o -> өө, from the table (2)
```

The catalog's highest cost is 14, and an ordinary edit costs 10. That leaves room for one such edit, but not for every slip:
- **A swap is two edits,** so mognol doesn't find монгол.
- **A slip inside a longer entry spoils it,** so tdetseg doesn't find цэцэг, and sjuvuu doesn't find шувуу.
- **Spellings that aren't free use up the room.** Each o for ө costs 1, so өнөөдрийнхөө costs 5 from onoodriinkhoo. From onoodiinkhoo it would cost 15, and isn't found.

### The catalog's files
Save the words and the table as UTF-8, with one word or entry on each line. An entry is what's typed, what's meant and a cost, as in `kh х 0`. Spaces and tabs around a word aren't part of it, but a space inside one is a letter. Blank lines are skipped, and so are byte order marks at the very start of a line.

Before it searches, the catalog refuses a file that has a zero byte, a line that isn't UTF-8, or a character that can't be seen. It names one fault, and exits with 1:
```text
words.txt, line 2, has a character that can't be seen (U+00A0).
```
**Only three such characters are looked for:** a byte order mark (U+FEFF), a no-break space (U+00A0) and a zero-width space (U+200B). Any other, such as a soft hyphen, is taken as a letter, with no warning.

## How long a search takes
`max_cost` decides most of the work. These times are for 900,000 made-up words in memory, and ten suggestions.

| `max_cost` allows | Seeks | Time |
|-|-:|-:|
| only the teacher's substitutions | 6 | 0.03 ms |
| one ordinary edit | 750 | 0.7 ms |
| two | 25,000 | 15 ms |

These are for the same words typed in Latin letters, with hosts/c/latin.txt.

| `max_cost` | Seeks | Time | The word is in the top five |
|-|-:|-:|-:|
| 0 | 13 | 0.03 ms | 178 of 300 |
| 9 | 49 | 0.08 ms | 299 of 300 |
| 14 | 2,900 | 4 ms | 299 of 300 |
| 14, with one letter left out | 2,900 | 4 ms | 227 of 300 |
| 24 | 44,000 | 55 ms | 40 of 40 |

A `max_cost` of 0 misses a word with a spelling that isn't free, such as o for ө. The extra seeks come from typed letters with several meanings, such as i and u.

Each seek takes longer as more of the longer entries end with a letter that's in the query, even if they don't apply. On 500,000 words with the Latin table, 100 more entries ending in a, none of which applied, took a search for baatar from 0.9 ms to 2.8 ms.

`max_cost` doesn't limit what free entries lead to. If one letter is free for every other, even 0 can visit every word. If they line a query up with a word in many ways, as `a а 0`, `a аа 0` and `aa а 0` do, a query and a word of 10,000 letters take 4 s and 400 MB. The Latin table does neither.

A very high `max_cost` can visit every word, and then takes time in proportion to the query's length too: about 50 s for 1,000 letters, or two to three minutes with the Latin table. It also takes about 8 bytes for each pair of a letter in the query and a letter in a word. The library puts no limit on a query's length, so with a very high one, you may want your own.

## What's proved
These hold for any query, table, costs and limits. "Order" means `strcmp`'s, which is proved to be that of the code points too.
- **The suggestions are those that checking every word would give.** They come from the index, cheapest first, with no repeats. The query itself wins any tie, and other ties are in the index's order. A word is left out only if it costs too much, or the list is full of words that rank ahead of it.
- **An exact match comes first,** if the index has it and at least one suggestion was asked for. That holds however many other words cost 0.
- **The edits turn the query into the word,** and add up to its cost. No other edits do it for less, given that no letter is edited twice. Each is of whole code points, and each from the table is an entry that was given, at its cost.
- **The prices are the ones that were given.** They're refused exactly when an ordinary edit is free, a side is empty or has more than four letters, an entry has a number that isn't a letter, its two sides are the same, or two entries disagree. An error that names an entry names the first bad one, and a fault that it has.
- **A bad query or a bad answer fails the search,** and nothing else does. A query or a word is bad if it isn't UTF-8 or has a zero byte. An answer is also bad if it's `unreadable`, or a word that's before its key. The error says truly what was wrong, and nothing is sought after it.
- **A search seeks at most once for each word** of the index, and once more.
- **It seeks no prefix that can't match.** The first key is empty. Each later one is the query, or the start of some spelling that's cheap enough to get into the list at that moment. No key has a zero byte.
- **No check inside the library can fail,** and so abort the process.

### Where the proofs stop
- **The first two rules need an index that never skips a word.** One that does, as when it's sorted in dictionary order, loses that word with no error.
- **That a search ends** is proved only for a sorted list of words that's searched from Stet. With a `seek` in C, the limit on seeks is proved, and the rest is only tested.
- **The proofs watch the one line that calls `seek`.** That no other line calls it is only tested. That this line gets its answers from your `seek` is proved if yours has no state, and only tested if it has a cursor or a buffer.
- **They assume that `seek` returns,** with a `kind` that's in the header, and doesn't start another search. They don't cover running out of memory or stack, or say how long a search takes.

## What's only tested
- Tests in C check what a caller sees: the errors, and each edit's kind, position, letters and cost, in letters of one to four bytes.
- Tests check which fault is named if an entry has several, and that an exact match has no edits, even where free entries lead to it too.
- Two of the tests in C use no longer or free entries, or any name that came with them, to show that older callers build and get the same answers.
- Nothing about the catalog program is proved. Its tests check that each word of a file that it accepts finds itself first, that no search fails over such a file, and that a refusal names the right line.
- Searches in several threads and a search inside `seek` are compared with checking each of 900,000 words.
- Tests limit how many seeks a search of that index takes, and check that the Latin table finds its words.

`stet prove` checks the proofs, and `stet test --scripts` runs all the tests, including the example above. After a change to a claim, also run slow/release.sh, since a release can refuse what `stet prove` accepts.

## Where things are
| File | What it has |
|-|-|
| nearword.stet | `search`, as C sees it, and its claims |
| proved.stet | What those claims add up to, for a sorted list of words |
| src/prices.stet | The costs of edits, and the teacher's table |
| src/closest.stet | The loop that seeks, weighs and leaps |
| src/index.stet | The checks on what the index answers |
| src/distance.stet | A word's cost, a row at a time |
| src/dead_ends.stet | Which prefixes can't match, and the next letter that can |
| src/trail.stet | The rows that are kept from word to word, and the key to leap to |
| src/shortlist.stet, src/edits.stet | The closest few words, and the edits behind them |
| src/model.tests | The slow, plain search that the tests compare with |
| src/proofs/ | The steps of each module's proofs |
| hosts/c/catalog.c, hosts/c/catalog_files.h | The catalog program, and how it reads its files |
| hosts/c/test* | The tests in C and of the catalog, which test/hosts.sh runs |
