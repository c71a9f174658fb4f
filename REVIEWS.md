# Reviews

## 2027-01-06, of 491dd2b: no bug found

### What I tried
All of it was from C, with callers that aren't committed. Most of it ran against the release.
- **220,000 random searches,** against a separate model in Python. They had free, longer, repeated and dear entries, many ties, empty and repeated words, letters of one to four bytes, and prices and limits at both ends of their range. Each suggestion, edit and key was right, and so were 5,000 refusals of a table.
- **The version before free entries** gave the same suggestions, edits and number of seeks in 120,000 of those searches. On 500,000 words, its times were within 1%. Its catalog.c still builds.
- **The ticket's six cases, and README's sample runs and program.** Also 300 of 500,000 words, typed in Latin letters with one left out, which were all within the limit, and a query of a million letters.
- **An index that fails at each seek after the first,** by answering out of order, with bad text or as unreadable, even when it's asked for the query itself. Each gave the right error, and no more seeks. A search inside `seek`, eight threads, and running out of memory inside `nearword_TRY` all worked.
- **The catalog's files,** with odd costs and spaces, bad UTF-8, a word cut short, the same words twice, a pipe, a link and a folder.

### Gaps for the owner to decide
The rules allow each of these, but it could hurt a user.
1. **An index in dictionary order loses words, with no error.** I put the 64 sample words in the order of the Mongolian alphabet, and took the sort out of the catalog. Then 34 of them, such as ус and цэцэг, didn't find themselves, and no search failed. Byte order is a settled rule, but NOTES.md's rule 6 only catches an answer that's before its key. So check how the school's index is sorted.
2. **A capital letter uses up the allowance.** With the Latin table, Mongol finds монгол at 10, and Mongl and MONGOL find nothing. An й that's stored in two parts costs 10 too. Should the sample catalog fold case?
3. **A word with five of ө and ү has no room for a slip,** unless the keyboard has ö and ü. At a highest cost of 14, onoodriinkhoo finds өнөөдрийнхөө at 5, and onoodiinkhoo, with its r left out, finds nothing. README's "a word of any length has room for a slip" only holds for the free spellings.
4. **A space that can't be seen counts as a letter in the catalog's files.** The line `m м 0`, with a no-break space as well as a plain one after м, is accepted, and m for м still costs 10. A word with a space after it costs 10 more.
5. **Nothing limits a search's work.** These are on 500,000 words, apart from the last.
   - A pasted query of 1,000 letters took 66 s, with the Latin table and the highest `max_cost`. At 14 or 24, a million letters took under 0.1 s.
   - With `?` free for any one or two letters, which takes 1,260 entries, `??????q` took 65 s at a `max_cost` of 0.
   - README says that longer entries which end with the same typed letter only slow a seek in a table of thousands. Adding 100 that end with a to the Latin table took baatar from 0.9 ms to 3 ms, and 300 took it to 7 ms.
   - With `a а 0`, `a аа 0` and `aa а 0`, a query and a word of 10,000 letters took 3 s and 400 MB, much as README says.
6. **An exact match wins a tie at 0,** which is NOTES.md's open question. With `ө о 0` and room for one, хөл gives хөл, and not the earlier хол. I'd keep that, since SPEC.md puts an exact match first.

## 2027-01-06, of 15efabc: no bug found
The code is the same as in the review above, so I looked where that one didn't. Its six gaps are still open.

### What I tried
All of it went through the C interface, with callers that aren't committed. It ran against the release, apart from the comparison of times, which was between two plain builds.
- **Every small case, and not a random sample.** Over the letters о and ө, I took each pair of entries with sides of up to two letters, at three sets of costs, and each query of up to four letters. With every word of up to five in the index, and five limits, that's 202,275 searches. The suggestions matched a separate model, and the edits were true.
- **Other kinds of index:** SQLite, a cursor that only goes forward, and one whose words come and go during the search. Each answer was overwritten and freed at the next seek. The queries were 2,000 words with suffixes, spelled at random from the Latin table, and 300 of them for the changing index. No word that stayed in the index was lost.
- **Every code point but zero as a word,** all 1,112,063 in one search, where all but the query tie. Also 300,960 byte strings at the edges of UTF-8, at many offsets, as a query and as a word. Just the bad ones were refused.
- **A catalog that runs for a long time.** Memory stayed at 2 MB through 300,000 rounds of a search, a failed search and a refused table, and Valgrind found nothing in 200. They included a `longjmp` out of `seek` inside `nearword_TRY`, prices from a thread that had ended, and a stack of 32 KB.
- **12,000 damaged tables in the catalog,** against a separate reader, a quarter of them with sanitizers. It refused the same ones, and gave the right suggestions with the rest.
- **The version before longer entries** gave the same suggestions, edits and seeks on 500,000 words, in about the same time. That includes prices with one ordinary edit at a tenth of the others, and asking for every word, which took 2 s. Its three callers still build with `-Werror`.
- **Long words that start alike.** The same 60 letters before each of 500,000 words took a search at 14 from 0.6 ms to 1.3 ms.
- **The sample tables.** Each cost in the Latin one fell by exactly 1, and the other is unchanged.

### Gaps for the owner to decide
The rules allow each of these, but it could hurt a user. The numbers go on from those above.

7. **One slip of the fingers can cost 20, and find nothing.** I tried each single slip in the 64 sample words, typed in Latin letters, at a highest cost of 14. A missing letter never lost the word, but these did, though README says that "a word of any length has room for a slip".
   - Swapping two neighbors lost it in 135 of 178 cases. So mognol and могнол find nothing. Should a swap be one edit?
   - A wrong or extra letter can lose each of the 19 words that have kh, ts, ch or sh, and no other. So tdetseg and sjuvuu find nothing.
8. **One bad line in the catalog's words stops most searches, and isn't named.** I added ном in Windows-1251 to the sample words. With keyboard.txt, 51 of the 64 then gave "A word in the index isn't UTF-8.", and the other 13 worked. The library returns the bad word, but the catalog doesn't show it, and drops any later queries. Should it refuse the file as it reads it, and give the line?
9. **Joining files can spoil a line with no warning.** If the first file is just a byte order mark, and the second has one too, the line keeps one as a letter. The table `о ө 2` is then accepted, and овол finds nothing. If the first file's last line has no ending, ном and хол become one word with a mark inside, and neither is found. Like gap 4, this needs a rule for characters that can't be seen.
10. **The Latin table doesn't help a pupil who types Cyrillic without Ө and Ү.** With it, овол and хуухэд find nothing, and the catalog takes just one table. The two sample tables work when joined in one file, but README doesn't say so.
11. **A `seek` that gives the first word after the key, and never the key itself, mostly seems to work.** With the Latin table, 2 of the 64 sample words didn't find themselves at a highest cost of 14, and 13 didn't at 0, with no error. That's README's gap of an index that skips words. Searching for each word of the school's index once would show both this and gap 1.
