# Reviews

## 2027-01-06, of 491dd2b: no bug found

### What I tried
All of it was from C, with callers that aren't committed. Most of it ran against the release.
- **220,000 random searches,** against a separate model in Python. They had free, longer, repeated and dear entries, many ties, empty and repeated words, letters of one to four bytes, and prices and limits at both ends of their range. Each suggestion, edit and key was right, and so were 5,000 refusals of a table.
- **The version before free entries** gave the same suggestions, edits and number of seeks in 120,000 of those searches. On 500,000 words, its times were within 1%. Its catalog.c still builds.
- **The ticket's six cases, and README's sample runs and program.** Also 300 of 500,000 words, typed in Latin letters with one left out, which were all within the limit, and a query of a million letters.
- **An index that fails at each seek after the first,** by answering out of order, with bad text or as unreadable, even when it's asked for the query itself. Each gave the right error, and no more seeks. A search inside `seek`, eight threads, and running out of memory inside `nearword_TRY` all worked.
- **The catalog's files,** with odd costs and spaces, bad UTF-8, a word cut short, the same words twice, a pipe, a link and a folder.

### Gaps for the owner to decide
The rules allow each of these, but it could hurt a user.
1. **An index in dictionary order loses words, with no error.** I put the 64 sample words in the order of the Mongolian alphabet, and took the sort out of the catalog. Then 34 of them, such as ус and цэцэг, didn't find themselves, and no search failed. Byte order is a settled rule, but NOTES.md's rule 6 only catches an answer that's before its key. So check how the school's index is sorted.
2. **A capital letter uses up the allowance.** With the Latin table, Mongol finds монгол at 10, and Mongl and MONGOL find nothing. An й that's stored in two parts costs 10 too. Should the sample catalog fold case?
3. **A word with five of ө and ү has no room for a slip,** unless the keyboard has ö and ü. At a highest cost of 14, onoodriinkhoo finds өнөөдрийнхөө at 5, and onoodiinkhoo, with its r left out, finds nothing. README's "a word of any length has room for a slip" only holds for the free spellings.
4. **A space that can't be seen counts as a letter in the catalog's files.** The line `m м 0`, with a no-break space as well as a plain one after м, is accepted, and m for м still costs 10. A word with a space after it costs 10 more.
5. **Nothing limits a search's work.** These are on 500,000 words, apart from the last.
   - A pasted query of 1,000 letters took 66 s, with the Latin table and the highest `max_cost`. At 14 or 24, a million letters took under 0.1 s.
   - With `?` free for any one or two letters, which takes 1,260 entries, `??????q` took 65 s at a `max_cost` of 0.
   - README says that longer entries which end with the same typed letter only slow a seek in a table of thousands. Adding 100 that end with a to the Latin table took baatar from 0.9 ms to 3 ms, and 300 took it to 7 ms.
   - With `a а 0`, `a аа 0` and `aa а 0`, a query and a word of 10,000 letters took 3 s and 400 MB, much as README says.
6. **An exact match wins a tie at 0,** which is NOTES.md's open question. With `ө о 0` and room for one, хөл gives хөл, and not the earlier хол. I'd keep that, since SPEC.md puts an exact match first.
