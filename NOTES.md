# Notes

## Open questions
- **What is a letter?** Here it's one Unicode code point, compared exactly as stored. Every letter of Mongolian Cyrillic is one, in composed form (NFC). Case isn't folded, and и followed by a combining breve is two letters, and not й. The index is the catalog's, so the catalog should put its words and its queries in the same form, such as lower-case NFC. The sample catalog doesn't, so there НОМ finds nothing, and nor does сайн with its й in two parts. The alternative is for the library to fold the query, which only helps if the index is folded too.
- **What does "sorted" mean?** Here it's the order of the UTF-8 bytes, as `strcmp` gives, which puts ө and ү after я. An index in Mongolian dictionary order isn't sorted in that sense, and **it can lose even an exact match with no error**, since a word that's skipped looks like one that's missing. With the 64 sample words in that order and a `max_cost` of 7, 8 searches for them gave an error and 1 silently missed. If `seek` still compared by `strcmp`, 34 silently missed. If the school's index is in dictionary order, it needs a copy in byte order, or the library needs to be given the alphabet.
- **Does a substitution work both ways?** Here it doesn't. "Typed о, meant ө" says nothing about typing ө for о, and the teacher can list both.
- **Should a search's work have a limit?** Here only `max_cost` limits it. At 14 or 24, a query of 100,000 letters is about as quick as a short one. At the highest `max_cost`, a pasted query of 1,000 letters took 50 s on 900,000 words, and a query and a word of 5,000 letters each took 200 MB. A limit on the query's length would stop both, but the spec gives none, so that's left to the catalog.

## Rules that must always hold
1. I get exactly the suggestions that checking every word would give. A leap never passes a word that I should have seen.
2. If what I typed is in the index, it comes first.
3. A word costs the least that any edits from my query to it cost, at the teacher's prices.
4. The edits that I'm shown turn my query into the word, and add up to its cost.
5. An edit is of one whole letter, however many bytes that takes.
6. If the index answers out of order, I get an error, and no suggestions.
7. My search ends, and never aborts the catalog over what I typed, what the teacher listed or what the index answered, unless memory runs out.
8. After its first seek, my search asks for no prefix that can't match.

## Other rules
- Words that cost the same come in the index's order, and the earlier ones are kept if there isn't room for all.
- Two letters in each other's place are two edits. No letter is edited twice, so substitutions don't chain.
- No edit is free, since another word could then tie with an exact match.
- The teacher's price for a substitution holds even if it's above that of an ordinary replacement.
- An empty query is searched like any other, and finds the short words.
- Every search for valid text starts by seeking the empty key, even if no suggestions were asked for.
- If several ways of editing cost the same, only one of them is shown.
- The catalog program reads UTF-8 files, whose lines end with LF, CR or both. It skips empty lines and a byte order mark at the start of a line, and refuses a file that has a zero byte.
