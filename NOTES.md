# Notes

## Rules that must always hold
1. With any table, I get exactly the suggestions that checking every word would give, each at the least that any edits from my query to it cost. A leap never passes a word that I should have seen, even one that only a longer or a free entry brings within my limit.
2. If what I typed is in the index, it comes first, even if free entries make an earlier word cost 0 too, and even if there's room for only one.
3. The edits that I'm shown, free ones included, turn my query into the word, and add up to its cost. Each is of whole letters, however many bytes they take, and each from the table is one that the teacher listed.
4. If the index answers out of order, I get an error, and no suggestions.
5. My search ends, and never aborts the catalog over what I typed, what the teacher listed or what the index answered, unless memory runs out.
6. After its first seek, my search asks for no prefix that can't match.
7. If the catalog accepts my files, no search then fails over what's in them, and each word in them finds itself first, at 0, whatever spaces or tabs stand around it.
8. A refusal's line number is the one that my editor shows.

## Other rules
- A letter is one code point, compared as it's stored. Case isn't folded, and и followed by a combining breve is two letters, and not й.
- The index is in the order of its UTF-8 bytes, which puts ө and ү after я.
- An entry works one way, from typed to meant.
- The query's length has no limit.
- Each side of an entry has one to four letters. A *longer* entry has more than one on either side, and a table may mix both kinds.
- An entry applies wherever the query has all its typed letters side by side, and the word has all its meant letters side by side. It's one edit, at the entry's cost.
- A longer entry's edit has all its typed letters, all its meant letters, and the position in the query of its first typed letter.
- A table is refused if an entry has an empty side, a side of more than four letters, something that isn't a letter, two sides that are the same, or the sides of an earlier entry at another cost, even if one of the two is 0. The error names the first bad entry, and the first of those faults that it has.
- An entry may be repeated at the same cost, and one typed side may have several meanings.
- U+0000 counts as a letter in an entry. No query or word has it, so that entry never applies.
- Apart from an exact match, words that cost the same come in the index's order, and the earlier ones are kept if there isn't room for all.
- Two letters in each other's place are two edits. No letter of the query or the word is in two edits, so entries don't overlap or chain, and a slip inside one spoils it.
- An entry of any size may cost 0. It works like any other, and is shown as an edit from the table, at a cost of 0. An ordinary insertion, deletion or replacement that costs 0 is refused.
- A highest cost of 0 finds the query itself, and the words that free entries alone lead to.
- An exact match is shown with no edits, even if free entries also lead to it.
- An entry of one letter for one takes the place of the ordinary replacement, even if it's dearer. A longer entry is just one more way, so cheaper edits win over it, and the longest gets no preference.
- An empty query is searched like any other, and finds the short words.
- Every search for valid text starts by seeking the empty key, even if no suggestions were asked for.
- If several ways of editing cost the same, only one of them is shown.
- The catalog program reads UTF-8 files, whose lines end with LF, CR or both. It skips any number of byte order marks at the very start of a line, and a line that has nothing else but spaces and tabs.
- In the catalog's words, spaces and tabs at either end of a line aren't part of the word. They're letters inside a word, anywhere in a query, and for the library's other callers.
- Before any search, the catalog refuses a file that has a zero byte, or a line that isn't UTF-8: `FILE, line 65, isn't UTF-8.` A refusal goes to standard error, with exit code 1 and no suggestions.
- It also refuses a file that has any other mark (U+FEFF), even after just a space, or a no-break space (U+00A0) or a zero-width space (U+200B). It names the line's first: `FILE, line 2, has a character that can't be seen (U+00A0).` In a query, and for other callers, these are letters.
- FILE is the name as it was given. Lines count from 1, skipped ones included. CR LF is one ending, and LF CR is two.
- Only one fault is named, and the table is checked before the words. Within a file, a zero byte anywhere comes first, then the first line that isn't UTF-8 or has an unseen character, and then the table's other faults. Bad UTF-8 wins if that line has both.
