# Notes

## Rules that must always hold
1. With any table, I get exactly the suggestions that checking every word would give, each at the least that any edits from my query to it cost. A leap never passes a word that I should have seen, even one that only a longer or a free entry brings within my limit.
2. If what I typed is in the index, it comes first, even if free entries make an earlier word cost 0 too, and even if there's room for only one.
3. The edits that I'm shown, free ones included, turn my query into the word, and add up to its cost. Each is of whole letters, however many bytes they take, and each from the table is one that the teacher listed.
4. If the index answers out of order, I get an error, and no suggestions.
5. My search ends, and never aborts the catalog over what I typed, what the teacher listed or what the index answered, unless memory runs out.
6. After its first seek, my search asks for no prefix that can't match.
7. If the catalog accepts my files, no search then fails over what's in them, and each word in them finds itself first, at 0, whatever spaces or tabs stand around it.
8. A refusal's line number is the one that my editor shows.

## Other rules
### The table
- An entry applies wherever the query has all its typed letters side by side, and the word has all its meant letters side by side. The longest entry that applies gets no preference.
- An entry may be repeated at the same cost, but not at another, even if one of the two is 0.
- If prices have several faults, a free ordinary edit is named before any entry. An entry's own faults rank in this order: an empty side, a side of more than four letters, something that isn't a letter, two sides that are the same, and a conflict with an earlier entry.
- U+0000 counts as a letter in an entry. No query or word has it, so that entry never applies.

### A search
- An empty query is searched like any other, and finds the short words.
- A search for valid text seeks the empty key even if no suggestions were asked for, so a bad answer still fails it.
- A longer entry's edit is at the position in the query of its first typed letter.
- If several ways of editing cost the same, only one of them is shown.

### The catalog
- A line ends with LF, CR or CR LF, so LF CR is two endings. Lines count from 1, skipped ones included, and a line of only spaces and tabs is blank.
- A byte order mark that isn't at the very start of a line is refused, even after just a space.
- A refusal goes to standard error, with no suggestions. It gives the file's name as it was given, and the line's first unseen character if it has several.
- The table is checked before the words. Within a file, a zero byte anywhere comes first, then the first line that isn't UTF-8 or has an unseen character, and then the table's other faults. Bad UTF-8 wins if that line has both.
- The rules for spaces, marks and unseen characters are only for the files. In a query, each is a letter.
- A query that isn't UTF-8 ends the run with exit code 1, after the answers to the earlier ones. With no query, the catalog prints its usage and exits with 2.
