# nearword
A library for C programs that finds near spellings in a sorted word index. SPEC.md describes it.
