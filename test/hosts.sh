#!/bin/sh
# Builds the library for C, and tests it from there. It runs in the package's folder.
set -eu

stet build --lib c nearword.stet -o dist/c

# If an argument's type rules out a value that C can pass, as a Char or a range does, its export tests
# it on the way in, and aborts. `must not panic` doesn't cover that, but the header lists it. It
# doesn't list the test of a Str's UTF-8, so test_library.c passes bad text.
grep -q ' may stop: ' dist/c/nearword.h
if grep ' may stop: .*entry point' dist/c/nearword.h; then
  echo "An export has to take any value that C can pass, and fail if it's a bad one."
  exit 1
fi

cc -O2 -c dist/c/nearword_rt.c -o dist/nearword_rt.o

# Takes a program's name, and its folder if that isn't hosts/c.
compile() {
  cc -O2 -Wall -Wextra -Werror -iquote dist/c "${2:-hosts/c}/$1.c" dist/nearword_rt.o dist/c/libnearword.a \
    -pthread -o "dist/$1"
}

# Prints README's first block in this language.
readme_block() { awk -v start="\`\`\`$1" 'inside && /^```/ { exit } inside; $0 == start { inside = 1 }' README.md; }

readme_block c > dist/example.c
compile example dist
dist/example > dist/example.txt
readme_block text | diff -u - dist/example.txt

compile catalog
sh hosts/c/test_catalog.sh dist/catalog

compile test_files
dist/test_files dist/catalog dist/drawn_words.txt dist/drawn_table.txt

# These two only use what the library had before there were longer entries, so they also show that such
# a caller still builds, and gets the same answers.
compile test_edits
dist/test_edits

compile test_library
dist/test_library 1000000

compile test_entries
dist/test_entries

compile test_prices
dist/test_prices

compile test_latin
dist/test_latin hosts/c/latin.txt 1000000
