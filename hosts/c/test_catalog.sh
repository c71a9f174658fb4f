# Runs the catalog program that's named by $1, and compares all that it prints.
#
# Each function whose name begins with test_ is a test. The end of this file finds them and runs them.
set -eu

catalog=$1
here=$(dirname "$0")

mark='\357\273\277'
no_break='\302\240'
zero_width='\342\200\213'

# Takes the exit code and the catalog's arguments, and reads what it should print.
expect() {
  wanted=$1
  shift
  code=0
  "$catalog" "$@" > "$scratch/printed" 2>&1 || code=$?
  diff -u - "$scratch/printed"
  [ "$code" = "$wanted" ] || { echo "$*: exited with $code, and not $wanted"; exit 1; }
}

# Is like `expect 0`, but leaves out the edits.
expect_words() {
  "$catalog" "$@" > "$scratch/printed" 2>&1 || { cat "$scratch/printed"; echo "$*: failed"; exit 1; }
  grep -v '^    letter ' "$scratch/printed" > "$scratch/suggested"
  diff -u - "$scratch/suggested"
}

# Takes the exit code, the line for standard error and the arguments, and reads what's for standard output.
expect_failure() {
  wanted=$1
  complaint=$2
  shift 2
  code=0
  "$catalog" "$@" > "$scratch/printed" 2> "$scratch/errors" || code=$?
  diff -u - "$scratch/printed"
  echo "$complaint" | diff -u - "$scratch/errors"
  [ "$code" = "$wanted" ] || { echo "$*: exited with $code, and not $wanted"; exit 1; }
}

# Takes a query in Latin letters, and the word that the Latin table should put first.
expect_first() {
  "$catalog" "$here/words.txt" "$here/latin.txt" "$1" > "$scratch/printed"
  sed -n 2p "$scratch/printed" | grep -q "^  $2 (" || { echo "$1 didn't put $2 first"; exit 1; }
}

# Takes what a file holds, and the line and the character that it's refused for, as words or as a table.
expect_unseen() {
  printf "$1" > "$scratch/damaged"
  echo "$scratch/damaged, line $2, has a character that can't be seen ($3)." > "$scratch/refusal"
  expect 1 "$scratch/damaged" "$here/keyboard.txt" овол < "$scratch/refusal"
  expect 1 "$here/words.txt" "$scratch/damaged" овол < "$scratch/refusal"
}

# Takes a line to add to the teacher's table, and why it's refused.
expect_refusal() {
  printf 'о ө 2\nkh х 1\n%s\n' "$1" > "$scratch/table"
  echo "The table's line \"$1\" $2." | expect 1 "$here/words.txt" "$scratch/table" ном
}

# Copies its input's lines, with $1 before the first and $2 between them, and $3 after the last.
save_as() {
  before=$1
  while read -r line; do
    printf "$before%s" "$line"
    before=$2
  done

  printf "$3"
}

# Prints each sample word, and each as it's typed without Ө and Ү, in the ways that keyboard.txt allows for.
many_queries() {
  sed 'p; h; s/ө/о/g; s/ү/у/g; p; g; s/ө/у/g; s/ү/v/g' "$here/words.txt"
}

test_each_kind_of_edit() {
  expect 0 "$here/words.txt" "$here/keyboard.txt" овол уул сургуль хvvхэдэ компьютер <<END
овол
  өвөл (4)
    letter 1: о -> ө, from the table (2)
    letter 3: о -> ө, from the table (2)
  өвөө (14)
    letter 1: о -> ө, from the table (2)
    letter 3: о -> ө, from the table (2)
    letter 4: л -> ө (10)
уул
  уул (0)
  үүл (4)
    letter 1: у -> ү, from the table (2)
    letter 2: у -> ү, from the table (2)
  уур (10)
    letter 3: л -> р (10)
сургуль
  сургууль (10)
    letter 5: insert у (10)
хvvхэдэ
  хүүхэд (12)
    letter 2: v -> ү, from the table (1)
    letter 3: v -> ү, from the table (1)
    letter 7: delete э (10)
компьютер
  nothing is near
END
}

test_longer_entries() {
  printf 'ts ц 1\ne э 1\ng г 1\n' > "$scratch/table"
  expect 0 "$here/words.txt" "$scratch/table" tsetseg <<END
tsetseg
  цэцэг (5)
    letter 1: ts -> ц, from the table (1)
    letter 3: e -> э, from the table (1)
    letter 4: ts -> ц, from the table (1)
    letter 6: e -> э, from the table (1)
    letter 7: g -> г, from the table (1)
END

  # A side may have four letters or several meanings, and an entry may be repeated.
  printf 'kh х 1\nshch щ 1\nkh х 1\nkh к 3\nо өглө 2\n' > "$scratch/table"
  expect 0 "$here/words.txt" "$scratch/table" оө <<END
оө
  өглөө (2)
    letter 1: о -> өглө, from the table (2)
  од (10)
    letter 2: ө -> д (10)
  ой (10)
    letter 2: ө -> й (10)
END
}

# An entry may be free, and an exact match still comes first.
test_free_entries() {
  printf 'm м 0\nkh х 0\nө о 0\n' > "$scratch/table"
  expect 0 "$here/words.txt" "$scratch/table" mөнгө khавар хөл <<END
mөнгө
  мөнгө (0)
    letter 1: m -> м, from the table (0)
  монгол (10)
    letter 1: m -> м, from the table (0)
    letter 2: ө -> о, from the table (0)
    letter 5: ө -> о, from the table (0)
    letter 6: insert л (10)
khавар
  хавар (0)
    letter 1: kh -> х, from the table (0)
хөл
  хөл (0)
  хол (0)
    letter 2: ө -> о, from the table (0)
  гол (10)
    letter 1: х -> г (10)
    letter 2: ө -> о, from the table (0)
END

  printf 'ө о 0\n' > "$scratch/table"
  expect_words "$here/words.txt" "$scratch/table" хөл <<END
хөл
  хөл (0)
  хол (0)
  гол (10)
END
}

test_latin_table_finds_words() {
  expect_first khuukhed хүүхэд
  expect_first tsetseg цэцэг
  expect_first shuvuu шувуу
  expect_first khicheel хичээл
  expect_first surguuli сургууль
  expect_first surguul сургууль
  expect_first oglo өглөө
}

# The usual spellings are free, which leaves room for one ordinary edit.
test_latin_table_has_room_for_a_slip() {
  expect 0 "$here/words.txt" "$here/latin.txt" mongl devtr tsetseg <<END
mongl
  монгол (10)
    letter 1: m -> м, from the table (0)
    letter 2: o -> о, from the table (0)
    letter 3: n -> н, from the table (0)
    letter 4: g -> г, from the table (0)
    letter 5: insert о (10)
    letter 5: l -> л, from the table (0)
  мөнгө (11)
    letter 1: m -> м, from the table (0)
    letter 2: o -> ө, from the table (1)
    letter 3: n -> н, from the table (0)
    letter 4: g -> г, from the table (0)
    letter 5: l -> ө (10)
devtr
  дэвтэр (10)
    letter 1: d -> д, from the table (0)
    letter 2: e -> э, from the table (0)
    letter 3: v -> в, from the table (0)
    letter 4: t -> т, from the table (0)
    letter 5: insert э (10)
    letter 5: r -> р, from the table (0)
tsetseg
  цэцэг (0)
    letter 1: ts -> ц, from the table (0)
    letter 3: e -> э, from the table (0)
    letter 4: ts -> ц, from the table (0)
    letter 6: e -> э, from the table (0)
    letter 7: g -> г, from the table (0)
END
}

# There's no room for a swap, for a slip inside a longer entry, or for one beside five spellings that cost 1.
test_latin_table_lacks_room_for_some_slips() {
  for query in mognol tdetseg sjuvuu; do
    printf '%s\n' "$query" '  nothing is near' | expect 0 "$here/words.txt" "$here/latin.txt" "$query"
  done

  echo өнөөдрийнхөө > "$scratch/words"
  expect_words "$scratch/words" "$here/latin.txt" onoodriinkhoo onoodiinkhoo <<END
onoodriinkhoo
  өнөөдрийнхөө (5)
onoodiinkhoo
  nothing is near
END
}

# The Latin table also serves a pupil who types Cyrillic without Ө and Ү.
test_latin_table_serves_cyrillic_keyboards() {
  expect_words "$here/words.txt" "$here/latin.txt" овол хуухэд <<END
овол
  өвөл (4)
  өвөө (14)
хуухэд
  хүүхэд (4)
END

  while read -r entry; do
    grep -qxF "$entry" "$here/latin.txt" || { echo "latin.txt lacks $entry"; exit 1; }
  done < "$here/keyboard.txt"
}

test_latin_table_spells_every_letter() {
  for letter in а б в г д е ё ж з и й к л м н о ө п р с т у ү ф х ц ч ш щ ъ ы ь э ю я; do
    LC_ALL=C grep -q "^[a-z]* $letter [0-9]*$" "$here/latin.txt" || { echo "latin.txt can't spell $letter"; exit 1; }
  done
}

test_case_is_only_folded_by_the_table() {
  expect_words "$here/words.txt" "$here/keyboard.txt" Ном НОМ <<END
Ном
  ном (10)
НОМ
  nothing is near
END

  { cat "$here/keyboard.txt"; printf 'Н н 0\nО о 0\nМ м 0\n'; } > "$scratch/table"
  expect_words "$here/words.txt" "$scratch/table" НОМ <<END
НОМ
  ном (0)
  нам (10)
  нум (10)
END
}

test_bad_arguments() {
  expect_failure 2 'usage: catalog WORDS TABLE QUERY...' "$here/words.txt" "$here/keyboard.txt" < /dev/null
  expect_failure 1 'absent.txt: No such file or directory' absent.txt "$here/keyboard.txt" ном < /dev/null
  expect_failure 1 '.: Is a directory' . "$here/keyboard.txt" ном < /dev/null
}

test_bad_query_stops_the_later_ones() {
  expect_failure 1 "The query isn't UTF-8." "$here/words.txt" "$here/keyboard.txt" цэцэг "$(printf '\355')" багш <<END
цэцэг
  цэцэг (0)
END
}

test_bad_query() {
  expect 1 "$here/words.txt" "$here/keyboard.txt" "$(printf '\355\356\354')" <<END
The query isn't UTF-8.
END
}

test_bad_line() {
  printf '\320\n' > "$scratch/words"
  expect 1 "$scratch/words" "$here/keyboard.txt" ном <<END
$scratch/words, line 1, isn't UTF-8.
END

  # A line that isn't UTF-8 is named, whether a search would reach it, as for багш, or not. The first is
  # ном in Windows-1251.
  for bad in '\355\356\354' '\355\240\200' '\364\220\200\200' '\300\257' '\302\240\320'; do
    { cat "$here/words.txt"; printf "$bad\n"; } > "$scratch/words"
    for query in ном багш; do
      echo "$scratch/words, line 65, isn't UTF-8." | expect 1 "$scratch/words" "$here/keyboard.txt" "$query"
    done
  done
}

# The table is checked before the words, and its text before its entries.
test_table_is_checked_first() {
  printf '\320\n' > "$scratch/words"
  printf 'у у 2\nk\320 х 1\n' > "$scratch/table"
  expect 1 "$scratch/words" "$scratch/table" ном <<END
$scratch/table, line 2, isn't UTF-8.
END
}

test_zero_byte() {
  printf 'ном\000ын\n' > "$scratch/words"
  expect 1 "$scratch/words" "$here/keyboard.txt" ном <<END
$scratch/words has a zero byte. Save it as UTF-8 text.
END

  # A zero byte is refused first, even if it's on a later line.
  printf '\355\nном\000\n' > "$scratch/words"
  expect 1 "$scratch/words" "$here/keyboard.txt" ном <<END
$scratch/words has a zero byte. Save it as UTF-8 text.
END
}

# Notepad may begin a file with a byte order mark, and some spreadsheets end each line with just a CR.
test_marks_and_line_endings() {
  printf '\357\273\277өвөл\rүүл\r' > "$scratch/words"
  printf '\357\273\277о ө 2\rу ү 2\r' > "$scratch/table"
  expect 0 "$scratch/words" "$scratch/table" өвөл уүл <<END
өвөл
  өвөл (0)
уүл
  үүл (2)
    letter 1: у -> ү, from the table (2)
END
}

# Spaces and tabs around a word aren't part of it, but a space inside one is a letter.
test_spaces_around_words() {
  printf 'нам\nном \n\t өглөө\t \r\nулаан баатар\n' > "$scratch/words"
  expect_words "$scratch/words" "$here/keyboard.txt" ном оглоо улаанбаатар <<END
ном
  ном (0)
  нам (10)
оглоо
  өглөө (6)
улаанбаатар
  улаан баатар (10)
END
}

# A line of only spaces and tabs is skipped, in either file. In a query, any space is a letter.
test_blank_lines() {
  printf 'ном\n \t\nном  \n \n' > "$scratch/words"
  printf 'о ө 2\n  \n' > "$scratch/table"
  printf '%s\n' ном '  ном (0)' а '  nothing is near' 'ном ' '  ном (10)' |
    expect_words "$scratch/words" "$scratch/table" ном а 'ном '
}

# Any number of marks is skipped at the start of a line.
test_several_marks() {
  printf "$mark${mark}о ө 2\n" > "$scratch/table"
  expect_words "$here/words.txt" "$scratch/table" овол <<END
овол
  өвөл (4)
  өвөө (14)
END
}

test_unseen_characters() {
  expect_unseen "у ү 2\nо ө$no_break 2\n" 2 U+00A0
  expect_unseen "${mark}ном${mark}хол\n" 1 U+FEFF
  expect_unseen "аав\r\n\r\nах\r \nном$zero_width$no_break\n\355" 5 U+200B
  expect_unseen "$mark ${mark}ном\n" 1 U+FEFF
  expect_unseen "ном\n\r$no_break" 3 U+00A0

  # In a query, each is a letter.
  for unseen in "$mark" "$no_break" "$zero_width"; do
    query=$(printf "${unseen}цэцэг")
    printf '%s\n' "$query" '  цэцэг (10)' | expect_words "$here/words.txt" "$here/keyboard.txt" "$query"
  done
}

# However the files were saved, every word and every substitution in them is used.
test_any_way_of_saving() {
  queries=$(many_queries)
  "$catalog" "$here/words.txt" "$here/keyboard.txt" $queries > "$scratch/plain"
  for word in $(cat "$here/words.txt"); do grep -qx "  $word (0)" "$scratch/plain"; done
  for start in '' "$mark" '\n' "$mark\r\n"; do
    # A mark between lines comes from joining files.
    for between in '\n' '\r\n' '\r' '\n\r\n' "\r\n$mark"; do
      for end in '' "$between"; do
        save_as "$start" "$between" "$end" < "$here/words.txt" > "$scratch/words"
        save_as "$start" "$between" "$end" < "$here/keyboard.txt" > "$scratch/table"
        expect 0 "$scratch/words" "$scratch/table" $queries < "$scratch/plain"
      done
    done
  done
}

# A zero byte is refused wherever it is, in either file.
test_zero_byte_anywhere() {
  printf 'о ө 2\r\nу ү 2\r' > "$scratch/sound"
  for at in $(seq 0 "$(wc -c < "$scratch/sound")"); do
    { head -c "$at" "$scratch/sound"; printf '\000'; tail -c "+$((at + 1))" "$scratch/sound"; } > "$scratch/damaged"
    echo "$scratch/damaged has a zero byte. Save it as UTF-8 text." > "$scratch/refusal"
    expect 1 "$scratch/damaged" "$here/keyboard.txt" ном < "$scratch/refusal"
    expect 1 "$here/words.txt" "$scratch/damaged" ном < "$scratch/refusal"
  done
}

test_bad_entries() {
  expect_refusal 'у у 0' "has one letter twice"
  expect_refusal 'у у 2' "has one letter twice"
  expect_refusal 'о ө 3' "contradicts an earlier one"
  expect_refusal 'kh х 0' "contradicts an earlier one"
  expect_refusal 'kh kh 1' "has one spelling twice"
  expect_refusal 'kh х 2' "contradicts an earlier one"
  expect_refusal 'shchh щ 1' "has a spelling of more than four letters"
  expect_refusal "щ $(printf '%05000d' 0) 1" "has a spelling of more than four letters"
  expect_refusal ' х 1' "isn't two spellings and a cost"
  expect_refusal 'kh  1' "isn't two spellings and a cost"
  expect_refusal 'k h х 1' "isn't two spellings and a cost"
  expect_refusal 'у ү -1' "isn't two spellings and a cost"
  expect_refusal 'у ү 4294967296' "isn't two spellings and a cost"
}

# Suggestions that can't be written are a failure, whether they're few or fill a buffer.
test_full_disk() {
  if [ -c /dev/full ]; then
    for asked in ном "$(many_queries)"; do
      code=0
      "$catalog" "$here/words.txt" "$here/keyboard.txt" $asked > /dev/full 2> "$scratch/printed" || code=$?
      echo "The suggestions can't be written." | diff -u - "$scratch/printed"
      [ "$code" = 1 ] || { echo "on a full disk, it exited with $code"; exit 1; }
    done
  fi
}

# Each test has its own shell and an empty $scratch, so that none can rely on what another left behind.
folder=$(mktemp -d)
running=
trap '[ $? = 0 ] || echo "FAILED: $running"; rm -r "$folder"' EXIT
for running in $(sed -n 's/^\(test_[a-z0-9_]*\) *().*/\1/p' "$0"); do
  scratch=$folder/$running
  mkdir "$scratch"
  ("$running")
done

[ -n "$running" ]
