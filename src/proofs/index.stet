part of index

proof fn text_decodes(text: Str) {
  claim utf8_chars(text) == code_points(text.chars.remaining())
  claim text.bytes.has(0) == text.chars.remaining().has('\0')
}

// UTF-8 gives a higher letter higher bytes, and has one way to write each letter.
proof fn first_letter_decides(a: [u8], b: [u8]) {
  require a.size > 0, b.size > 0, utf8_whole(a, 0), utf8_whole(b, 0)
  claim if utf8_point(a, 0) < utf8_point(b, 0) { a.less(b) }
  claim if utf8_point(a, 0) == utf8_point(b, 0) { a[..utf8_width(a[0])] == b[..utf8_width(b[0])] }
}

proof fn encodings_sort_alike(a: [u8], b: [u8], first: [Char], second: [Char]) {
  require is_utf8(a), utf8_chars(a) == code_points(first)
  require is_utf8(b), utf8_chars(b) == code_points(second)
  decreases a.size
  claim a.less(b) == (first < second) and (a == b) == (first == second)

  // If the first letters differ they decide, and otherwise the rest does.
  if a.size > 0 and b.size > 0 {
    first_letter_decides(a, b)
    first_letter_decides(b, a)
    if first[0] == second[0] {
      width = utf8_width(a[0])
      less_past(a, b, width)
      encodings_sort_alike(a[width..], b[width..], first[1..], second[1..])
    }
  }
}

proof fn one_decoding(bytes: [u8], letters: [Char]) {
  require is_utf8(bytes), utf8_chars(bytes) == code_points(letters)
  claim letters_of(bytes) == letters
}

proof fn unskipped_words_follow(key: Str, answer: Answer) {
  claim every other: Text {
    if answer.is_usable(key)
        and not answer.skips(key, other)
        and letters_of(key) <= letters_of(other) {
      answer is :word(first) and letters_of(first) <= letters_of(other)
    }
  } by {
    letters_sort_as_bytes(other, key)
    if answer is :word(first) { letters_sort_as_bytes(other, first) }
  }
}
