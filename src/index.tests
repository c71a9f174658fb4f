test "text comes back from its letters, which sort as its bytes do" (a: Text, b: Text) {
  expect (letters_in(a) is none) == a.has(0)
  if letters_in(a) is some(first) and letters_in(b) is some(second) {
    expect text_of(first) == a
    expect (first < second) == a.bytes.less(b)
  }
}
