// The edge between the caller's bytes and the search's letters. Nothing that the index says is
// trusted until it has been checked here.

part proofs/index

// What the index says when it's asked for the first word at or after a key.
pub type Answer =
  | word(List<u8>)  // Leave its capacity 0. It only has to last until the index is asked again.
  | end             // Every word is before the key.
  | unreadable      // The index couldn't look, as when a disk fails.

// The index was asked for a word at or after `key`, and gave one that's before it.
pub data OutOfOrder { key: Text, word: Text }

// Why a search stopped with no suggestions.
pub type SearchError =
  | bad_query           // The query isn't UTF-8, or has a zero byte.
  | bad_word(List<u8>)  // The index gave this word, which isn't UTF-8, or has a zero byte.
  | out_of_order(OutOfOrder)
  | unreadable_index  // The index answered `unreadable`.

spec fn code_points(letters: [Char]) -> [Int] { letters.map(letter => Int(u32(letter))) }

pub spec fn is_text(bytes: [u8]) -> Bool {
  opaque
  is_utf8(bytes) and not bytes.has(0)
}

// The letters that some UTF-8 stands for.
pub spec fn letters_of(bytes: [u8]) -> [Char] {
  opaque

  claim result.size <= bytes.size
  claim if is_utf8(bytes) { code_points(result) == utf8_chars(bytes) }
  claim if is_utf8(bytes) { result.has('\0') == bytes.has(0) }

  text = bytes.utf8() else return []
  proof text_decodes(text)
  text.chars.remaining()
}

// The index compares bytes and the search compares letters, and it makes no difference.
pub proof fn letters_sort_as_bytes(a: [u8], b: [u8]) {
  require is_utf8(a), is_utf8(b)
  claim (letters_of(a) < letters_of(b)) == a.less(b)
  claim (letters_of(a) == letters_of(b)) == (a == b)

  encodings_sort_alike(a, b, letters_of(a), letters_of(b))
}

// Returns the letters of a word or a query, or none if it isn't text. A zero byte is refused so
// that no key ever needs one, which would make C's string functions see a different key.
pub fn letters_in(bytes: [u8]) -> List<Char>? {
  claim (result is not none) == is_text(bytes)
  claim if result is some(letters) { letters == letters_of(bytes) }

  if bytes.has(0) { return none }
  text = try bytes.utf8()
  text.char_list()
}

pub fn text_of(letters: [Char]) -> Text {
  claim letters_of(result) == letters

  var text = ""
  text.reserve(2 * letters.size)  // A Cyrillic letter takes two bytes.
  for at, letter in letters {
    invariant utf8_chars(text) == code_points(letters[..at])

    text.push_char(letter)
  }

  proof one_decoding(text, letters)
  text
}

// Whether an answer is one that the search can go on from: the end, or text that isn't before the
// key.
pub spec fn Answer.is_usable(self, key: [u8]) -> Bool {
  opaque
  self is :end or (self is :word(word) and is_text(word) and not word.less(key))
}

pub spec fn all_answers_are_usable() -> Bool {
  every call_seek(key, _) returned answer { answer.is_usable(key) }
}

// Whether this error says truly what's wrong with an answer.
pub spec fn SearchError.describes(self, key: [u8], answer: Answer) -> Bool {
  opaque
  match self {
    :bad_query => false
    :bad_word(bytes) => answer is :word(word) and word == bytes and not is_text(word)
    :out_of_order(report) => answer is :word(word)
      and word.less(key)
      and report.key.bytes == key
      and report.word.bytes == word
    :unreadable_index => answer is :unreadable
  }
}

pub spec fn SearchError.describes_an_answer(self) -> Bool {
  any call_seek(key, _) returned answer { @describes(key, answer) }
}

// Whether `seek` has answered with this word.
pub spec fn index_gave(word: [Char]) -> Bool {
  any call_seek(_, _) returned answer { answer.spells(word) }
}

pub spec fn Answer.spells(self, word: [Char]) -> Bool {
  opaque
  self is :word(bytes) and is_text(bytes) and letters_of(bytes) == word
}

// Whether the answers so far fit with the index's having this word, which is text: `seek` has never
// gone past it. That's true of every word in a sorted index.
pub spec fn index_may_have(word: [u8]) -> Bool {
  is_text(word) and every call_seek(key, _) returned answer { not answer.skips(key, word) }
}

// The word is at or after the key, and yet the answer is a later word, or the end.
pub spec fn Answer.skips(self, key: [u8], word: [u8]) -> Bool {
  opaque
  not word.less(key) and (self is :end or (self is :word(first) and word.less(first)))
}

// Each word that `seek` has answered with is one of these.
pub spec fn answers_come_from(words: [Text]) -> Bool {
  every call_seek(_, _) returned answer { answer.is_from(words) }
}

pub spec fn Answer.is_from(self, words: [Text]) -> Bool {
  opaque
  if self is :word(bytes) {
    any word in words { word.bytes == bytes }
  }
}

// These three ask the same of `seek` itself, for every key. A claim that uses one only covers a
// `seek` that has no state.
pub spec fn is_always_usable(seek: fn(Str) -> Answer) -> Bool {
  every key: Text { seek(key).is_usable(key) }
}

pub spec fn can_give(seek: fn(Str) -> Answer, word: [Char]) -> Bool {
  any key: Text { seek(key).spells(word) }
}

pub spec fn never_skips(seek: fn(Str) -> Answer, word: [u8]) -> Bool {
  is_text(word) and every key: Text { not seek(key).skips(key, word) }
}

// Returns the index's first word at or after `key`, or none at its end.
pub fn ask(key: [Char], seek: fn(Str) -> Answer) -> List<Char>? fails SearchError {
  // The result is the answer's word, and no word of the index lies between it and the key.
  claim if succeeds and result is some(word) { word >= key and not word.has('\0') }
  claim if succeeds and result is some(word) { index_gave(word) }
  claim every other: Text {
    if succeeds and index_may_have(other) and key <= letters_of(other) {
      result is some(word) and word <= letters_of(other)
    }
  }

  // It seeks once, for this key, and fails just if the answer is bad.
  claim succeeds == all_answers_are_usable()
  claim if fails error { error.describes_an_answer() }
  claim before call_seek(text, _) { not call_seek called and letters_of(text) == key }
  claim call_seek.calls.size == 1

  claim every words: List<Text> {
    if succeeds and result is some(word) and answers_come_from(words) {
      any listed in words { letters_of(listed) == word }
    }
  }

  // The answer is `seek`'s own.
  claim if is_always_usable(seek) { succeeds }
  claim if succeeds and result is some(word) { can_give(seek, word) }
  claim every word: Text {
    if succeeds and never_skips(seek, word) { index_may_have(word) }
  }

  text = text_of(key)
  answer = call_seek(text, seek)
  proof unskipped_words_follow(text, answer)
  match answer {
    :end => none
    :unreadable => fail :unreadable_index
    :word(bytes) => {
      word = letters_in(bytes) else fail :bad_word(bytes)
      proof letters_sort_as_bytes(bytes, text)
      if word < key {
        report = OutOfOrder { key: text, word: text_of(word) }
        proof letters_sort_as_bytes(bytes, report.word)
        fail :out_of_order(report)
      }

      word
    }
  }
}

// A claim can't name the calls of a parameter, so every call of `seek` has to go through here.
fn call_seek(key: Str, seek: fn(Str) -> Answer) -> Answer { seek(key) }
