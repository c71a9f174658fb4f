part of closest

// The shortlist has treated this word of the index fairly.
spec fn is_settled(prices: Prices, query: [Char], shortlist: Shortlist, word: [u8]) -> Bool {
  opaque
  shortlist.is_fair_to(letters_of(word), distance(prices, query, letters_of(word)))
}

proof fn offer_is_fair(
  prices: Prices,
  query: [Char],
  earlier: Shortlist,
  later: Shortlist,
  word: [Char],
  weighed: Int,
) {
  require later.improves_on(earlier),
    later.is_fair_to(word, if word == query { 0 } else { weighed })
  require earlier.query == query, agree(weighed, distance(prices, query, word), earlier.limit())
  require distance(prices, query, query) == 0
  require every found in earlier.matches() { found.word < word }
  claim every other: Text {
    if is_settled(prices, query, earlier, other) or letters_of(other) == word {
      is_settled(prices, query, later, other)
    }
  } by {
    ranking.over_the_limit_is_fair(earlier, word, distance(prices, query, word))
    ranking.stays_fair(
      earlier,
      later,
      letters_of(other),
      distance(prices, query, letters_of(other)),
    )
  }
}

proof fn leap_is_fair(
  prices: Prices,
  query: [Char],
  shortlist: Shortlist,
  word: [Char],
  next: List<Char>?,
) {
  require every found in shortlist.matches() { found.word <= word }
  require every other: List<Char> {
    if is_leapt(word, other, next) { distance(prices, query, other) > shortlist.limit() }
  }

  require shortlist.query == query, shortlist.capacity == 0 or not is_leapt(word, query, next)

  claim if next is some(key) and word < key {
    every found in shortlist.matches() { found.word < key }
  }

  claim every other: Text {
    if is_text(other)
        and word < letters_of(other)
        and if next is some(key) { letters_of(other) < key } {
      is_settled(prices, query, shortlist, other)
    }
  } by {
    ranking.over_the_limit_is_fair(
      shortlist,
      letters_of(other),
      distance(prices, query, letters_of(other)),
    )
  }
}

proof fn sorting_is_fair(prices: Prices, query: [Char], shortlist: Shortlist, matches: [Match]) {
  require shortlist.query == query, is_permutation(matches, shortlist.matches())
  claim every word: Text {
    if is_settled(prices, query, shortlist, word) {
      is_fair_to(
        matches,
        query,
        shortlist.max_cost,
        shortlist.capacity,
        letters_of(word),
        distance(prices, query, letters_of(word)),
      )
    }
  }
}

spec fn count_before(words: [Text], key: [Char]) -> Int {
  opaque

  claim 0 <= result <= words.size

  words.count(word => letters_of(word) < key)
}

proof fn leap_passes_a_word(key: [Char], word: [Char], next: List<Char>?) {
  claim every words: List<Text> {
    if next is some(later)
        and key <= word
        and word < later
        and any listed in words { letters_of(listed) == word } {
      count_before(words, key) < count_before(words, later)
    }
  }
}

// A `decreases` can't name the index, so it counts all the keys that there could be. That only
// shows that nothing loops forever. It's the claim on the number of seeks that says how soon it
// ends.
const longest_key = 1 << 56
const letter_count = 0x11_0000

// How many keys have at most `room` letters.
spec fn keys_within(room: Int) -> Int {
  opaque

  claim result >= 1

  if room <= 0 { 1 } else { 1 + letter_count * keys_within(room - 1) }
}

// How many of those come after `key`.
spec fn keys_after(key: [Char], room: Int) -> Int {
  opaque

  claim result >= 0
  claim if key.size <= room { result < keys_within(room) }

  first = key.first() else return keys_within(room) - 1
  (letter_count - 1 - Int(u32(first))) * keys_within(room - 1) + keys_after(key[1..], room - 1)
}

proof fn fewer_keys_remain(key: [Char], later: [Char], room: Int) {
  require key < later, key.size <= room, later.size <= room
  claim keys_after(later, room) < keys_after(key, room)

  if key.size > 0 and key[0] == later[0] { fewer_keys_remain(key[1..], later[1..], room - 1) }
}
