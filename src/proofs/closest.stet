part of closest

// The shortlist has treated this word of the index fairly.
spec fn is_settled(prices: Prices, query: [Char], shortlist: Shortlist, word: [u8]) -> Bool {
  opaque
  shortlist.is_fair_to(letters_of(word), distance(prices, query, letters_of(word)))
}

proof fn offer_is_fair(
  prices: Prices,
  query: [Char],
  earlier: Shortlist,
  later: Shortlist,
  word: [Char],
  cost: Int,
) {
  require later.improves_on(earlier), later.is_fair_to(word, cost)
  require agree(cost, distance(prices, query, word), earlier.limit())
  require every found in earlier.matches() { found.word < word }
  claim every other: Text {
    if is_settled(prices, query, earlier, other) or letters_of(other) == word {
      is_settled(prices, query, later, other)
    }
  } by {
    ranking.over_the_limit_is_fair(earlier, word, distance(prices, query, word))
    ranking.stays_fair(
      earlier,
      later,
      letters_of(other),
      distance(prices, query, letters_of(other)),
    )
  }
}

proof fn leap_is_fair(
  prices: Prices,
  query: [Char],
  shortlist: Shortlist,
  word: [Char],
  next: List<Char>?,
) {
  require every found in shortlist.matches() { found.word <= word }
  require every other: List<Char> {
    if is_leapt(word, other, next) { distance(prices, query, other) > shortlist.limit() }
  }

  claim if next is some(key) and word < key {
    every found in shortlist.matches() { found.word < key }
  }

  claim every other: Text {
    if is_text(other)
        and word < letters_of(other)
        and if next is some(key) { letters_of(other) < key } {
      is_settled(prices, query, shortlist, other)
    }
  } by {
    prove is_leapt(word, letters_of(other), next)
    ranking.over_the_limit_is_fair(
      shortlist,
      letters_of(other),
      distance(prices, query, letters_of(other)),
    )
  }
}

proof fn sorting_is_fair(prices: Prices, query: [Char], shortlist: Shortlist, matches: [Match]) {
  require is_permutation(matches, shortlist.matches())
  claim every word: Text {
    if is_settled(prices, query, shortlist, word) {
      is_fair_to(
        matches,
        shortlist.max_cost,
        shortlist.capacity,
        letters_of(word),
        distance(prices, query, letters_of(word)),
      )
    }
  }
}

spec fn count_before(words: [Text], key: [Char]) -> Int {
  opaque

  claim 0 <= result <= words.size

  words.count(word => letters_of(word) < key)
}

proof fn leap_passes_a_word(key: [Char], word: [Char], next: List<Char>?) {
  claim every words: List<Text> {
    if next is some(later)
        and key <= word
        and word < later
        and any listed in words { letters_of(listed) == word } {
      count_before(words, key) < count_before(words, later)
    }
  }
}
