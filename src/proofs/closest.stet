part of closest

proof fn offer_is_fair(prices: Prices, query: [Char], earlier: Shortlist, later: Shortlist) {
  require later.improves_on(earlier)
  claim every word: List<Char> {
    if earlier.is_fair_to(word, distance(prices, query, word)) {
      later.is_fair_to(word, distance(prices, query, word))
    }
  } by {
    ranking.stays_fair(earlier, later, word, distance(prices, query, word))
  }
}

proof fn limit_is_fair(prices: Prices, query: [Char], shortlist: Shortlist) {
  claim every word: List<Char> {
    if distance(prices, query, word) > shortlist.limit()
        and every found in shortlist.matches() { found.word < word } {
      shortlist.is_fair_to(word, distance(prices, query, word))
    }
  } by {
    ranking.over_the_limit_is_fair(shortlist, word, distance(prices, query, word))
  }
}

proof fn exact_match_is_first(
  prices: Prices,
  query: [Char],
  matches: [Match],
  max_cost: u32,
  count: u32,
) {
  require is_ranked(matches),
    every found in matches { found.cost == distance(prices, query, found.word) }
  claim if count > 0
      and is_fair_to(matches, max_cost, count, query, distance(prices, query, query)) {
    matches.size > 0 and matches[0].word == query and matches[0].cost == 0
  }

  only_the_query_is_free(prices, query, query)
}
