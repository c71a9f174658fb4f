part of closest

proof fn exact_match_is_first(
  prices: Prices,
  query: [Char],
  matches: [Match],
  max_cost: u32,
  count: u32,
) {
  require is_ranked(matches),
    every found in matches { found.cost == distance(prices, query, found.word) }
  claim if count > 0
      and is_fair_to(matches, max_cost, count, query, distance(prices, query, query)) {
    matches.size > 0 and matches[0].word == query and matches[0].cost == 0
  }

  only_the_query_is_free(prices, query, query)
}
