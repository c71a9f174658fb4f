part of nearword

// The suggestions are the matches, with their letters written as text.
spec fn are_spelled(matches: [Match], suggestions: [Suggestion]) -> Bool {
  suggestions.size == matches.size and every rank, one in suggestions {
    letters_of(one.word) == matches[rank].word and one.cost == matches[rank].cost
  }
}

proof fn rank_carries_over(found: Match, one: Suggestion, query: [u8], word: Str, cost: Int) {
  require is_utf8(query), letters_of(one.word) == found.word, one.cost == found.cost
  claim one.beats(query, word, cost) == beats(found, letters_of(query), letters_of(word), cost)
  claim (one.word == word) == (found.word == letters_of(word))

  index.letters_sort_as_bytes(one.word, word)
  index.letters_sort_as_bytes(one.word, query)
  index.letters_sort_as_bytes(word, query)
}

proof fn order_carries_over(matches: [Match], suggestions: [Suggestion], query: [u8]) {
  require is_utf8(query), are_spelled(matches, suggestions), is_ranked(matches, letters_of(query))
  claim every rank, one in suggestions {
    every earlier in 0..rank { suggestions[earlier].beats(query, one.word, one.cost) }
  } by {
    rank_carries_over(matches[earlier], suggestions[earlier], query, one.word, one.cost)
  }
}

proof fn fairness_carries_over(
  matches: [Match],
  suggestions: [Suggestion],
  prices: Prices,
  query: [u8],
  limits: Limits,
) {
  require is_utf8(query), are_spelled(matches, suggestions)
  claim every word: Text {
    if is_fair_to(
      matches,
      letters_of(query),
      limits.max_cost,
      limits.max_suggestions,
      letters_of(word),
      cost_of(prices, query, word),
    ) {
      accounts_for(suggestions, query, limits, word, cost_of(prices, query, word))
    }
  } by {
    cost = cost_of(prices, query, word)
    prove every rank, one in suggestions {
      one.beats(query, word, cost)
          == beats(matches[rank], letters_of(query), letters_of(word), cost)
        and (one.word == word) == (matches[rank].word == letters_of(word))
    } by {
      rank_carries_over(matches[rank], one, query, word, cost)
    }
  }
}

proof fn exact_match_is_first(
  suggestions: [Suggestion],
  prices: Prices,
  query: [u8],
  limits: Limits,
) {
  require is_ranking(suggestions, prices, query, limits)
  claim if limits.max_suggestions > 0
      and query.utf8() is some(word)
      and accounts_for(suggestions, query, limits, word, cost_of(prices, query, word)) {
    suggestions.size > 0 and suggestions[0].word.bytes == query and suggestions[0].cost == 0
  }

  cost_table.the_query_is_free(prices, letters_of(query))
}
