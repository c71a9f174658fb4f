part of nearword

// The suggestions are the matches, with their letters written as text.
spec fn are_spelled(matches: [Match], suggestions: [Suggestion]) -> Bool {
  suggestions.size == matches.size and every rank, one in suggestions {
    letters_of(one.word) == matches[rank].word and one.cost == matches[rank].cost
  }
}

proof fn order_carries_over(matches: [Match], suggestions: [Suggestion], query: [u8]) {
  require are_spelled(matches, suggestions), is_ranked(matches, letters_of(query))
  claim every rank, one in suggestions {
    every earlier in 0..rank { suggestions[earlier].beats(query, one.word, one.cost) }
  } by {
    index.letters_sort_as_bytes(suggestions[earlier].word, one.word)
  }
}

proof fn fairness_carries_over(
  matches: [Match],
  suggestions: [Suggestion],
  prices: Prices,
  query: [u8],
  limits: Limits,
) {
  require are_spelled(matches, suggestions)
  claim every word: Text {
    if is_fair_to(
      matches,
      letters_of(query),
      limits.max_cost,
      limits.max_suggestions,
      letters_of(word),
      cost_of(prices, query, word),
    ) {
      accounts_for(suggestions, query, limits, word, cost_of(prices, query, word))
    }
  } by {
    prove every one in suggestions {
      (letters_of(one.word) < letters_of(word)) == one.word.bytes.less(word)
        and (letters_of(one.word) == letters_of(word)) == (one.word == word)
    } by {
      index.letters_sort_as_bytes(one.word, word)
    }
  }
}

proof fn exact_match_is_first(
  suggestions: [Suggestion],
  prices: Prices,
  query: [u8],
  limits: Limits,
) {
  require is_ranking(suggestions, prices, query, limits)
  claim if limits.max_suggestions > 0
      and query.utf8() is some(word)
      and accounts_for(suggestions, query, limits, word, cost_of(prices, query, word)) {
    suggestions.size > 0 and suggestions[0].word.bytes == query and suggestions[0].cost == 0
  }

  cost_table.the_query_is_free(prices, letters_of(query))
  if suggestions.size > 0 and is_utf8(query) {
    index.letters_sort_as_bytes(query, suggestions[0].word)
  }
}
