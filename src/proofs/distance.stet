part of distance

proof fn deleting_all(prices: Prices, query: [Char]) {
  claim every column in 0..query.size + 1 {
    distance(prices, query[..column], []) == column * prices.deletion
  }
}

// A letter that every cell rules out leads to a dead end.
pub proof fn ruled_out_is_dead_end(
  prices: Prices,
  query: [Char],
  prefix: [Char],
  letter: Char,
  limit: Int,
) {
  require every column in 0..query.size + 1 {
    distance(prices, query[..column], prefix) + prices.insertion > limit
  }

  require every column in 0..query.size {
    distance(prices, query[..column], prefix) + prices.of_typing(query[column], letter) > limit
  }

  claim is_dead_end(prices, query, prefix + [letter], limit)
}

// A letter that some cell allows doesn't lead to a dead end.
proof fn allowed_is_no_dead_end(
  prices: Prices,
  query: [Char],
  prefix: [Char],
  letter: Char,
  row: Row,
  limit: Int,
) {
  require row.is_for(prices, query, prefix, limit), row.allows(prices, query, letter, limit)
  claim not is_dead_end(prices, query, prefix + [letter], limit)
}

// A prefix that isn't a dead end begins a word that's within the limit: the one that ends as the
// query does.
pub proof fn no_dead_end_can_match(prices: Prices, query: [Char], prefix: [Char], limit: Int) {
  require not is_dead_end(prices, query, prefix, limit)
  claim any column in 0..query.size + 1 {
    distance(prices, query, prefix + query[column..]) <= limit
  }
}

// Every word that begins with a dead end is over the limit.
pub proof fn dead_end_is_too_far(
  prices: Prices,
  query: [Char],
  word: [Char],
  depth: Int,
  limit: Int,
) {
  require 0 <= depth <= word.size, is_dead_end(prices, query, word[..depth], limit)
  decreases word.size - depth
  claim distance(prices, query, word) > limit

  if depth < word.size { dead_end_is_too_far(prices, query, word, depth + 1, limit) }
}

pub proof fn only_the_query_is_free(prices: Prices, query: [Char], word: [Char]) {
  claim (distance(prices, query, word) == 0) == (query == word)

  if query.size > 0 and word.size > 0 {
    only_the_query_is_free(prices, query[..query.size - 1], word[..word.size - 1])
  }
}
