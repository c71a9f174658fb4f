part of distance

proof fn deleting_all(prices: Prices, query: [Char]) {
  claim every column in 0..query.size + 1 {
    distance(prices, query[..column], []) == column * prices.deletion
  }
}

// A row that follows the right row for a prefix is the right row for one more letter.
pub proof fn next_row_is_right(
  prices: Prices,
  query: [Char],
  prefix: [Char],
  letter: Char,
  above: Row,
  row: Row,
  limit: Limit,
) {
  require above.is_for(prices, query, prefix, limit)
  require row.follows(above, prices, query, letter, limit)
  claim row.is_for(prices, query, prefix + [letter], limit)

  prove every column in 0..query.size + 1 {
    agree(row.cost(column), distance(prices, query[..column], prefix + [letter]), limit)
  } by {
    next_cell_is_right(prices, query, prefix, letter, above, row, limit, column)
  }
}

proof fn next_cell_is_right(
  prices: Prices,
  query: [Char],
  prefix: [Char],
  letter: Char,
  above: Row,
  row: Row,
  limit: Limit,
  column: Int,
) {
  require above.is_for(prices, query, prefix, limit)
  require row.follows(above, prices, query, letter, limit)
  require 0 <= column <= query.size
  claim agree(row.cost(column), distance(prices, query[..column], prefix + [letter]), limit)

  prove row.follows_at(column, above, prices, query, letter, limit)
  prove (prefix + [letter])[..prefix.size] == prefix

  if column > 0 {
    next_cell_is_right(prices, query, prefix, letter, above, row, limit, column - 1)
    prove query[..column][..column - 1] == query[..column - 1]
  }
}
