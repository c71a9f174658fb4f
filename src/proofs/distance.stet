part of distance

// The cost of a cell, if this entry is the last step to it.
pub spec fn cost_by(
  one: LongerEntry,
  prices: Prices,
  query: [Char],
  word: [Char],
  column: Int,
  depth: Int,
) -> Int {
  if not applies(one, query, word, column, depth) { return 0 }
  distance(prices, query[..column - one.typed.size], word[..depth - one.meant.size]) + one.price
}

// This entry is the last step of a cheapest way to a cell.
pub spec fn explains(
  one: LongerEntry,
  prices: Prices,
  query: [Char],
  word: [Char],
  column: Int,
  depth: Int,
) -> Bool {
  applies(one, query, word, column, depth)
    and distance(prices, query[..column], word[..depth])
      == cost_by(one, prices, query, word, column, depth)
}

proof fn least_with_is_least(
  options: [LongerEntry],
  prices: Prices,
  query: [Char],
  word: [Char],
  column: Int,
  depth: Int,
  ordinary: Int,
) {
  require 0 <= column <= query.size, 0 <= depth <= word.size
  decreases options.size

  spec least = least_with(options, prices, query[..column], word[..depth], ordinary)

  claim least <= ordinary
  claim every one in options {
    if applies(one, query, word, column, depth) {
      least <= cost_by(one, prices, query, word, column, depth)
    }
  }

  claim least == ordinary or any one in options {
    applies(one, query, word, column, depth)
      and least == cost_by(one, prices, query, word, column, depth)
  }

  if options.last() is some(newest) {
    least_with_is_least(options[..options.size - 1], prices, query, word, column, depth, ordinary)
  }
}

// The least cost of a cell, if its last step isn't a longer entry.
pub spec fn ordinary_cost(
  prices: Prices,
  query: [Char],
  word: [Char],
  column: Int,
  depth: Int,
) -> Int {
  if not (0 <= column <= query.size and 0 <= depth <= word.size) or (column == 0 and depth == 0) {
    return 0
  }

  if column == 0 {
    return distance(prices, query[..column], word[..depth - 1]) + prices.insertion
  }

  if depth == 0 {
    return distance(prices, query[..column - 1], word[..depth]) + prices.deletion
  }

  by_inserting = distance(prices, query[..column], word[..depth - 1]) + prices.insertion
  by_deleting = distance(prices, query[..column - 1], word[..depth]) + prices.deletion
  by_typing = distance(prices, query[..column - 1], word[..depth - 1])
    + prices.of_typing(query[column - 1], word[depth - 1])
  min(by_typing, min(by_inserting, by_deleting))
}

// Restates `distance` by positions: no step gives a cell a lower cost, and one gives it its own.
pub proof fn last_step(prices: Prices, query: [Char], word: [Char], column: Int, depth: Int) {
  require 0 <= column <= query.size, 0 <= depth <= word.size

  spec here = distance(prices, query[..column], word[..depth])
  spec ordinary = ordinary_cost(prices, query, word, column, depth)

  claim here <= ordinary
  claim if column > 0 {
    every one in prices.longer_entries_ending(query[column - 1]) {
      if applies(one, query, word, column, depth) {
        here <= cost_by(one, prices, query, word, column, depth)
      }
    }
  }

  claim here == ordinary
    or (column > 0 and any one in prices.longer_entries_ending(query[column - 1]) {
      explains(one, prices, query, word, column, depth)
    })

  if column > 0 and depth > 0 {
    options = prices.longer_entries_ending(query[column - 1])
    least_with_is_least(options, prices, query, word, column, depth, ordinary)
  }
}

proof fn deleting_all(prices: Prices, query: [Char]) {
  claim every column in 0..query.size + 1 {
    distance(prices, query[..column], []) == column * prices.deletion
  }
}

// A row above the one for `prefix` has the true cost of a cell, as far as the limit.
proof fn cell_is_right(
  rows: [Row],
  prices: Prices,
  query: [Char],
  prefix: [Char],
  column: Int,
  depth: Int,
  limit: Int,
) {
  require prefix.size > 0, are_rows_for(rows, prices, query, prefix[..prefix.size - 1], limit)
  require 0 <= column <= query.size, 0 <= depth < prefix.size
  claim agree(rows[depth].cost(column), distance(prices, query[..column], prefix[..depth]), limit)
}

proof fn longer_entry_is_right(
  one: LongerEntry,
  rows: [Row],
  prices: Prices,
  query: [Char],
  prefix: [Char],
  column: Int,
  depth: Int,
  limit: Int,
) {
  require prefix.size > 0, are_rows_for(rows, prices, query, prefix[..prefix.size - 1], limit)
  claim if applies(one, query, prefix, column, depth) {
    agree(
      rows[depth - one.meant.size].cost(column - one.typed.size) + one.price,
      cost_by(one, prices, query, prefix, column, depth),
      limit,
    )
  }
}

// Out of reach of the rows above, a cell is only within the limit if the one on its left is.
proof fn only_deletions_are_left(
  rows: [Row],
  prices: Prices,
  query: [Char],
  prefix: [Char],
  first: Int,
  last: Int,
  column: Int,
  limit: Limit,
) {
  require prefix.size > 0, are_rows_for(rows, prices, query, prefix[..prefix.size - 1], limit)
  require is_reach(rows, prices, first, last),
    0 <= column <= query.size,
    column < first or column > last
  require column == 0 or distance(prices, query[..column - 1], prefix) > limit
  claim distance(prices, query[..column], prefix) > limit

  last_step(prices, query, prefix, column, prefix.size)
  if column > 0 {
    cell_is_right(rows, prices, query, prefix, column - 1, prefix.size - 1, limit)
    prove every one in prices.longer_entries_ending(query[column - 1]) {
      if applies(one, query, prefix, column, prefix.size) {
        cost_by(one, prices, query, prefix, column, prefix.size) > limit
      }
    } by {
      longer_entry_is_right(one, rows, prices, query, prefix, column, prefix.size, limit)
    }
  }
}

proof fn before_reach_is_too_far(
  rows: [Row],
  prices: Prices,
  query: [Char],
  prefix: [Char],
  first: Int,
  last: Int,
  end: Int,
  limit: Limit,
) {
  require prefix.size > 0, are_rows_for(rows, prices, query, prefix[..prefix.size - 1], limit)
  require is_reach(rows, prices, first, last), -1 <= end < first, end <= query.size
  decreases end + 1
  claim every column in 0..end + 1 { distance(prices, query[..column], prefix) > limit }

  if end >= 0 {
    before_reach_is_too_far(rows, prices, query, prefix, first, last, end - 1, limit)
    only_deletions_are_left(rows, prices, query, prefix, first, last, end, limit)
  }
}

proof fn after_reach_is_too_far(
  rows: [Row],
  prices: Prices,
  query: [Char],
  prefix: [Char],
  first: Int,
  last: Int,
  start: Int,
  end: Int,
  limit: Limit,
) {
  require prefix.size > 0, are_rows_for(rows, prices, query, prefix[..prefix.size - 1], limit)
  require is_reach(rows, prices, first, last), last <= start <= end <= query.size
  require distance(prices, query[..start], prefix) > limit
  decreases end - start
  claim every column in start..end + 1 { distance(prices, query[..column], prefix) > limit }

  if end > start {
    after_reach_is_too_far(rows, prices, query, prefix, first, last, start, end - 1, limit)
    only_deletions_are_left(rows, prices, query, prefix, first, last, end, limit)
  }
}

// It costs nothing to end as the query does.
pub proof fn same_ending_is_free(prices: Prices, query: [Char], stem: [Char], column: Int) {
  require 0 <= column <= query.size
  decreases query.size - column
  claim distance(prices, query, stem + query[column..]) <= distance(prices, query[..column], stem)

  if column < query.size {
    longer = stem + [query[column]]
    same_ending_is_free(prices, query, longer, column + 1)
    last_step(prices, query, longer, column + 1, longer.size)
  }
}

pub proof fn the_query_is_free(prices: Prices, query: [Char]) {
  claim distance(prices, query, query) == 0

  same_ending_is_free(prices, query, [], 0)
}
