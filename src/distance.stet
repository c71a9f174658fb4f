// Works out the cost of turning a query into a word, one letter of the word at a time.
//
// This is the usual table for edit distance. It has a row for each prefix of the word, and a column
// for each prefix of the query. A row only keeps the run of cells that are within a limit, so a
// long query takes no more work for each letter than a short one, unless free entries give many
// ways to line it up with the word. A longer entry of the teacher's jumps across the table, so a
// row depends on as many as four of those above it.

import ./prices { LongerEntry, Prices, longest_side }

part proofs/distance

// Defines the cost of turning `query` into `word`. The last step is an insertion, a deletion,
// typing one letter for another, or a longer entry, whichever gives the least.
pub spec fn distance(prices: Prices, query: [Char], word: [Char]) -> Int {
  opaque

  decreases (query.size + word.size, 1, 0)
  claim result >= 0

  (typed, meant) = (query.size - 1, word.size - 1)
  if query.is_empty() and word.is_empty() { return 0 }
  if query.is_empty() {
    return distance(prices, query, word[..meant]) + prices.insertion
  }

  if word.is_empty() {
    return distance(prices, query[..typed], word) + prices.deletion
  }

  by_inserting = distance(prices, query, word[..meant]) + prices.insertion
  by_deleting = distance(prices, query[..typed], word) + prices.deletion
  by_typing =
    distance(prices, query[..typed], word[..meant]) + prices.of_typing(query[typed], word[meant])
  ordinary = min(by_typing, min(by_inserting, by_deleting))
  least_with(prices.longer_entries_ending(query[typed]), prices, query, word, ordinary)
}

// Whether a longer entry can be the last step in turning `query` into `word`.
spec fn can_end(one: LongerEntry, query: [Char], word: [Char]) -> Bool {
  one.typed.size <= query.size
    and one.meant.size <= word.size
    and query[query.size - one.typed.size..] == one.typed
    and word[word.size - one.meant.size..] == one.meant
}

// The least of `ordinary`, and of the cost with each of these entries as the last step.
spec fn least_with(
  options: [LongerEntry],
  prices: Prices,
  query: [Char],
  word: [Char],
  ordinary: Int,
) -> Int {
  opaque

  decreases (query.size + word.size, 0, options.size)
  claim if ordinary >= 0 { result >= 0 }

  one = options.last() else return ordinary
  others = least_with(options[..options.size - 1], prices, query, word, ordinary)
  if not can_end(one, query, word) { return others }

  before =
    distance(prices, query[..query.size - one.typed.size], word[..word.size - one.meant.size])
  min(others, before + one.price)
}

// Two costs are the same, or else both are over the limit.
pub spec fn agree(a: Int, b: Int, limit: Int) -> Bool { a == b or (a > limit and b > limit) }

// The highest cost that's still of interest. At -1, nothing is.
pub type Limit = Int where -1 <= it <= u32.max_value()

// Stands for any cost that's over every limit.
pub const too_far = 1 << 32

pub type Cell = Int where 0 <= it <= too_far

// The costs of turning each prefix of the query into one prefix of a word. `cells` begins at the
// column `first`, and the columns on either side of it are over the limit.
pub type Row { pub readonly first: Size, pub readonly cells: List<Cell> }

// Returns the cost of turning the query's first `column` letters into this row's prefix. If that's
// over the limit, it returns some cost that's also over the limit.
pub fn Row.cost(self, column: Int) -> Cell {
  if @first <= column < @first + @cells.size { @cells[column - @first] } else { too_far }
}

// The row has no cell past the query's end.
pub spec fn Row.fits(self, query: [Char]) -> Bool { @first + @cells.size <= query.size + 1 }

// Whether this is the row for `prefix`, as far as the limit.
pub spec fn Row.is_for(self, prices: Prices, query: [Char], prefix: [Char], limit: Int) -> Bool {
  @fits(query) and every column in 0..query.size + 1 {
    agree(@cost(column), distance(prices, query[..column], prefix), limit)
  }
}

// Whether these are the rows for each prefix of `word`, from the empty one to the whole of it.
pub spec fn are_rows_for(
  rows: [Row],
  prices: Prices,
  query: [Char],
  word: [Char],
  limit: Int,
) -> Bool {
  rows.size == word.size + 1
    and every depth, row in rows { row.is_for(prices, query, word[..depth], limit) }
}

// Whether every cell is over the limit. A longer entry may still jump over such a row.
pub fn Row.is_empty(self) -> Bool { @cells.is_empty() }

// Returns the row for the empty prefix, which is reached by deleting letters.
pub fn Row.start(prices: Prices, query: [Char], limit: Limit) -> Row {
  claim result.is_for(prices, query, [], limit)

  proof deleting_all(prices, query)
  var cells = List<Cell>(), cost = 0
  while cells.size <= query.size and cost <= limit {
    invariant cost == cells.size * prices.deletion

    cells.push(cost)
    cost += prices.deletion
  }

  Row { first: 0, cells }
}

// Returns the row for `prefix`, given those for all the shorter ones. The limit may be lower than
// theirs was, but not higher.
pub fn Row.after(rows: [Row], prices: Prices, query: [Char], prefix: [Char], limit: Limit) -> Row {
  proved require prefix.size > 0
    and are_rows_for(rows, prices, query, prefix[..prefix.size - 1], limit)
  claim result.is_for(prices, query, prefix, limit)

  above = rows[rows.size - 1]
  (first, last) = reach(rows, prices)
  proof before_reach_is_too_far(rows, prices, query, prefix, first, last, first - 1, limit)
  var row = Row { first, cells: [] }
  for column in first..query.size + 1 {
    invariant row.first >= first and row.first + row.cells.size == column
    invariant every done in 0..column {
      agree(row.cost(done), distance(prices, query[..done], prefix), limit)
    }

    cost = cell_after(rows, prices, query, prefix, column, row.cost(column - 1), limit)
    if cost <= limit {
      if row.cells.is_empty() { row.cells.reserve(above.cells.size + 1) }
      row.cells.push(cost)
    } else if column >= last {
      // Out of reach of the rows above, only deletions are left, and each costs more.
      proof after_reach_is_too_far(
        rows, prices, query, prefix, first, last, column, query.size, limit,
      )
      break
    } else if row.cells.is_empty() {
      row.first += 1
    } else {
      row.cells.push(too_far)
    }
  }

  while row.cells.last() == too_far { _ = row.cells.pop() }
  row
}

// Returns a cell of the row for `prefix`, given the one on its left. That's the least of the ways
// to reach it in one step, as far as the limit.
inline fn cell_after(
  rows: [Row],
  prices: Prices,
  query: [Char],
  prefix: [Char],
  column: Size,
  left: Cell,
  limit: Limit,
) -> Int {
  proved require prefix.size > 0
    and are_rows_for(rows, prices, query, prefix[..prefix.size - 1], limit)
  proved require column <= query.size
    and if column > 0 {
      agree(left, distance(prices, query[..column - 1], prefix), limit)
    }

  claim result >= 0 and agree(result, distance(prices, query[..column], prefix), limit)

  proof last_step(prices, query, prefix, column, prefix.size)
  above = rows[rows.size - 1]
  var cost = above.cost(column) + prices.insertion
  if column == 0 { return cost }
  cost = min(cost, left + prices.deletion)

  // Looking in the teacher's table is the slow part, so it's skipped where it can't help.
  proof cell_is_right(rows, prices, query, prefix, column - 1, prefix.size - 1, limit)
  (typed, meant) = (query[column - 1], prefix[prefix.size - 1])
  before = above.cost(column - 1)
  if typed == meant or before + prices.least_mistype < min(cost, limit + 1) {
    cost = min(cost, before + prices.of_typing(typed, meant))
  }

  // This is only for speed. A table with no longer entries needn't pay for a lookup in each cell.
  if prices.longer_entries.is_empty() { return cost }

  spec ordinary = cost
  spec here = distance(prices, query[..column], prefix)
  options = prices.longer_entries_ending(typed)
  for at, one in options {
    invariant 0 <= cost <= ordinary and (cost > limit or cost >= here)
    invariant every done in options[..at] {
      if explains(done, prices, query, prefix, column, prefix.size) and here <= limit {
        cost <= here
      }
    }

    cost = min(cost, cost_ending_with(one, rows, query, prefix, column, prefix.size))
  }

  cost
}

// Every cell that one step from these rows may lead to is in the columns from `first` to `last`.
pub spec fn is_reach(rows: [Row], prices: Prices, first: Int, last: Int) -> Bool {
  rows.size > 0
    and 0 <= first <= rows[rows.size - 1].first
    and rows[rows.size - 1].first + rows[rows.size - 1].cells.size <= last
    and (prices.longer_entries.is_empty()
      or every depth in max(0, rows.size - longest_side)..rows.size {
        rows[depth].leads_within(first, last)
      })
}

spec fn Row.leads_within(self, first: Int, last: Int) -> Bool {
  @cells.is_empty() or (first <= @first and @first + @cells.size - 1 + longest_side <= last)
}

// Returns the first and last columns of the next row that one step from these rows may lead to.
pub fn reach(rows: [Row], prices: Prices) -> (Size, Int) {
  proved require rows.size > 0
  claim is_reach(rows, prices, result.0, result.1)

  above = rows[rows.size - 1]
  var first = above.first, last = above.first + above.cells.size

  // Only a longer entry can come from an earlier row, or cross several columns. Without any, a
  // wider reach would just add cells that are over the limit.
  if prices.longer_entries.is_empty() { return (first, last) }

  start = max(0, rows.size - longest_side)
  for depth in start..rows.size {
    row = rows[depth]
    if row.cells.is_empty() { continue }
    first = min(first, row.first)
    last = max(last, row.first + row.cells.size - 1 + longest_side)
  }

  (first, last)
}

// A longer entry's two sides end at this column of the query and this depth in the word.
pub spec fn applies(
  one: LongerEntry,
  query: [Char],
  word: [Char],
  column: Int,
  depth: Int,
) -> Bool {
  one.typed.size <= column <= query.size
    and one.meant.size <= depth <= word.size
    and query[column - one.typed.size..column] == one.typed
    and word[depth - one.meant.size..depth] == one.meant
}

// Returns the cost of a cell if a longer entry is the last step to it. That's over every limit if
// the entry doesn't apply there.
pub fn cost_ending_with(
  one: LongerEntry,
  rows: [Row],
  query: [Char],
  word: [Char],
  column: Size,
  depth: Size,
) -> Int {
  proved require column <= query.size and depth <= word.size and depth <= rows.size
  claim result
    == if applies(one, query, word, column, depth) {
      rows[depth - one.meant.size].cost(column - one.typed.size) + one.price
    } else {
      too_far
    }

  if not (word[..depth].ends_with(one.meant) and query[..column].ends_with(one.typed)) {
    return too_far
  }

  rows[depth - one.meant.size].cost(column - one.typed.size) + one.price
}
