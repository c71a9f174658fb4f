// Works out the cost of turning a query into a word, one letter of the word at a time.
//
// This is the usual table for edit distance. It has a row for each prefix of the word, and a column
// for each prefix of the query. A row only keeps the run of cells that are within a limit, so a
// long query takes no more work for each letter than a short one.

import ./prices { Prices }

part proofs/distance

// Defines the cost of turning `query` into `word`. The last step is an insertion, a deletion, or
// typing one letter for another, whichever gives the least.
pub spec fn distance(prices: Prices, query: [Char], word: [Char]) -> Int {
  decreases query.size + word.size
  claim result >= 0

  (typed, meant) = (query.size - 1, word.size - 1)
  if query.is_empty() and word.is_empty() { return 0 }
  if query.is_empty() {
    return distance(prices, query, word[..meant]) + prices.insertion
  }

  if word.is_empty() {
    return distance(prices, query[..typed], word) + prices.deletion
  }

  by_inserting = distance(prices, query, word[..meant]) + prices.insertion
  by_deleting = distance(prices, query[..typed], word) + prices.deletion
  by_typing =
    distance(prices, query[..typed], word[..meant]) + prices.of_typing(query[typed], word[meant])
  min(by_typing, min(by_inserting, by_deleting))
}

// No start of the query can be turned into `prefix` within the limit.
pub spec fn is_dead_end(prices: Prices, query: [Char], prefix: [Char], limit: Int) -> Bool {
  opaque
  every column in 0..query.size + 1 { distance(prices, query[..column], prefix) > limit }
}

// Two costs are the same, or else both are over the limit.
pub spec fn agree(a: Int, b: Int, limit: Int) -> Bool { a == b or (a > limit and b > limit) }

// The highest cost that's still of interest. At -1, nothing is.
pub type Limit = Int where -1 <= it <= u32.max_value()

// Stands for any cost that's over every limit.
const too_far = 1 << 32

pub type Cell = Int where 0 <= it <= too_far

// The costs of turning each prefix of the query into one prefix of a word. `cells` begins at the
// column `first`, and the columns on either side of it are over the limit.
pub type Row { pub readonly first: Size, pub readonly cells: List<Cell> }

// Returns the cost of turning the query's first `column` letters into this row's prefix. If that's
// over the limit, it returns some cost that's also over the limit.
pub fn Row.cost(self, column: Int) -> Cell {
  if @first <= column < @first + @cells.size { @cells[column - @first] } else { too_far }
}

// The row has no cell past the query's end.
pub spec fn Row.fits(self, query: [Char]) -> Bool { @first + @cells.size <= query.size + 1 }

// Whether this is the row for `prefix`, as far as the limit.
pub spec fn Row.is_for(self, prices: Prices, query: [Char], prefix: [Char], limit: Int) -> Bool {
  @fits(query) and every column in 0..query.size + 1 {
    agree(@cost(column), distance(prices, query[..column], prefix), limit)
  }
}

// Whether every word that begins with this row's prefix is over the limit.
pub fn Row.is_hopeless(self) -> Bool { @cells.is_empty() }

// Returns the row for the empty prefix, which is reached by deleting letters.
pub fn Row.start(prices: Prices, query: [Char], limit: Limit) -> Row {
  claim result.is_for(prices, query, [], limit)

  proof deleting_all(prices, query)
  var cells = List<Cell>(), cost = 0
  while cells.size <= query.size and cost <= limit {
    invariant cost == cells.size * prices.deletion

    cells.push(cost)
    cost += prices.deletion
  }

  Row { first: 0, cells }
}

// A cell is the least of the three ways to reach it from its neighbors, as far as the limit.
spec fn Row.follows_at(
  self,
  column: Int,
  above: Row,
  prices: Prices,
  query: [Char],
  letter: Char,
  limit: Int,
) -> Bool {
  by_inserting = above.cost(column) + prices.insertion
  if not 0 < column <= query.size { return agree(@cost(column), by_inserting, limit) }

  by_deleting = @cost(column - 1) + prices.deletion
  by_typing = above.cost(column - 1) + prices.of_typing(query[column - 1], letter)
  agree(@cost(column), min(by_typing, min(by_inserting, by_deleting)), limit)
}

pub spec fn Row.follows(
  self,
  above: Row,
  prices: Prices,
  query: [Char],
  letter: Char,
  limit: Int,
) -> Bool {
  @fits(query) and every column in 0..query.size + 1 {
    @follows_at(column, above, prices, query, letter, limit)
  }
}

// Returns the row for this row's prefix followed by `letter`. The limit may be lower than this
// row's was, but not higher.
pub fn Row.next(self, prices: Prices, query: [Char], letter: Char, limit: Limit) -> Row {
  proved require @fits(query)
  claim result.follows(self, prices, query, letter, limit)

  var row = Row { first: @first, cells: [] }
  for column in @first..query.size + 1 {
    invariant row.first >= @first and row.first + row.cells.size == column
    invariant every done in 0..column { row.follows_at(done, self, prices, query, letter, limit) }

    var cost = @cost(column) + prices.insertion
    if column > 0 {
      cost = min(cost, @cost(column - 1) + prices.of_typing(query[column - 1], letter))
      cost = min(cost, row.cost(column - 1) + prices.deletion)
    }

    if cost <= limit {
      row.cells.push(cost)
    } else if column >= @first + @cells.size {
      break  // Past the end of this row, only deletions are left, and each costs more.
    } else if row.cells.is_empty() {
      row.first += 1
    } else {
      row.cells.push(too_far)
    }
  }

  while row.cells.last() == too_far { _ = row.cells.pop() }
  row
}

// From this cell, it costs too much both to insert the letter and to have mistyped it.
pub spec fn Row.rules_out(
  self,
  column: Int,
  prices: Prices,
  query: [Char],
  letter: Char,
  limit: Int,
) -> Bool {
  @cost(column) + prices.insertion > limit
    and (not 0 <= column < query.size
      or @cost(column) + prices.of_typing(query[column], letter) > limit)
}

// Some cell doesn't rule the letter out.
pub spec fn Row.allows(self, prices: Prices, query: [Char], letter: Char, limit: Int) -> Bool {
  any column in 0..query.size + 1 { not @rules_out(column, prices, query, letter, limit) }
}

pub spec fn is_between(low: Char, letter: Char, high: Char?) -> Bool {
  low < letter and if high is some(end) { letter < end }
}

// Returns the lowest letter above `passed` that isn't hopeless after this row's prefix, or none if
// they all are.
pub fn Row.next_letter(self, prices: Prices, query: [Char], passed: Char, limit: Limit) -> Char? {
  proved require @fits(query)
  claim if result is some(letter) { letter > passed and @allows(prices, query, letter, limit) }
  claim every letter: Char {
    if is_between(passed, letter, result) {
      every column in 0..query.size + 1 { @rules_out(column, prices, query, letter, limit) }
    }
  }

  var lowest: Char? = none
  for at, cost in @cells {
    invariant every letter: Char {
      if is_between(passed, letter, lowest) {
        every column in 0..min(@first + at, query.size + 1) {
          @rules_out(column, prices, query, letter, limit)
        }
      }
    }

    spare = limit - cost
    if prices.insertion <= spare { return letter_after(passed) }

    column = @first + at
    if spare < 0 or column >= query.size { continue }
    meant = next_affordable(prices, query[column], passed, spare) else continue
    lowest = lower_of(lowest, meant)
  }

  lowest
}

// Returns the lowest letter above `passed` that `typed` can stand for at a cost of at most `spare`.
fn next_affordable(prices: Prices, typed: Char, passed: Char, spare: Size) -> Char? {
  claim if result is some(meant) { meant > passed and prices.of_typing(typed, meant) <= spare }
  claim every meant: Char {
    if is_between(passed, meant, result) { prices.of_typing(typed, meant) > spare }
  }

  // Any letter will do, apart from those that the teacher has made too dear.
  if prices.replacement <= spare {
    var meant = try letter_after(passed)
    while prices.of_typing(typed, meant) > spare {
      invariant meant > passed and every other: Char {
        if passed < other < meant { prices.of_typing(typed, other) > spare }
      }

      meant = try letter_after(meant)
    }

    return meant
  }

  // There's too little to spare for an ordinary replacement, which leaves the letter that was
  // typed, and the teacher's substitutions for it.
  var lowest: Char? = if typed > passed { typed } else { none }
  options = prices.substitutions.get(typed) else return lowest
  for meant, price in options {
    invariant if typed > passed { lowest is some(letter) and letter <= typed }
    invariant if lowest is some(letter) {
      letter > passed and prices.of_typing(typed, letter) <= spare
    }

    invariant every done, charged in options {
      if not _rest.has(done) and charged <= spare { not is_between(passed, done, lowest) }
    }

    if meant > passed and price <= spare { lowest = lower_of(lowest, meant) }
  }

  lowest
}

fn lower_of(lowest: Char?, letter: Char) -> Char {
  if lowest is some(other) and other < letter { other } else { letter }
}

// Returns the next code point, stepping over the surrogates, which UTF-8 can't hold.
fn letter_after(letter: Char) -> Char? {
  if letter == '\u{d7ff}' { '\u{e000}' } else { Char.of(u32(letter) + 1) }
}
