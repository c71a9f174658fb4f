// Works out the cost of turning a query into a word, one letter of the word at a time.
//
// This is the usual table for edit distance. It has a row for each prefix of the word, and a column
// for each prefix of the query. A row only keeps the run of cells that are within a limit, so a
// long query takes no more work for each letter than a short one. A longer entry of the teacher's
// jumps across the table, so a row depends on as many as four of those above it.

import ./prices { Prices, Respelling, longest_side }

part proofs/distance

// Defines the cost of turning `query` into `word`. The last step is an insertion, a deletion,
// typing one letter for another, or a longer entry, whichever gives the least.
pub spec fn distance(prices: Prices, query: [Char], word: [Char]) -> Int {
  decreases (query.size + word.size, 1, 0)
  claim result >= 0

  (typed, meant) = (query.size - 1, word.size - 1)
  if query.is_empty() and word.is_empty() { return 0 }
  if query.is_empty() {
    return distance(prices, query, word[..meant]) + prices.insertion
  }

  if word.is_empty() {
    return distance(prices, query[..typed], word) + prices.deletion
  }

  by_inserting = distance(prices, query, word[..meant]) + prices.insertion
  by_deleting = distance(prices, query[..typed], word) + prices.deletion
  by_typing =
    distance(prices, query[..typed], word[..meant]) + prices.of_typing(query[typed], word[meant])
  ordinary = min(by_typing, min(by_inserting, by_deleting))
  least_with(prices.respellings_ending(query[typed]), prices, query, word, ordinary)
}

// Whether a longer entry can be the last step in turning `query` into `word`.
pub spec fn can_end(one: Respelling, query: [Char], word: [Char]) -> Bool {
  one.typed.size <= query.size
    and one.meant.size <= word.size
    and query[query.size - one.typed.size..] == one.typed
    and word[word.size - one.meant.size..] == one.meant
}

// The least of `ordinary`, and of the cost with each of these entries as the last step.
spec fn least_with(
  options: [Respelling],
  prices: Prices,
  query: [Char],
  word: [Char],
  ordinary: Int,
) -> Int {
  decreases (query.size + word.size, 0, options.size)

  one = options.last() else return ordinary
  others = least_with(options[..options.size - 1], prices, query, word, ordinary)
  if not can_end(one, query, word) { return others }

  before =
    distance(prices, query[..query.size - one.typed.size], word[..word.size - one.meant.size])
  min(others, before + one.price)
}

// A longer entry's typed letters end at `column`, `prefix` ends with the first `done` of its meant
// letters, and it's within the limit to have used it there. No word has a zero.
pub spec fn is_under_way(
  one: Respelling,
  column: Int,
  done: Int,
  prices: Prices,
  query: [Char],
  prefix: [Char],
  limit: Int,
) -> Bool {
  one.typed.size <= column <= query.size
    and 0 <= done <= min(prefix.size, one.meant.size)
    and query[column - one.typed.size..column] == one.typed
    and prefix[prefix.size - done..] == one.meant[..done]
    and not one.meant.has('\0')
    and distance(prices, query[..column - one.typed.size], prefix[..prefix.size - done]) + one.price
      <= limit
}

// The last letter of `prefix` may have come from a longer entry, within the limit.
pub spec fn may_be_respelled(prices: Prices, query: [Char], prefix: [Char], limit: Int) -> Bool {
  any column in 1..query.size + 1 {
    any one in prices.respellings_ending(query[column - 1]) {
      any done in 1..one.meant.size + 1 {
        is_under_way(one, column, done, prices, query, prefix, limit)
      }
    }
  }
}

// No start of the query can be turned into `prefix` within the limit, even by stopping partway
// through a longer entry.
pub spec fn is_dead_end(prices: Prices, query: [Char], prefix: [Char], limit: Int) -> Bool {
  opaque
  (every column in 0..query.size + 1 { distance(prices, query[..column], prefix) > limit })
    and not may_be_respelled(prices, query, prefix, limit)
}

// Two costs are the same, or else both are over the limit.
pub spec fn agree(a: Int, b: Int, limit: Int) -> Bool { a == b or (a > limit and b > limit) }

// The highest cost that's still of interest. At -1, nothing is.
pub type Limit = Int where -1 <= it <= u32.max_value()

// Stands for any cost that's over every limit.
pub const too_far = 1 << 32

pub type Cell = Int where 0 <= it <= too_far

// The costs of turning each prefix of the query into one prefix of a word. `cells` begins at the
// column `first`, and the columns on either side of it are over the limit.
pub type Row { pub readonly first: Size, pub readonly cells: List<Cell> }

// Returns the cost of turning the query's first `column` letters into this row's prefix. If that's
// over the limit, it returns some cost that's also over the limit.
pub fn Row.cost(self, column: Int) -> Cell {
  if @first <= column < @first + @cells.size { @cells[column - @first] } else { too_far }
}

// The row has no cell past the query's end.
pub spec fn Row.fits(self, query: [Char]) -> Bool { @first + @cells.size <= query.size + 1 }

// Whether this is the row for `prefix`, as far as the limit.
pub spec fn Row.is_for(self, prices: Prices, query: [Char], prefix: [Char], limit: Int) -> Bool {
  @fits(query) and every column in 0..query.size + 1 {
    agree(@cost(column), distance(prices, query[..column], prefix), limit)
  }
}

// Whether these are the rows for each prefix of `word`, from the empty one to the whole of it.
pub spec fn are_rows_for(
  rows: [Row],
  prices: Prices,
  query: [Char],
  word: [Char],
  limit: Int,
) -> Bool {
  rows.size == word.size + 1
    and every depth, row in rows { row.is_for(prices, query, word[..depth], limit) }
}

// Whether every cell is over the limit. A longer entry may still jump over such a row.
pub fn Row.is_empty(self) -> Bool { @cells.is_empty() }

// Returns the row for the empty prefix, which is reached by deleting letters.
pub fn Row.start(prices: Prices, query: [Char], limit: Limit) -> Row {
  claim result.is_for(prices, query, [], limit)

  proof deleting_all(prices, query)
  var cells = List<Cell>(), cost = 0
  while cells.size <= query.size and cost <= limit {
    invariant cost == cells.size * prices.deletion

    cells.push(cost)
    cost += prices.deletion
  }

  Row { first: 0, cells }
}

// Returns the row for `prefix`, given those for all the shorter ones. The limit may be lower than
// theirs was, but not higher.
pub fn Row.after(rows: [Row], prices: Prices, query: [Char], prefix: [Char], limit: Limit) -> Row {
  proved require prefix.size > 0
    and are_rows_for(rows, prices, query, prefix[..prefix.size - 1], limit)
  claim result.is_for(prices, query, prefix, limit)

  above = rows[rows.size - 1]
  letter = prefix[prefix.size - 1]
  (first, last) = reach(rows, prices)
  has_respellings = not prices.respellings.is_empty()
  var row = Row { first, cells: [] }
  for column in first..query.size + 1 {
    var cost = above.cost(column) + prices.insertion
    if column > 0 {
      cost = min(cost, row.cost(column - 1) + prices.deletion)

      // Looking in the teacher's table is the slow part, so it's skipped where it can't help.
      (typed, before) = (query[column - 1], above.cost(column - 1))
      if typed == letter or before < min(cost, limit) {
        cost = min(cost, before + prices.of_typing(typed, letter))
      }

      if has_respellings {
        for one in prices.respellings_ending(typed) {
          cost = min(cost, cost_ending_with(one, rows, query[..column], prefix))
        }
      }
    }

    if cost <= limit {
      if row.cells.is_empty() { row.cells.reserve(above.cells.size + 1) }
      row.cells.push(cost)
    } else if column >= last {
      break  // Out of reach of the rows above, only deletions are left, and each costs more.
    } else if row.cells.is_empty() {
      row.first += 1
    } else {
      row.cells.push(too_far)
    }
  }

  while row.cells.last() == too_far { _ = row.cells.pop() }
  row
}

// Returns the first and last columns of the next row that one step from these rows may lead to.
fn reach(rows: [Row], prices: Prices) -> (Size, Int) {
  above = rows[rows.size - 1]
  var first = above.first, last = above.first + above.cells.size
  if prices.respellings.is_empty() { return (first, last) }

  for row in rows.last_items(longest_side) {
    if row.cells.is_empty() { continue }
    first = min(first, row.first)
    last = max(last, row.first + row.cells.size - 1 + longest_side)
  }

  (first, last)
}

// Returns the cost of turning `typed`, which is a start of the query, into `prefix`, with a longer
// entry as the last step. It's over every limit if the entry doesn't apply there.
pub fn cost_ending_with(one: Respelling, rows: [Row], typed: [Char], prefix: [Char]) -> Int {
  if not (prefix.ends_with(one.meant) and typed.ends_with(one.typed)) { return too_far }
  rows[prefix.size - one.meant.size].cost(typed.size - one.typed.size) + one.price
}

// From this cell, it costs too much both to insert the letter and to have mistyped it.
spec fn Row.rules_out(
  self,
  column: Int,
  prices: Prices,
  query: [Char],
  letter: Char,
  limit: Int,
) -> Bool {
  @cost(column) + prices.insertion > limit
    and (not 0 <= column < query.size
      or @cost(column) + prices.of_typing(query[column], letter) > limit)
}

// Some cell doesn't rule the letter out.
spec fn Row.allows(self, prices: Prices, query: [Char], letter: Char, limit: Int) -> Bool {
  any column in 0..query.size + 1 { not @rules_out(column, prices, query, letter, limit) }
}

pub spec fn is_between(low: Char, letter: Char, high: Char?) -> Bool {
  low < letter and if high is some(end) { letter < end }
}

// Returns the lowest letter above `passed` that isn't a dead end after `prefix`, or none if they
// all are. There's a row for each start of the prefix.
pub inline fn next_letter(
  rows: [Row],
  prices: Prices,
  query: [Char],
  prefix: [Char],
  passed: Char,
  limit: Limit,
) -> Char? {
  proved require are_rows_for(rows, prices, query, prefix, limit) and not prefix.has('\0')
  claim if result is some(letter) {
    letter > passed and not is_dead_end(prices, query, prefix + [letter], limit)
  }

  claim every letter: Char {
    if is_between(passed, letter, result) { is_dead_end(prices, query, prefix + [letter], limit) }
  }

  single = rows[prefix.size].next_single(prices, query, passed, limit)
  proof if single is some(letter) {
    allowed_is_no_dead_end(prices, query, prefix, letter, rows[prefix.size], limit)
  }

  if prices.respellings.is_empty() { return single }

  respelled = next_respelled(rows, prices, query, prefix, passed, limit) else return single
  lower_of(single, respelled)
}

// Returns the lowest letter above `passed` that a longer entry can put after `prefix`, whether it
// starts there or is already under way.
fn next_respelled(
  rows: [Row],
  prices: Prices,
  query: [Char],
  prefix: [Char],
  passed: Char,
  limit: Limit,
) -> Char? {
  proved require are_rows_for(rows, prices, query, prefix, limit)
  claim if result is some(letter) {
    letter > passed and may_be_respelled(prices, query, prefix + [letter], limit)
  }

  claim every letter: Char {
    if is_between(passed, letter, result) {
      not may_be_respelled(prices, query, prefix + [letter], limit)
    }
  }

  (first, last) = reach(rows, prices)
  var lowest: Char? = none
  for column in first + 1..min(last, query.size) + 1 {
    for one in prices.respellings_ending(query[column - 1]) {
      if not query[..column].ends_with(one.typed) or one.meant.has('\0') { continue }

      for done, letter in one.meant {
        if letter > passed
            and prefix.ends_with(one.meant[..done])
            and rows[prefix.size - done].cost(column - one.typed.size) + one.price <= limit {
          lowest = lower_of(lowest, letter)
        }
      }
    }
  }

  lowest
}

// Returns the lowest letter above `passed` that can follow this row's prefix with no longer entry.
fn Row.next_single(self, prices: Prices, query: [Char], passed: Char, limit: Limit) -> Char? {
  proved require @fits(query)
  claim if result is some(letter) { letter > passed and @allows(prices, query, letter, limit) }
  claim every letter: Char {
    if is_between(passed, letter, result) {
      every column in 0..query.size + 1 { @rules_out(column, prices, query, letter, limit) }
    }
  }

  var lowest: Char? = none
  for at, cost in @cells {
    invariant every letter: Char {
      if is_between(passed, letter, lowest) {
        every column in 0..min(@first + at, query.size + 1) {
          @rules_out(column, prices, query, letter, limit)
        }
      }
    }

    spare = limit - cost
    if prices.insertion <= spare { return letter_after(passed) }

    column = @first + at
    if spare < 0 or column >= query.size { continue }
    meant = next_affordable(prices, query[column], passed, spare) else continue
    lowest = lower_of(lowest, meant)
  }

  lowest
}

// Returns the lowest letter above `passed` that `typed` can stand for at a cost of at most `spare`.
fn next_affordable(prices: Prices, typed: Char, passed: Char, spare: Size) -> Char? {
  claim if result is some(meant) { meant > passed and prices.of_typing(typed, meant) <= spare }
  claim every meant: Char {
    if is_between(passed, meant, result) { prices.of_typing(typed, meant) > spare }
  }

  // Any letter will do, apart from those that the teacher has made too dear.
  if prices.replacement <= spare {
    var meant = try letter_after(passed)
    while prices.of_typing(typed, meant) > spare {
      invariant meant > passed and every other: Char {
        if passed < other < meant { prices.of_typing(typed, other) > spare }
      }

      meant = try letter_after(meant)
    }

    return meant
  }

  // There's too little to spare for an ordinary replacement, which leaves the letter that was
  // typed, and the teacher's substitutions for it.
  var lowest: Char? = if typed > passed { typed } else { none }
  options = prices.substitutions.get(typed) else return lowest
  for meant, price in options {
    invariant if typed > passed { lowest is some(letter) and letter <= typed }
    invariant if lowest is some(letter) {
      letter > passed and prices.of_typing(typed, letter) <= spare
    }

    invariant every done, charged in options {
      if not _rest.has(done) and charged <= spare { not is_between(passed, done, lowest) }
    }

    if meant > passed and price <= spare { lowest = lower_of(lowest, meant) }
  }

  lowest
}

fn lower_of(lowest: Char?, letter: Char) -> Char {
  if lowest is some(other) and other < letter { other } else { letter }
}

// Returns the next code point, stepping over the surrogates, which UTF-8 can't hold.
fn letter_after(letter: Char) -> Char? {
  if letter == '\u{d7ff}' { '\u{e000}' } else { Char.of(u32(letter) + 1) }
}
