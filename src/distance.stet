// Works out the cost of turning a query into a word, one letter of the word at a time.
//
// This is the usual table for edit distance. It has a row for each prefix of the word, and a column
// for each prefix of the query. A row only keeps the run of cells that are within a limit, so a
// long query takes no more work for each letter than a short one.

import ./prices { Prices }

// The highest cost that's still of interest. At -1, nothing is.
pub type Limit = Int where -1 <= it <= u32.max_value()

// Stands for any cost that's over every limit.
const too_far = 1 << 32

pub type Cell = Int where 0 <= it <= too_far

// The costs of turning each prefix of the query into one prefix of a word. `cells` begins at the
// column `first`, and the columns on either side of it are over the limit.
pub type Row { pub readonly first: Size, pub readonly cells: List<Cell> }

// Returns the cost of turning the query's first `column` letters into this row's prefix. If that's
// over the limit, it returns some cost that's also over the limit.
pub fn Row.cost(self, column: Int) -> Cell {
  if @first <= column < @first + @cells.size { @cells[column - @first] } else { too_far }
}

// Whether every word that begins with this row's prefix is over the limit.
pub fn Row.is_hopeless(self) -> Bool { @cells.is_empty() }

// Returns the row for the empty prefix, which is reached by deleting letters.
pub fn Row.start(prices: Prices, query: [Char], limit: Limit) -> Row {
  var cells = List<Cell>(), cost = 0
  while cells.size <= query.size and cost <= limit {
    cells.push(cost)
    cost += prices.deletion
  }

  Row { first: 0, cells }
}

// Returns the row for this row's prefix followed by `letter`. The limit may be lower than this
// row's was, but not higher.
pub fn Row.next(self, prices: Prices, query: [Char], letter: Char, limit: Limit) -> Row {
  var row = Row { first: @first, cells: [] }
  for column in @first..query.size + 1 {
    var cost = @cost(column) + prices.insertion
    if column > 0 {
      cost = min(cost, @cost(column - 1) + prices.of_typing(query[column - 1], letter))
      cost = min(cost, row.cost(column - 1) + prices.deletion)
    }

    if cost <= limit {
      row.cells.push(cost)
    } else if column >= @first + @cells.size {
      break  // Past the end of this row, only deletions are left, and each costs more.
    } else if row.cells.is_empty() {
      row.first += 1
    } else {
      row.cells.push(too_far)
    }
  }

  while row.cells.last() == too_far { _ = row.cells.pop() }
  row
}

// Returns a letter above `passed` to try after this row's prefix, such that all the letters between
// the two are hopeless there. Returns none if every letter above `passed` is.
pub fn Row.next_letter(self, prices: Prices, query: [Char], passed: Char, limit: Limit) -> Char? {
  var lowest: Char? = none
  for at, cost in @cells {
    spare = limit - cost
    if prices.insertion <= spare { return letter_after(passed) }

    column = @first + at
    if spare < 0 or column >= query.size { continue }
    if prices.replacement <= spare { return letter_after(passed) }

    // There's too little to spare for an ordinary edit, which leaves the letter that was typed, and
    // the teacher's substitutions for it.
    typed = query[column]
    if typed > passed { lowest = lower_of(lowest, typed) }
    options = prices.substitutions.get(typed) else continue
    for meant, price in options {
      if meant > passed and price <= spare { lowest = lower_of(lowest, meant) }
    }
  }

  lowest
}

fn lower_of(lowest: Char?, letter: Char) -> Char {
  if lowest is some(other) and other < letter { other } else { letter }
}

// Returns the next code point, stepping over the surrogates, which UTF-8 can't hold.
fn letter_after(letter: Char) -> Char? {
  if letter == '\u{d7ff}' { '\u{e000}' } else { Char.of(u32(letter) + 1) }
}
