// Works out the cost of turning a query into a word, one letter of the word at a time.
//
// This is the usual table for edit distance. It has a row for each prefix of the word, and a column
// for each prefix of the query. A row only keeps the run of cells that are within a limit, so a
// long query takes no more work for each letter than a short one.

import ./prices { Prices }

// The highest cost that's still of interest. At -1, nothing is.
pub type Limit = Int where -1 <= it <= u32.max_value()

// Stands for any cost that's over every limit.
const too_far = 1 << 32

pub type Cell = Int where 0 <= it <= too_far

// The costs of turning each prefix of the query into one prefix of a word. `cells` begins at the
// column `first`, and the columns on either side of it are over the limit.
pub type Row { pub readonly first: Size, pub readonly cells: List<Cell> }

// Returns the cost of turning the query's first `column` letters into this row's prefix. If that's
// over the limit, it returns some cost that's also over the limit.
pub fn Row.cost(self, column: Int) -> Cell {
  if @first <= column < @first + @cells.size { @cells[column - @first] } else { too_far }
}

// Whether every word that begins with this row's prefix is over the limit.
pub fn Row.is_hopeless(self) -> Bool { @cells.is_empty() }

// Returns the row for the empty prefix, which is reached by deleting letters.
pub fn Row.start(prices: Prices, query: [Char], limit: Limit) -> Row {
  var cells = List<Cell>(), cost = 0
  while cells.size <= query.size and cost <= limit {
    cells.push(cost)
    cost += prices.deletion
  }

  Row { first: 0, cells }
}

// Returns the row for this row's prefix followed by `letter`. The limit may be lower than this
// row's was, but not higher.
pub fn Row.next(self, prices: Prices, query: [Char], letter: Char, limit: Limit) -> Row {
  var row = Row { first: @first, cells: [] }
  for column in @first..query.size + 1 {
    var cost = @cost(column) + prices.insertion
    if column > 0 {
      cost = min(cost, @cost(column - 1) + prices.of_typing(query[column - 1], letter))
      cost = min(cost, row.cost(column - 1) + prices.deletion)
    }

    if cost <= limit {
      row.cells.push(cost)
    } else if column >= @first + @cells.size {
      break  // Past the end of this row, only deletions are left, and each costs more.
    } else if row.cells.is_empty() {
      row.first += 1
    } else {
      row.cells.push(too_far)
    }
  }

  while row.cells.last() == too_far { _ = row.cells.pop() }
  row
}
