// Explains a suggestion, by finding the edits behind its cost.

import ./distance { Row }
import ./prices { Prices }

// One letter typed for another.
pub data Mistype { typed: Char, meant: Char }

pub type Change =
  | inserted(Char)        // The word has this letter, which wasn't typed.
  | deleted(Char)         // This letter was typed, and the word doesn't have it.
  | replaced(Mistype)     // An ordinary replacement.
  | substituted(Mistype)  // A replacement that's in the teacher's table.

// A change to one whole letter of the query.
pub data Edit {
  // How many of the query's letters come before the change. Earlier edits don't shift it.
  at: Size,
  change: Change,
  cost: u32,
}

// Returns the cheapest edits that turn the query into a word, from left to right. `cost` is the
// word's.
pub fn edits_between(prices: Prices, query: [Char], word: [Char], cost: u32) -> List<Edit> {
  var rows: List<Row> = [Row.start(prices, query, cost)]
  for depth, letter in word { rows.push(rows[depth].next(prices, query, letter, cost)) }

  // Walk back from the last cell to the first, each time to a neighbor that explains its cost.
  var edits = List<Edit>(), column = query.size, depth = word.size
  while column > 0 or depth > 0 {
    here = rows[depth].cost(column)
    if column > 0 and depth > 0 {
      (typed, meant) = (query[column - 1], word[depth - 1])
      if here == rows[depth - 1].cost(column - 1) + prices.of_typing(typed, meant) {
        column -= 1
        depth -= 1
        if typed != meant {
          edits.push(replacement(prices, column, Mistype { typed, meant }))
        }

        continue
      }
    }

    if depth > 0 and here == rows[depth - 1].cost(column) + prices.insertion {
      depth -= 1
      edits.push(Edit { at: column, change: :inserted(word[depth]), cost: u32(prices.insertion) })
    } else {
      column -= 1
      edits.push(Edit { at: column, change: :deleted(query[column]), cost: u32(prices.deletion) })
    }
  }

  edits.reversed()
}

fn replacement(prices: Prices, at: Size, mistype: Mistype) -> Edit {
  match prices.listed(mistype.typed, mistype.meant) {
    some(price) => Edit { at, change: :substituted(mistype), cost: u32(price) }
    none => Edit { at, change: :replaced(mistype), cost: u32(prices.replacement) }
  }
}
