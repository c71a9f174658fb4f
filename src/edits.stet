// Explains a suggestion, by finding the edits behind its cost.

import ./distance as cost_table {
  applies, explains, Row, agree, are_rows_for, cost_ending_with, distance,
}
import ./prices { LongerEntry, Prices }

part proofs/edits

// One letter typed for another.
pub data Mistype { typed: Char, meant: Char }

// The two sides of the `Entry` that a `respelled` edit used. These letters are the edit's own copy.
pub data Spelling { typed: List<Char>, meant: List<Char> }

pub type Change =
  | inserted(Char)        // The word has this letter, which wasn't typed.
  | deleted(Char)         // This letter was typed, and the word doesn't have it.
  | replaced(Mistype)     // An ordinary replacement.
  | substituted(Mistype)  // A replacement that's in the teacher's table.
  | respelled(Spelling)   // An entry of the table that has more than one letter on a side.

// A change to whole letters of the query.
pub data Edit {
  // How many of the query's letters come before the change. Earlier edits don't shift it.
  at: Size,
  change: Change,
  cost: u32,
}

// The position of the first letter of the query that's after this edit.
spec fn Edit.end(self) -> Int {
  match @change {
    :inserted(_) => @at
    :deleted(_) | :replaced(_) | :substituted(_) => @at + 1
    :respelled(spelling) => @at + spelling.typed.size
  }
}

spec fn Edit.written(self) -> [Char] {
  match @change {
    :inserted(letter) => [letter]
    :deleted(_) => []
    :replaced(pair) | :substituted(pair) => [pair.meant]
    :respelled(spelling) => spelling.meant
  }
}

// The edit names the letters that were really typed, and has the right kind and price.
spec fn Edit.is_true(self, prices: Prices, query: [Char]) -> Bool {
  @end() <= query.size and match @change {
    :inserted(_) => @cost == prices.insertion
    :deleted(typed) => typed == query[@at] and @cost == prices.deletion
    :replaced(pair) | :substituted(pair) => pair.typed == query[@at]
      and pair.typed != pair.meant
      and @cost == prices.of_typing(pair.typed, pair.meant)
      and (@change is :substituted(_)) == (prices.listed(pair.typed, pair.meant) is not none)
    :respelled(spelling) => spelling.typed == query[@at..@end()]
      and spelling.typed.size > 0
      and any one in prices.longer_entries_ending(query[@end() - 1]) {
        one.typed == spelling.typed and one.meant == spelling.meant and one.price == @cost
      }
  }
}

// Whether making the edits, from left to right, turns what's at and after `start` in the query into
// `word`.
pub spec fn leads_to(
  prices: Prices,
  edits: [Edit],
  query: [Char],
  start: Int,
  word: [Char],
) -> Bool {
  decreases edits.size

  if not 0 <= start <= query.size { return false }
  first = edits.first() else return query[start..] == word
  if first.at < start or not first.is_true(prices, query) { return false }

  done = query[start..first.at] + first.written()
  done.is_prefix_of(word) and leads_to(prices, edits[1..], query, first.end(), word[done.size..])
}

pub spec fn total(edits: [Edit]) -> Int { edits.sum(one => Int(one.cost)) }

// No edits turn a query into a word for less than `distance` says.
pub proof fn nothing_is_cheaper(prices: Prices, edits: [Edit], query: [Char], word: [Char]) {
  require leads_to(prices, edits, query, 0, word)
  claim distance(prices, query, word) <= total(edits)

  rest_is_no_cheaper(prices, edits, query, 0, word, 0)
}

// Returns the cheapest edits that turn the query into a word, from left to right. `cost` is the
// word's.
pub fn edits_between(prices: Prices, query: [Char], word: [Char], cost: u32) -> List<Edit> {
  proved require cost == distance(prices, query, word)
  claim leads_to(prices, result, query, 0, word) and total(result) == cost

  rows = rows_for(prices, query, word, cost)

  // Walk back from the last cell to the first, each time to a neighbor that explains its cost.
  var edits = List<Edit>(), column = query.size, depth = word.size
  while column > 0 or depth > 0 {
    invariant column <= query.size and depth <= word.size
    invariant leads_to(prices, edits.reversed(), query, column, word[depth..])
    invariant total(edits.reversed()) + distance(prices, query[..column], word[..depth]) == cost

    proof cost_table.last_step(prices, query, word, column, depth)
    proof neighbors_are_right(prices, query, word, rows, column, depth, cost)
    spec later = edits.reversed()
    here = rows[depth].cost(column)
    if column > 0 and depth > 0 {
      (typed, meant) = (query[column - 1], word[depth - 1])
      if here == rows[depth - 1].cost(column - 1) + prices.of_typing(typed, meant) {
        column -= 1
        depth -= 1
        if typed != meant {
          edits.push(replacement(prices, column, Mistype { typed, meant }))
        }

        continue
      }

      options = prices.longer_entries_ending(typed)
      if options.first_where(one => here == cost_ending_with(one, rows, query, word, column, depth))
          is some(one) {
        proof longer_entry_explains(one, prices, query, word, rows, column, depth, cost)
        column -= one.typed.size
        depth -= one.meant.size
        edits.push(respelled_edit(column, one))
        proof step_back(prices, query, word, edits.reversed(), later, depth)
        continue
      }

      prove every one in options { not explains(one, prices, query, word, column, depth) } by {
        longer_entry_explains(one, prices, query, word, rows, column, depth, cost)
      }
    }

    if depth > 0 and here == rows[depth - 1].cost(column) + prices.insertion {
      depth -= 1
      edits.push(Edit { at: column, change: :inserted(word[depth]), cost: u32(prices.insertion) })
      proof step_back(prices, query, word, edits.reversed(), later, depth)
    } else {
      column -= 1
      edits.push(Edit { at: column, change: :deleted(query[column]), cost: u32(prices.deletion) })
      proof step_back(prices, query, word, edits.reversed(), later, depth)
    }
  }

  edits.reversed()
}

// Returns the row for each prefix of the word.
fn rows_for(prices: Prices, query: [Char], word: [Char], limit: u32) -> List<Row> {
  claim are_rows_for(result, prices, query, word, limit)

  var rows: List<Row> = [Row.start(prices, query, limit)]
  for depth in 0..word.size {
    invariant are_rows_for(rows, prices, query, word[..depth], limit)

    rows.push(Row.after(rows, prices, query, word[..depth + 1], limit))
  }

  rows
}

fn replacement(prices: Prices, at: Size, mistype: Mistype) -> Edit {
  match prices.listed(mistype.typed, mistype.meant) {
    some(price) => Edit { at, change: :substituted(mistype), cost: u32(price) }
    none => Edit { at, change: :replaced(mistype), cost: u32(prices.replacement) }
  }
}

fn respelled_edit(at: Size, one: LongerEntry) -> Edit {
  change = Change.respelled(Spelling { typed: one.typed, meant: one.meant })
  Edit { at, change, cost: u32(one.price) }
}
