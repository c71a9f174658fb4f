// Chooses the next letter to leap to, by telling which letters lead to dead ends.
//
// A prefix is a dead end if no word that begins with it is within the limit. A letter can keep a
// prefix alive in two ways: by a step of one letter from the prefix's own row, or as part of a
// longer entry, which may have begun in an earlier row.

import ./distance {
  Limit, Row, agree, applies, are_rows_for, cost_by, distance, is_reach, last_step, reach,
  same_ending_is_free,
}
import ./prices { LongerEntry, Prices }

part proofs/dead_ends

// No start of the query can be turned into `prefix` within the limit, even by stopping partway
// through a longer entry.
pub spec fn is_dead_end(prices: Prices, query: [Char], prefix: [Char], limit: Int) -> Bool {
  opaque
  (every column in 0..query.size + 1 { distance(prices, query[..column], prefix) > limit })
    and if prefix.last() is some(letter) {
      not can_respell(prices, query, prefix[..prefix.size - 1], letter, limit)
    }
}

// Some longer entry can put `letter` after `prefix`.
pub spec fn can_respell(
  prices: Prices,
  query: [Char],
  prefix: [Char],
  letter: Char,
  limit: Int,
) -> Bool {
  opaque
  any column in 1..query.size + 1 {
    any one in prices.longer_entries_ending(query[column - 1]) {
      can_write(one, column, prices, query, prefix, letter, limit)
    }
  }
}

// From this column, the entry can put `letter` after `prefix`.
pub spec fn can_write(
  one: LongerEntry,
  column: Int,
  prices: Prices,
  query: [Char],
  prefix: [Char],
  letter: Char,
  limit: Int,
) -> Bool {
  opaque
  any done in 0..one.meant.size {
    one.meant[done] == letter and is_under_way(one, column, done, prices, query, prefix, limit)
  }
}

// A longer entry's typed letters end at `column`, `prefix` ends with the first `done` of its meant
// letters, and it's within the limit to have used it there. No word has a zero.
pub spec fn is_under_way(
  one: LongerEntry,
  column: Int,
  done: Int,
  prices: Prices,
  query: [Char],
  prefix: [Char],
  limit: Int,
) -> Bool {
  one.typed.size <= column <= query.size
    and 0 <= done <= min(prefix.size, one.meant.size)
    and query[column - one.typed.size..column] == one.typed
    and prefix[prefix.size - done..] == one.meant[..done]
    and not one.meant.has('\0')
    and distance(prices, query[..column - one.typed.size], prefix[..prefix.size - done]) + one.price
      <= limit
}

// No word has a zero, so this is below every letter that could come next.
pub const below_all_letters = '\0'

pub spec fn is_between(low: Char, letter: Char, high: Char?) -> Bool {
  low < letter and if high is some(end) { letter < end }
}

// Returns the lowest letter above `passed` that isn't a dead end after `prefix`, or none if they
// all are. There's a row for each start of the prefix.
pub inline fn next_letter(
  rows: [Row],
  prices: Prices,
  query: [Char],
  prefix: [Char],
  passed: Char,
  limit: Limit,
) -> Char? {
  proved require are_rows_for(rows, prices, query, prefix, limit) and not prefix.has('\0')
  claim if result is some(letter) {
    letter > passed and not is_dead_end(prices, query, prefix + [letter], limit)
  }

  claim every letter: Char {
    if is_between(passed, letter, result) { is_dead_end(prices, query, prefix + [letter], limit) }
  }

  row = rows[prefix.size]
  single = next_single(row, prices, query, passed, limit)

  // This is only for speed. A table with no longer entries needn't pay for a lookup in each column.
  respelled = if prices.longer_entries.is_empty() {
    none
  } else {
    next_respelled(rows, prices, query, prefix, passed, limit)
  }

  lowest = if respelled is some(letter) { lower_of(single, letter) } else { single }

  proof if single is some(letter) {
    allowed_is_no_dead_end(prices, query, prefix, letter, row, limit)
  }

  prove every letter: Char {
    if is_between(passed, letter, lowest) { is_dead_end(prices, query, prefix + [letter], limit) }
  } by {
    ruled_out_by_row(prices, query, prefix, letter, row, limit)
  }

  lowest
}

// Returns the lowest letter above `passed` that a longer entry can put after `prefix`.
fn next_respelled(
  rows: [Row],
  prices: Prices,
  query: [Char],
  prefix: [Char],
  passed: Char,
  limit: Limit,
) -> Char? {
  proved require are_rows_for(rows, prices, query, prefix, limit)
  claim if result is some(letter) {
    letter > passed and can_respell(prices, query, prefix, letter, limit)
  }

  claim every letter: Char {
    if is_between(passed, letter, result) { not can_respell(prices, query, prefix, letter, limit) }
  }

  (first, last) = reach(rows, prices)
  var lowest: Char? = none
  for column in first + 1..min(last, query.size) + 1 {
    // No entry in the columns so far can write a letter that's lower than the one found.
    invariant every letter: Char {
      if is_between(passed, letter, lowest) {
        every done in first + 1..column { is_closed_at(done, prices, query, prefix, letter, limit) }
      }
    }

    spec earlier = lowest
    options = prices.longer_entries_ending(query[column - 1])
    for at, one in options {
      invariant if lowest is some(letter) {
        letter > passed and can_respell(prices, query, prefix, letter, limit)
      }

      invariant if earlier is some(bound) { lowest is some(letter) and letter <= bound }
      invariant every letter: Char {
        if is_between(passed, letter, lowest) {
          every done in options[..at] {
            not can_write(done, column, prices, query, prefix, letter, limit)
          }
        }
      }

      letter = next_written(one, column, rows, prices, query, prefix, passed, limit) else continue
      lowest = lower_of(lowest, letter)
    }
  }

  prove every letter: Char {
    if is_between(passed, letter, lowest) { not can_respell(prices, query, prefix, letter, limit) }
  } by {
    only_reach_respells(rows, prices, query, prefix, letter, first, last, limit)
  }

  lowest
}

// Returns the lowest letter above `passed` that one entry can put after `prefix`, whether it starts
// there or is already under way. Its typed letters have to end at `column`.
fn next_written(
  one: LongerEntry,
  column: Size,
  rows: [Row],
  prices: Prices,
  query: [Char],
  prefix: [Char],
  passed: Char,
  limit: Limit,
) -> Char? {
  proved require are_rows_for(rows, prices, query, prefix, limit) and column <= query.size
  claim if result is some(letter) {
    letter > passed and can_write(one, column, prices, query, prefix, letter, limit)
  }

  claim every letter: Char {
    if is_between(passed, letter, result) {
      not can_write(one, column, prices, query, prefix, letter, limit)
    }
  }

  if not query[..column].ends_with(one.typed) or one.meant.has('\0') { return none }

  var lowest: Char? = none
  for done, letter in one.meant {
    is_possible = prefix.ends_with(one.meant[..done])
      and rows[prefix.size - done].cost(column - one.typed.size) + one.price <= limit
    if letter > passed and is_possible { lowest = lower_of(lowest, letter) }
  }

  lowest
}

// From the row's cell in this column, it costs too much both to insert the letter and to have
// mistyped it.
spec fn rules_out(
  row: Row,
  column: Int,
  prices: Prices,
  query: [Char],
  letter: Char,
  limit: Int,
) -> Bool {
  row.cost(column) + prices.insertion > limit
    and (not 0 <= column < query.size
      or row.cost(column) + prices.of_typing(query[column], letter) > limit)
}

// Some cell of the row doesn't rule the letter out.
spec fn allows(row: Row, prices: Prices, query: [Char], letter: Char, limit: Int) -> Bool {
  any column in 0..query.size + 1 { not rules_out(row, column, prices, query, letter, limit) }
}

// Returns the lowest letter above `passed` that can follow a row's prefix with no longer entry.
fn next_single(row: Row, prices: Prices, query: [Char], passed: Char, limit: Limit) -> Char? {
  proved require row.fits(query)
  claim if result is some(letter) {
    letter > passed and allows(row, prices, query, letter, limit)
  }

  claim every letter: Char {
    if is_between(passed, letter, result) {
      every column in 0..query.size + 1 { rules_out(row, column, prices, query, letter, limit) }
    }
  }

  var lowest: Char? = none
  for at, cost in row.cells {
    invariant every letter: Char {
      if is_between(passed, letter, lowest) {
        every column in 0..min(row.first + at, query.size + 1) {
          rules_out(row, column, prices, query, letter, limit)
        }
      }
    }

    spare = limit - cost
    if prices.insertion <= spare { return letter_after(passed) }

    column = row.first + at
    if spare < 0 or column >= query.size { continue }
    meant = next_affordable(prices, query[column], passed, spare) else continue
    lowest = lower_of(lowest, meant)
  }

  lowest
}

// Returns the lowest letter above `passed` that `typed` can stand for at a cost of at most `spare`.
fn next_affordable(prices: Prices, typed: Char, passed: Char, spare: Size) -> Char? {
  claim if result is some(meant) { meant > passed and prices.of_typing(typed, meant) <= spare }
  claim every meant: Char {
    if is_between(passed, meant, result) { prices.of_typing(typed, meant) > spare }
  }

  // Any letter will do, apart from those that the teacher has made too dear.
  if prices.replacement <= spare {
    var meant = try letter_after(passed)
    while prices.of_typing(typed, meant) > spare {
      invariant meant > passed and every other: Char {
        if passed < other < meant { prices.of_typing(typed, other) > spare }
      }

      meant = try letter_after(meant)
    }

    return meant
  }

  // There's too little to spare for an ordinary replacement, which leaves the letter that was
  // typed, and the teacher's substitutions for it.
  var lowest: Char? = if typed > passed { typed } else { none }
  options = prices.substitutions.get(typed) else return lowest
  for meant, price in options {
    invariant if typed > passed { lowest is some(letter) and letter <= typed }
    invariant if lowest is some(letter) {
      letter > passed and prices.of_typing(typed, letter) <= spare
    }

    invariant every done, charged in options {
      if not _rest.has(done) and charged <= spare { not is_between(passed, done, lowest) }
    }

    if meant > passed and price <= spare { lowest = lower_of(lowest, meant) }
  }

  lowest
}

fn lower_of(lowest: Char?, letter: Char) -> Char {
  if lowest is some(other) and other < letter { other } else { letter }
}

// Returns the next code point, stepping over the surrogates, which UTF-8 can't hold.
fn letter_after(letter: Char) -> Char? {
  if letter == '\u{d7ff}' { '\u{e000}' } else { Char.of(u32(letter) + 1) }
}
