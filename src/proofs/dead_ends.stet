part of dead_ends

// No entry whose typed letters end at this column can put `letter` after `prefix`.
spec fn is_closed_at(
  column: Int,
  prices: Prices,
  query: [Char],
  prefix: [Char],
  letter: Char,
  limit: Int,
) -> Bool {
  if 0 < column <= query.size {
    every one in prices.longer_entries_ending(query[column - 1]) {
      not can_write(one, column, prices, query, prefix, letter, limit)
    }
  }
}

proof fn under_way_is_in_reach(
  one: LongerEntry,
  column: Int,
  done: Int,
  rows: [Row],
  prices: Prices,
  query: [Char],
  prefix: [Char],
  first: Int,
  last: Int,
  limit: Limit,
) {
  require are_rows_for(rows, prices, query, prefix, limit), is_reach(rows, prices, first, last)
  require is_under_way(one, column, done, prices, query, prefix, limit), done < one.meant.size
  require not prices.longer_entries.is_empty()
  claim first < column <= last

  row = rows[prefix.size - done]
  prove agree(
    row.cost(column - one.typed.size),
    distance(prices, query[..column - one.typed.size], prefix[..prefix.size - done]),
    limit,
  )
}

proof fn only_reach_respells(
  rows: [Row],
  prices: Prices,
  query: [Char],
  prefix: [Char],
  letter: Char,
  first: Int,
  last: Int,
  limit: Limit,
) {
  require are_rows_for(rows, prices, query, prefix, limit), is_reach(rows, prices, first, last)
  require every column in first + 1..min(last, query.size) + 1 {
    is_closed_at(column, prices, query, prefix, letter, limit)
  }

  claim not can_respell(prices, query, prefix, letter, limit)

  prove every column in 1..query.size + 1 {
    every one in prices.longer_entries_ending(query[column - 1]) {
      every done in 0..one.meant.size {
        if is_under_way(one, column, done, prices, query, prefix, limit) { first < column <= last }
      }
    }
  } by {
    under_way_is_in_reach(one, column, done, rows, prices, query, prefix, first, last, limit)
  }
}

// An entry that ends with a word's last letter, within the limit, could put that letter there.
proof fn ending_is_written(
  one: LongerEntry,
  prices: Prices,
  query: [Char],
  prefix: [Char],
  letter: Char,
  column: Int,
  limit: Int,
) {
  require applies(one, query, prefix + [letter], column, prefix.size + 1),
    not prefix.has('\0'),
    letter != '\0'
  require cost_by(one, prices, query, prefix + [letter], column, prefix.size + 1) <= limit
  claim can_write(one, column, prices, query, prefix, letter, limit)
}

// A letter that every cell rules out, and that no longer entry can write, leads to a dead end.
proof fn ruled_out_is_dead_end(
  prices: Prices,
  query: [Char],
  prefix: [Char],
  letter: Char,
  end: Int,
  limit: Int,
) {
  require every column in 0..query.size + 1 {
    distance(prices, query[..column], prefix) + prices.insertion > limit
  }

  require every column in 0..query.size {
    distance(prices, query[..column], prefix) + prices.of_typing(query[column], letter) > limit
  }

  require not can_respell(prices, query, prefix, letter, limit),
    not prefix.has('\0'),
    letter != '\0'
  require 0 <= end <= query.size
  decreases end
  claim every column in 0..end + 1 { distance(prices, query[..column], prefix + [letter]) > limit }

  word = prefix + [letter]
  if end > 0 {
    ruled_out_is_dead_end(prices, query, prefix, letter, end - 1, limit)
    prove every one in prices.longer_entries_ending(query[end - 1]) {
      if applies(one, query, word, end, word.size) {
        cost_by(one, prices, query, word, end, word.size) > limit
      }
    } by {
      if cost_by(one, prices, query, word, end, word.size) <= limit {
        ending_is_written(one, prices, query, prefix, letter, end, limit)
      }
    }
  }
}

proof fn ruled_out_by_row(
  prices: Prices,
  query: [Char],
  prefix: [Char],
  letter: Char,
  row: Row,
  limit: Int,
) {
  require row.is_for(prices, query, prefix, limit), not prefix.has('\0'), letter != '\0'
  require every column in 0..query.size + 1 { rules_out(row, column, prices, query, letter, limit) }
  require not can_respell(prices, query, prefix, letter, limit)
  claim is_dead_end(prices, query, prefix + [letter], limit)

  ruled_out_is_dead_end(prices, query, prefix, letter, query.size, limit)
}

// A letter that some cell allows doesn't lead to a dead end.
proof fn allowed_is_no_dead_end(
  prices: Prices,
  query: [Char],
  prefix: [Char],
  letter: Char,
  row: Row,
  limit: Int,
) {
  require row.is_for(prices, query, prefix, limit), allows(row, prices, query, letter, limit)
  claim not is_dead_end(prices, query, prefix + [letter], limit)

  word = prefix + [letter]
  prove every column in 0..query.size + 1 {
    if not rules_out(row, column, prices, query, letter, limit) {
      distance(prices, query[..column], word) <= limit
        or (column < query.size and distance(prices, query[..column + 1], word) <= limit)
    }
  } by {
    last_step(prices, query, word, column, word.size)
    if column < query.size { last_step(prices, query, word, column + 1, word.size) }
  }
}

// Some word that begins with `prefix` is within the limit. It has these letters next, and then ends
// as the query does.
pub spec fn can_match_by(
  prices: Prices,
  query: [Char],
  prefix: [Char],
  next: [Char],
  limit: Int,
) -> Bool {
  not next.has('\0') and any column in 0..query.size + 1 {
    distance(prices, query, prefix + next + query[column..]) <= limit
  }
}

proof fn finishing_can_match(
  one: LongerEntry,
  column: Int,
  done: Int,
  prices: Prices,
  query: [Char],
  prefix: [Char],
  limit: Int,
) {
  require is_under_way(one, column, done, prices, query, prefix, limit), done < one.meant.size
  require prices.longer_entries_ending(query[column - 1]).has(one)
  claim can_match_by(prices, query, prefix + [one.meant[done]], one.meant[done + 1..], limit)

  stem = prefix + [one.meant[done]] + one.meant[done + 1..]
  last_step(prices, query, stem, column, stem.size)
  same_ending_is_free(prices, query, stem, column)
}

// A prefix that isn't a dead end begins a word that's within the limit: one that finishes any entry
// that's under way, and then ends as the query does.
pub proof fn no_dead_end_can_match(prices: Prices, query: [Char], prefix: [Char], limit: Int) {
  require not is_dead_end(prices, query, prefix, limit)
  claim can_match_by(prices, query, prefix, [], limit) or any column in 1..query.size + 1 {
    any one in prices.longer_entries_ending(query[column - 1]) {
      any done in 0..one.meant.size {
        can_match_by(prices, query, prefix, one.meant[done + 1..], limit)
      }
    }
  }

  prove every column in 0..query.size + 1 {
    if distance(prices, query[..column], prefix) <= limit {
      can_match_by(prices, query, prefix, [], limit)
    }
  } by {
    same_ending_is_free(prices, query, prefix, column)
  }

  if prefix.last() is some(letter) {
    before = prefix[..prefix.size - 1]
    prove every column in 1..query.size + 1 {
      every one in prices.longer_entries_ending(query[column - 1]) {
        every done in 0..one.meant.size {
          if one.meant[done] == letter
              and is_under_way(one, column, done, prices, query, before, limit) {
            can_match_by(prices, query, prefix, one.meant[done + 1..], limit)
          }
        }
      }
    } by {
      finishing_can_match(one, column, done, prices, query, before, limit)
    }
  }
}

proof fn dead_end_stays_dead(
  prices: Prices,
  query: [Char],
  prefix: [Char],
  letter: Char,
  limit: Int,
) {
  require is_dead_end(prices, query, prefix, limit), not prefix.has('\0'), letter != '\0'
  claim is_dead_end(prices, query, prefix + [letter], limit)

  // No entry can go on from a dead end, since one that was under way would have kept it alive.
  prove every column in 1..query.size + 1 {
    every one in prices.longer_entries_ending(query[column - 1]) {
      every done in 0..one.meant.size {
        not is_under_way(one, column, done, prices, query, prefix, limit)
      }
    }
  }

  ruled_out_is_dead_end(prices, query, prefix, letter, query.size, limit)
}

// Every word that begins with a dead end is over the limit.
pub proof fn dead_end_is_too_far(
  prices: Prices,
  query: [Char],
  word: [Char],
  depth: Int,
  limit: Int,
) {
  require 0 <= depth <= word.size,
    is_dead_end(prices, query, word[..depth], limit),
    not word.has('\0')
  decreases word.size - depth
  claim distance(prices, query, word) > limit

  if depth < word.size {
    dead_end_stays_dead(prices, query, word[..depth], word[depth], limit)
    dead_end_is_too_far(prices, query, word, depth + 1, limit)
  }
}
