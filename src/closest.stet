// The search itself, which seeks a word, weighs it, and leaps to the next key that could match.

import ./index { Answer, SearchError, ask }
import ./prices { Prices }
import ./shortlist { Match, Shortlist }
import ./trail { Trail }

// Returns up to `count` of the index's words that cost at most `max_cost`, the closest first.
pub fn closest(
  prices: Prices,
  query: [Char],
  max_cost: u32,
  count: u32,
  seek: fn(Str) -> Answer,
) -> List<Match> fails SearchError {
  // A bad answer always stops the search.
  claim if succeeds { ask never failed }

  var shortlist = Shortlist.new(max_cost, count)
  var trail = Trail.new(prices, query, shortlist.limit()), key = List<Char>()
  while ask(key, seek) is some(word) {
    invariant trail.is_right(prices, shortlist.limit())

    shortlist.offer(word, trail.move_to(prices, word, shortlist.limit()))
    key = trail.leap(prices, word, shortlist.limit()) else break
  }

  shortlist.best_first()
}
