// Finds near spellings in a sorted word index that it can only seek through.

import ./src/edits { Edit, edits_between }
import ./src/index { Answer, SearchError, check_answer, letters_in, text_of }
import ./src/prices { Prices }
import ./src/shortlist { Shortlist }
import ./src/trail { Trail }

// How far a search looks, and how much it returns.
pub data Limits {
  max_cost: u32,  // A word that costs more than this isn't suggested.
  max_suggestions: u32,
}

// A word of the index that's near the query. Its edits turn the query into it, from left to right,
// and add up to its cost.
pub data Suggestion { word: Text, cost: u32, edits: List<Edit> }

// Returns the index's closest words to `query`, cheapest first, and in the index's order if they
// tie. Only the query itself costs 0, so it comes first if the index has it.
//
// `seek` has to answer with the index's first word that's at or after the key it's given, in the
// order of their UTF-8 bytes. The key has no zero byte in it or after it, and needn't be a word.
export fn search(
  prices: Prices,
  query: [u8],
  limits: Limits,
  seek: fn(Str) -> Answer,
) -> List<Suggestion> fails SearchError {
  typed = letters_in(query) else fail :bad_query
  var shortlist = Shortlist.new(limits.max_cost, limits.max_suggestions)
  var trail = Trail.new(prices, typed, shortlist.limit()), key = ""
  while check_answer(key, seek(key)) is some(word) {
    invariant trail.is_right(prices, shortlist.limit())

    shortlist.offer(word, trail.move_to(prices, word, shortlist.limit()))
    next = trail.leap(prices, word, shortlist.limit()) else break
    key = text_of(next)
  }

  shortlist.best_first().map(found => Suggestion {
    word: text_of(found.word),
    cost: found.cost,
    edits: edits_between(prices, typed, found.word, found.cost),
  })
}
