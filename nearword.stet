// Finds near spellings in a sorted word index that it can only seek through.

import ./src/closest { closest }
import ./src/edits { Edit, edits_between }
import ./src/index { Answer, SearchError, letters_in, text_of }
import ./src/prices { Prices }

// How far a search looks, and how much it returns.
pub data Limits {
  max_cost: u32,  // A word that costs more than this isn't suggested.
  max_suggestions: u32,
}

// A word of the index that's near the query. Its edits turn the query into it, from left to right,
// and add up to its cost.
pub data Suggestion { word: Text, cost: u32, edits: List<Edit> }

// Returns the index's closest words to `query`, cheapest first, and in the index's order if they
// tie. Only the query itself costs 0, so it comes first if the index has it.
//
// `seek` has to answer with the index's first word that's at or after the key it's given, in the
// order of their UTF-8 bytes. The key has no zero byte in it or after it, and needn't be a word.
export fn search(
  prices: Prices,
  query: [u8],
  limits: Limits,
  seek: fn(Str) -> Answer,
) -> List<Suggestion> fails SearchError {
  typed = letters_in(query) else fail :bad_query
  matches = closest(prices, typed, limits.max_cost, limits.max_suggestions, seek)
  matches.map(found => Suggestion {
    word: text_of(found.word),
    cost: found.cost,
    edits: edits_between(prices, typed, found.word, found.cost),
  })
}
