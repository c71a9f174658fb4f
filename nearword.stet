// Finds near spellings in a sorted word index that it can only seek through.

import ./src/closest { closest }
import ./src/edits { Edit, edits_between, leads_to, total }
import ./src/index { Answer, SearchError, all_answers_are_usable, is_text, letters_in, text_of }
import ./src/prices { Prices }
import ./src/shortlist { Match }

// How far a search looks, and how much it returns.
pub data Limits {
  max_cost: u32,  // A word that costs more than this isn't suggested.
  max_suggestions: u32,
}

// A word of the index that's near the query. Its edits turn the query into it, from left to right,
// and add up to its cost.
pub data Suggestion { word: Text, cost: u32, edits: List<Edit> }

spec fn Suggestion.explains(self, found: Match, prices: Prices, query: [Char]) -> Bool {
  @word == text_of(found.word)
    and @cost == found.cost
    and leads_to(prices, @edits, query, 0, found.word)
    and total(@edits) == @cost
}

// Returns the index's closest words to `query`, cheapest first, and in the index's order if they
// tie. Only the query itself costs 0, so it comes first if the index has it.
//
// `seek` has to answer with the index's first word that's at or after the key it's given, in the
// order of their UTF-8 bytes. The key has no zero byte in it or after it, and needn't be a word.
export fn search(
  prices: Prices,
  query: [u8],
  limits: Limits,
  seek: fn(Str) -> Answer,
) -> List<Suggestion> fails SearchError {
  // A bad query or a bad answer fails the search at once, and nothing else does.
  claim succeeds == (is_text(query) and all_answers_are_usable())
  claim if fails error {
    if is_text(query) { error.describes_an_answer() } else { error is :bad_query }
  }

  claim before index.call_seek(key, _) {
    is_text(query) and all_answers_are_usable() and is_text(key)
  }

  claim if succeeds {
    any closest(_, typed, max_cost, count, _) returned matches {
      letters_in(query) == typed
        and max_cost == limits.max_cost
        and count == limits.max_suggestions
        and result.size == matches.size
        and every rank, found in matches { result[rank].explains(found, prices, typed) }
    }
  }

  typed = letters_in(query) else fail :bad_query
  matches = closest(prices, typed, limits.max_cost, limits.max_suggestions, seek)
  matches.map(found => Suggestion {
    word: text_of(found.word),
    cost: found.cost,
    edits: edits_between(prices, typed, found.word, found.cost),
  })
}
