// Finds near spellings in a sorted word index that it can only seek through.

// A panic would abort the catalog's process.
must not panic

import ./src/closest { closest }
import ./src/distance as cost_table { distance }
import ./src/edits { Edit, edits_between, leads_to, total }
import ./src/index {
  Answer, SearchError, all_answers_are_usable, index_gave, index_may_have, is_text, letters_in,
  letters_of, text_of,
}
import ./src/prices { Prices }
import ./src/shortlist { Match, beats, is_fair_to, is_ranked }

part src/proofs/nearword

// How far a search looks, and how much it returns.
pub data Limits {
  max_cost: u32,  // A word that costs more than this isn't suggested.
  max_suggestions: u32,
}

// A word of the index that's near the query. Its edits turn the query into it, from left to right,
// and add up to its cost.
pub data Suggestion { word: Text, cost: u32, edits: List<Edit> }

// What a word costs, as a correction of the query.
pub spec fn cost_of(prices: Prices, query: [u8], word: [u8]) -> Int {
  distance(prices, letters_of(query), letters_of(word))
}

// The cost is the word's, and the edits lead to the word at that cost.
pub spec fn Suggestion.is_true(self, prices: Prices, query: [u8]) -> Bool {
  @cost == cost_of(prices, query, @word)
    and leads_to(prices, @edits, letters_of(query), 0, letters_of(@word))
    and total(@edits) == @cost
}

// Whether this ranks ahead of a word: it's cheaper, or it wins the tie. A tie goes to the query,
// and otherwise to the earlier in the index.
pub spec fn Suggestion.beats(self, query: [u8], word: Str, cost: Int) -> Bool {
  @cost < cost
    or (@cost == cost and word.bytes != query and (@word.bytes == query or @word.bytes.less(word)))
}

// The suggestions are true, within the limits, and in order with no repeats.
pub spec fn is_ranking(
  suggestions: [Suggestion],
  prices: Prices,
  query: [u8],
  limits: Limits,
) -> Bool {
  suggestions.size <= limits.max_suggestions and every rank, one in suggestions {
    one.is_true(prices, query)
      and one.cost <= limits.max_cost
      and every earlier in 0..rank { suggestions[earlier].beats(query, one.word, one.cost) }
  }
}

// A word is suggested, or costs too much, or the list is full of words that rank ahead of it.
pub spec fn accounts_for(
  suggestions: [Suggestion],
  query: [u8],
  limits: Limits,
  word: Str,
  cost: Int,
) -> Bool {
  (any one in suggestions { one.word == word })
    or cost > limits.max_cost
    or (suggestions.size == limits.max_suggestions
      and every one in suggestions { one.beats(query, word, cost) })
}

// Returns the index's closest words to `query`, cheapest first. The query itself comes first if the
// index has it, and other words that tie come in the index's order.
//
// `seek` has to answer with the index's first word that's at or after the key it's given, in the
// order of their UTF-8 bytes. The key has no zero byte in it or after it, and needn't be a word.
export fn search(
  prices: Prices,
  query: [u8],
  limits: Limits,
  seek: fn(Str) -> Answer,
) -> List<Suggestion> fails SearchError {
  // A bad query or a bad answer fails the search at once, and nothing else does.
  claim succeeds == (is_text(query) and all_answers_are_usable())
  claim if fails error {
    if is_text(query) { error.describes_an_answer() } else { error is :bad_query }
  }

  claim before index.call_seek(key, _) {
    is_text(query) and all_answers_are_usable() and is_text(key)
  }

  // The suggestions are those that checking every word would give.
  claim if succeeds { is_ranking(result, prices, query, limits) }
  claim if succeeds {
    every one in result { index_gave(letters_of(one.word)) }
  }

  claim every word: Text {
    if succeeds and index_may_have(word) {
      accounts_for(result, query, limits, word, cost_of(prices, query, word))
    }
  }

  // An exact match comes first.
  claim if succeeds and limits.max_suggestions > 0 and index_may_have(query) {
    result.size > 0 and result[0].word.bytes == query and result[0].cost == 0
  }

  // It seeks at most once for each word of the index, and once more.
  claim before index.call_seek(_, _) {
    every words: List<Text> {
      if index.answers_come_from(words) { index.call_seek.calls.size <= words.size }
    }
  }

  // The claims above would hold if it asked some other function. These name `seek` itself, and so
  // only cover one that has no state.
  claim if is_text(query) and index.is_always_usable(seek) { succeeds }
  claim if succeeds {
    every one in result { index.can_give(seek, letters_of(one.word)) }
  }

  claim every word: Text {
    if succeeds and index.never_skips(seek, word) {
      index_may_have(word)
        and accounts_for(result, query, limits, word, cost_of(prices, query, word))
    }
  }

  typed = letters_in(query) else fail :bad_query
  matches = closest(prices, typed, limits.max_cost, limits.max_suggestions, seek)
  suggestions = matches.map(found => Suggestion {
    word: text_of(found.word),
    cost: found.cost,
    edits: edits_between(prices, typed, found.word, found.cost),
  })

  proof order_carries_over(matches, suggestions, query)
  proof fairness_carries_over(matches, suggestions, prices, query, limits)
  proof exact_match_is_first(suggestions, prices, query, limits)
  suggestions
}
