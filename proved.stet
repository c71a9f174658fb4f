// The search's promise in full, for an index that's a sorted list.
//
// The claims on `search` have conditions on what `seek` answers. This shows that an honest index
// meets them, and that they then add up to checking every word.

import ./nearword { Limits, Suggestion, accounts_for, cost_of, is_ranking, search }
import ./src/index { Answer, SearchError, is_text, letters_of }
import ./src/prices { Prices }

pub fn search_list(prices: Prices, query: [u8], limits: Limits, words: [Text]) -> List<Suggestion>
    fails SearchError {
  proved require words.is_sorted() and every word in words { is_text(word) }

  // `search` can't claim this for itself, since a host's `seek` might never return.
  claim terminates
  claim succeeds == is_text(query)
  claim if succeeds { is_ranking(result, prices, query, limits) }
  claim if succeeds {
    every one in result { words.has(one.word) }
  }

  claim if succeeds {
    every word in words {
      accounts_for(result, query, limits, word, cost_of(prices, query, word))
    }
  }

  claim if succeeds and limits.max_suggestions > 0 and any word in words { word.bytes == query } {
    result.size > 0 and result[0].word.bytes == query
  }

  suggestions = search(prices, query, limits, key => first_from(words, key))
  prove every one in suggestions {
    every key: Text {
      if first_from(words, key).spells(letters_of(one.word)) { words.has(one.word) }
    }
  } by {
    if first_from(words, key) is :word(first) { index.letters_sort_as_bytes(first, one.word) }
  }

  suggestions
}

spec fn is_honest(words: [Text], key: Str, answer: Answer) -> Bool {
  opaque
  answer.is_usable(key)
    and answer.is_from(words)
    and every word in words { not answer.skips(key, word) }
}

fn first_from(words: [Text], key: Str) -> Answer {
  claim if words.is_sorted() and every word in words { is_text(word) } {
    is_honest(words, key, result)
  }

  word = words.first_where(word => word >= key) else return :end
  :word(copy word.bytes)
}
