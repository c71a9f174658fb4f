// The search itself, which seeks a word, weighs it, and leaps to the next key that could match.

import ./dead_ends { is_dead_end }
import ./distance { agree, distance, the_query_is_free }
import ./index {
  Answer, SearchError, all_answers_are_usable, ask, index_gave, index_may_have, is_text, letters_of,
}
import ./prices { Prices }
import ./shortlist as ranking { Match, Shortlist, is_fair_to, is_ranked }
import ./trail { Trail, is_leapt, limit_may_fall }

part proofs/closest

// Each match came from the index, and has its true cost.
spec fn are_real(matches: [Match], prices: Prices, query: [Char]) -> Bool {
  every found in matches {
    found.cost == distance(prices, query, found.word) and index_gave(found.word)
  }
}

// Returns up to `count` of the index's words that cost at most `max_cost`, the closest first.
pub fn closest(
  prices: Prices,
  query: [Char],
  max_cost: u32,
  count: u32,
  seek: fn(Str) -> Answer,
) -> List<Match> fails SearchError {
  proved require not query.has('\0')

  // A bad answer always stops the search.
  claim succeeds == all_answers_are_usable()
  claim if fails error { error.describes_an_answer() }
  claim before index.call_seek(key, _) { all_answers_are_usable() and is_text(key) }

  // The result is what checking every word would give.
  claim if succeeds { are_real(result, prices, query) and is_ranked(result, query) }
  claim if succeeds {
    result.size <= count and every found in result { found.cost <= max_cost }
  }

  claim if succeeds {
    every word: Text {
      if index_may_have(word) {
        is_fair_to(
          result,
          query,
          max_cost,
          count,
          letters_of(word),
          distance(prices, query, letters_of(word)),
        )
      }
    }
  }

  // The answers are `seek`'s own. These have to be proved with no invariant that calls `seek`,
  // since a release for C refuses one, even though `stet prove` accepts it.
  claim if index.is_always_usable(seek) { succeeds }
  claim if succeeds {
    every found in result { index.can_give(seek, found.word) }
  }

  claim every word: Text {
    if succeeds and index.never_skips(seek, word) { index_may_have(word) }
  }

  // It seeks at most once for each word of the index, and once more.
  claim before index.call_seek(_, _) {
    every words: List<Text> {
      if index.answers_come_from(words) { index.call_seek.calls.size <= words.size }
    }
  }

  // After the first, each key begins some word that could still get into the list, as the last
  // offer left it. That's a word within the limit, or the query, if it's still to come.
  claim before ask(key, _) {
    if ask called {
      last Shortlist.offer(offered, passed, _) returned _
        and offered.limit() <= max_cost
        and (not is_dead_end(prices, query, key, offered.limit())
          or (key == query and passed < query and count > 0))
    } else {
      key.is_empty()
    }
  }

  proof the_query_is_free(prices, query)
  var shortlist = Shortlist.new(query, max_cost, count)
  var trail = Trail.new(prices, query, shortlist.limit()), key = List<Char>()
  loop {
    decreases keys_after(key, longest_key)

    invariant all_answers_are_usable() and not key.has('\0')

    // The trail's rows stay good as the limit falls.
    invariant trail.query == query and trail.is_right(prices, shortlist.limit())
    invariant shortlist.query == query
      and shortlist.max_cost == max_cost
      and shortlist.capacity == count

    // The shortlist is the right answer for the part of the index that's before the key.
    invariant are_real(shortlist.matches(), prices, query)
    invariant every found in shortlist.matches() { found.word < key }
    invariant every other: Text {
      if index_may_have(other) and letters_of(other) < key {
        is_settled(prices, query, shortlist, other)
      }
    }

    // Each seek so far has got past at least one of the index's words.
    invariant every words: List<Text> {
      if index.answers_come_from(words) { index.call_seek.calls.size <= count_before(words, key) }
    }

    word = ask(key, seek) else break
    spec earlier = shortlist
    weighed = trail.move_to(prices, word, shortlist.limit())
    shortlist.offer(word, weighed)
    proof offer_is_fair(prices, query, earlier, shortlist, word, weighed)
    proof limit_may_fall(trail, prices, word, earlier.limit(), shortlist.limit())

    // Go on to the next word that could get in.
    next = if shortlist.waits_only_for_query(word) {
      some(copy query)
    } else {
      trail.leap(prices, word, shortlist.limit())
    }

    proof leap_is_fair(prices, query, shortlist, word, next)
    proof leap_passes_a_word(key, word, next)
    proof if next is some(later) { fewer_keys_remain(key, later, longest_key) }
    key = next else break
  }

  matches = shortlist.best_first()
  proof sorting_is_fair(prices, query, shortlist, matches)
  matches
}
