part of shortlist

proof fn worse_is_an_order(matches: [Match]) { claim is_strict_weak_order(matches, is_worse) }

proof fn top_is_worst(matches: [Match]) {
  require is_heap(matches, is_worse)
  claim every found in matches { not is_worse(found, matches[0]) }
}

pub proof fn stays_fair(earlier: Shortlist, later: Shortlist, word: [Char], cost: Int) {
  require later.improves_on(earlier)
  claim if earlier.is_fair_to(word, cost) { later.is_fair_to(word, cost) }
}

// It's fair to leave out a word that's over the limit, if it comes after all the matches and
// isn't admitted as the query.
pub proof fn over_the_limit_is_fair(shortlist: Shortlist, word: [Char], cost: Int) {
  claim if cost > shortlist.limit()
      and (word != shortlist.query or shortlist.capacity == 0)
      and every found in shortlist.matches() { found.word < word } {
    shortlist.is_fair_to(word, cost)
  }

  top_is_worst(shortlist.matches())
}

proof fn singles_differ(matches: [Match], earlier: Int, later: Int) {
  require 0 <= earlier < later < matches.size, matches.count_of(matches[later]) == 1
  claim matches[earlier] != matches[later]
}
