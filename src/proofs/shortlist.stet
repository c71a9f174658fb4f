part of shortlist

proof fn worse_is_transitive(a: Match, b: Match, c: Match) {
  claim not (is_worse(a, b) and is_worse(b, a))
  claim if is_worse(a, c) { is_worse(a, b) or is_worse(b, c) }
}

proof fn worse_is_an_order(matches: [Match]) {
  claim is_strict_weak_order(matches, is_worse)

  prove every a in matches {
    every b in matches {
      every c in matches {
        not (is_worse(a, b) and is_worse(b, a))
          and if is_worse(a, c) { is_worse(a, b) or is_worse(b, c) }
      }
    }
  } by {
    worse_is_transitive(a, b, c)
  }
}

proof fn top_is_worst(matches: [Match]) {
  require is_heap(matches, is_worse)
  claim every found in matches { not is_worse(found, matches[0]) }

  worse_is_an_order(matches)
  heap_root_is_minimum(matches, is_worse)
}
