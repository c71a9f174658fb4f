// Keeps the closest few of the words that a search has seen.
//
// This is also where the rule for an exact match is kept: the query costs 0 and wins every tie. So
// it gets into any list that has a place at all, even one that's full of other words that cost 0.

import ./distance { Limit }

part proofs/shortlist

// A match is exact if its word is the query. It records that because `is_worse`, which breaks the
// ties, is only given two matches.
pub data Match { word: List<Char>, cost: u32, is_exact: Bool }

// The worst match is at the top of the heap, ready to be replaced.
pub type Shortlist {
  pub readonly query: [Char],
  pub readonly max_cost: u32,
  pub readonly capacity: u32,
  kept: Heap<Match>,
}
  claim is_heap(@kept.items(), is_worse) and @kept.size <= @capacity
  claim every found in @kept.items() { found.cost <= @max_cost }
  claim every found in @kept.items() { found.is_exact == (found.word == @query) }
  claim every found in @kept.items() { @kept.items().count_of(found) == 1 }

pub spec fn Shortlist.matches(self) -> [Match] { @kept.items() }

// Whether `found` ranks ahead of a word: it's cheaper, or it wins the tie. A tie goes to the query,
// and otherwise to the earlier in the index.
pub spec fn beats(found: Match, query: [Char], word: [Char], cost: Int) -> Bool {
  found.cost < cost
    or (found.cost == cost and word != query and (found.word == query or found.word < word))
}

pub spec fn is_ranked(matches: [Match], query: [Char]) -> Bool {
  every later, found in matches {
    every earlier in 0..later { beats(matches[earlier], query, found.word, found.cost) }
  }
}

// A word has been treated fairly if it's among the matches, or costs too much, or there's no room
// for it because every match ranks ahead of it.
pub spec fn is_fair_to(
  matches: [Match],
  query: [Char],
  max_cost: Int,
  capacity: Int,
  word: [Char],
  cost: Int,
) -> Bool {
  (any found in matches { found.word == word and found.cost == cost })
    or cost > max_cost
    or (matches.size == capacity and every found in matches { beats(found, query, word, cost) })
}

pub spec fn Shortlist.is_fair_to(self, word: [Char], cost: Int) -> Bool {
  is_fair_to(@matches(), @query, @max_cost, @capacity, word, cost)
}

// Whether this is `earlier`, with at most a match added, or put in the place of a worst one.
pub spec fn Shortlist.improves_on(self, earlier: Shortlist) -> Bool {
  @query == earlier.query
    and @max_cost == earlier.max_cost
    and @capacity == earlier.capacity
    and (every found in earlier.matches() { @is_fair_to(found.word, found.cost) })
    and if earlier.matches().size == @capacity {
      @matches().size == @capacity
        and every found in @matches() { not is_worse(found, earlier.matches()[0]) }
    }
}

pub fn Shortlist.new(query: [Char], max_cost: u32, capacity: u32) -> Shortlist {
  Shortlist { query, max_cost, capacity, kept: Heap() }
}

// Returns the most that the next word can cost and still get in, unless it's the query. Words come
// in the index's order and a tie goes to the earlier, so once the list is full, a word has to beat
// the worst.
pub fn Shortlist.limit(self) -> Limit {
  if @kept.size < @capacity { return @max_cost }
  worst = @kept.peek() else return -1
  Int(worst.cost) - 1
}

// Whether the next word gets in. The query only needs a place.
pub fn Shortlist.admits(self, word: [Char], cost: Int) -> Bool {
  cost <= @limit() or (word == @query and @capacity > 0)
}

// Whether the query is still to come after this word, and is the only one that could get in.
pub fn Shortlist.waits_only_for_query(self, passed: [Char]) -> Bool {
  @limit() < 0 and @admits(@query, 0) and passed < @query
}

// Keeps a word if it's among the closest so far. It has to come after those already offered.
// Weighing can't tell a cost that's over the limit, which even the query's may be, so the query
// costs 0 whatever it was weighed at.
pub fn Shortlist.offer(edit self, word: [Char], weighed: Size) {
  proved require every found in @matches() { found.word < word }

  spec cost = if word == (old @query) { 0 } else { weighed }

  claim every found in @matches() { found.word <= word }
  claim @limit() <= (old self).limit()
  claim (any found in @matches() { found.word == word }) == (old self).admits(word, cost)
  claim @improves_on(old self) and @is_fair_to(word, cost)
  claim every found in @matches() {
    (old self).matches().has(found)
      or (found.word == word and found.cost == cost and (old self).admits(word, cost))
  }

  proof top_is_worst(@kept.items())
  if not @admits(word, weighed) { return }

  is_exact = word == @query
  found = Match { word, cost: if is_exact { 0 } else { u32(weighed) }, is_exact }
  if @kept.size < @capacity {
    proof worse_is_an_order(@kept.items() + [found])
    @kept.push(found, is_worse)
  } else {
    proof worse_is_an_order(@kept.items().with_item_at(0, found))
    @kept.replace_first(found, is_worse)
  }
}

pub fn Shortlist.best_first(self) -> List<Match> {
  claim is_permutation(result, @matches()) and is_ranked(result, @query)

  var matches = copy @kept.unordered()
  proof worse_is_an_order(matches)
  matches.sort_with((a, b) => is_worse(b, a))
  prove every later, found in matches {
    every earlier in 0..later { beats(matches[earlier], @query, found.word, found.cost) }
  } by {
    singles_differ(matches, earlier, later)
  }

  matches
}

fn is_worse(a: Match, b: Match) -> Bool {
  if a.cost != b.cost { return a.cost > b.cost }
  if a.is_exact != b.is_exact { b.is_exact } else { a.word > b.word }
}
