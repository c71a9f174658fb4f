// Keeps the closest few of the words that a search has seen.

import ./distance { Limit }

part proofs/shortlist

pub data Match { word: List<Char>, cost: u32 }

// The worst match is at the top of the heap, ready to be replaced.
pub type Shortlist { max_cost: u32, capacity: u32, kept: Heap<Match> }
  claim is_heap(@kept.items(), is_worse) and @kept.size <= @capacity
  claim every found in @kept.items() { found.cost <= @max_cost }

pub fn Shortlist.new(max_cost: u32, capacity: u32) -> Shortlist {
  Shortlist { max_cost, capacity, kept: Heap() }
}

// Returns the most that the next word can cost and still get in. Words come in the index's order
// and a tie goes to the earlier, so once the list is full, a word has to beat the worst.
pub fn Shortlist.limit(self) -> Limit {
  if @kept.size < @capacity { return @max_cost }
  worst = @kept.peek() else return -1
  Int(worst.cost) - 1
}

// Keeps a word if it's among the closest so far. It has to come after those already offered.
pub fn Shortlist.offer(edit self, word: [Char], cost: Size) {
  claim @limit() <= (old self).limit()

  if cost > @limit() { return }

  found = Match { word, cost: u32(cost) }
  proof top_is_worst(@kept.items())
  if @kept.size < @capacity {
    proof worse_is_an_order(@kept.items() + [found])
    @kept.push(found, is_worse)
  } else {
    proof worse_is_an_order(@kept.items().with_item_at(0, found))
    @kept.replace_first(found, is_worse)
  }
}

pub fn Shortlist.best_first(self) -> List<Match> {
  var matches = copy @kept.unordered()
  matches.sort_with((a, b) => is_worse(b, a))
  matches
}

fn is_worse(a: Match, b: Match) -> Bool {
  a.cost > b.cost or (a.cost == b.cost and a.word > b.word)
}
