type Few = u32 where it <= 5

test "it keeps what sorting every word would" (costs: List<Few>, max_cost: Few, capacity: Few) {
  var shortlist = Shortlist.new(max_cost, capacity), all = List<Match>()
  for at, cost in costs {
    word = at.zero_pad(6).char_list()
    shortlist.offer(word, cost)
    if cost <= max_cost { all.push(Match { word, cost }) }
  }

  expect shortlist.best_first() == all.sorted_by(found => found.cost).first_items(capacity)
}

test "the limit falls once the list is full" {
  var shortlist = Shortlist.new(20, 2)
  shortlist.offer(['а'], 15)
  expect shortlist.limit() == 20
  shortlist.offer(['б'], 4)
  expect shortlist.limit() == 14
  shortlist.offer(['в'], 0)
  expect shortlist.limit() == 3
}

expect Shortlist.new(20, 0).limit() == -1
