type Few = u32 where it <= 5

test "it keeps what sorting every word would" (
  costs: List<Few>,
  query_at: Few,
  max_cost: Few,
  capacity: Few,
) {
  query = Int(query_at).zero_pad(6).char_list()
  var shortlist = Shortlist.new(query, max_cost, capacity), all = List<Match>()
  for at, drawn in costs {
    word = at.zero_pad(6).char_list()
    is_exact = at == query_at
    cost = if is_exact { 0 } else { drawn }
    shortlist.offer(word, cost)
    if cost <= max_cost { all.push(Match { word, cost, is_exact }) }
  }

  expect shortlist.best_first()
    == all.sorted_by(found => (found.cost, not found.is_exact)).first_items(capacity)
}

test "the limit falls once the list is full" {
  var shortlist = Shortlist.new(['я'], 20, 2)
  shortlist.offer(['а'], 15)
  expect shortlist.limit() == 20
  shortlist.offer(['б'], 4)
  expect shortlist.limit() == 14
  shortlist.offer(['в'], 0)
  expect shortlist.limit() == 3
}

test "the query takes the first place from words that cost 0 too" {
  var shortlist = Shortlist.new(['в'], 20, 2)
  for letter in ['а', 'б', 'в', 'г'] { shortlist.offer([letter], 0) }
  expect shortlist.best_first().map(found => found.word) == [['в'], ['а']]
}

test "a list that's full of words that cost 0 waits for the query, however that's weighed" {
  var shortlist = Shortlist.new(['в'], 20, 1)
  shortlist.offer(['а'], 1)
  expect not shortlist.waits_only_for_query(['а'])
  shortlist.offer(['б'], 0)
  expect shortlist.waits_only_for_query(['б'])
  shortlist.offer(['в'], 1 << 32)
  expect shortlist.best_first() == [Match { word: ['в'], cost: 0, is_exact: true }]
  expect not shortlist.waits_only_for_query(['в'])
}

expect not Shortlist.new(['я'], 20, 0).waits_only_for_query(['а'])
expect Shortlist.new(['я'], 20, 0).limit() == -1
