import ./model { AnyTeacher, SmallLimit, Word, letters_of, school }

fn last_row(prices: Prices, query: [Char], word: [Char], limit: Limit) -> Row {
  var row = Row.start(prices, query, limit)
  for letter in word { row = row.next(prices, query, letter, limit) }
  row
}

fn school_cost(query: Str, word: Str) -> Int {
  letters = query.char_list()
  last_row(school().prices(), letters, word.char_list(), 1000).cost(letters.size)
}

test school_cost {
  "ном", "ном"   => 0
  "овол", "өвөл" => 4
  "өвөл", "овол" => 20
  "нм", "ном"    => 10
  "ноом", "ном"  => 10
  "нмо", "ном"   => 20
  "hом", "ном"   => 10
  "н📚м", "ном"  => 10
  "", "ном"      => 30
  "ном", ""      => 30
}

test "a row has the model's costs, as far as the limit" (
  any_teacher: AnyTeacher,
  typed: Word,
  word: Word,
  limit: SmallLimit,
) {
  teacher = any_teacher.teacher()
  query = letters_of(typed)
  row = last_row(teacher.prices(), query, letters_of(word), limit)
  costs = List.filled_by(query.size + 1, column => teacher.cost(query[..column], letters_of(word)))
  for column, cost in costs {
    expect if cost <= limit { row.cost(column) == cost } else { row.cost(column) > limit }
  }

  expect row.is_hopeless() == costs.all(cost => cost > limit)
}

test "a long query has short rows" {
  long = List.filled(2000, 'о')
  row = last_row(school().prices(), long, long[..1000], 20)
  expect row.first == 998 and row.cells == [20, 10, 0, 10, 20]
}
