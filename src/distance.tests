import ./model {
  AnyMixedTeacher, AnyTeacher, CommonWord, SmallLimit, Teacher, Word, letters_of, school,
  teacher_of,
}

fn last_row(prices: Prices, query: [Char], word: [Char], limit: Limit) -> Row {
  var rows: List<Row> = [Row.start(prices, query, limit)]
  for size in 1..=word.size {
    rows.push(Row.after(rows, prices, query, word[..size], limit))
  }

  rows[word.size]
}

fn cost_for(teacher: Teacher, query: Str, word: Str) -> Int {
  letters = query.char_list()
  last_row(teacher.prices(), letters, word.char_list(), 1000).cost(letters.size)
}

fn school_cost(query: Str, word: Str) -> Int { cost_for(school(), query, word) }

test school_cost {
  "ном", "ном"   => 0
  "овол", "өвөл" => 4
  "өвөл", "овол" => 20
  "нм", "ном"    => 10
  "ноом", "ном"  => 10
  "нмо", "ном"   => 20
  "hом", "ном"   => 10
  "н📚м", "ном"  => 10
  "", "ном"      => 30
  "ном", ""      => 30
}

fn mixed_cost(query: Str, word: Str) -> Int {
  cost_for(
    teacher_of([("kh", "х", 1), ("х", "г", 1), ("аб", "вг", 25), ("hа", "я", 1)]),
    query,
    word,
  )
}

test mixed_cost {
  "kh", "х"   => 1
  "kh", "г"   => 20  // Entries don't chain,
  "khа", "хя" => 11  // or overlap.
  "kjh", "х"  => 30  // A slip inside one spoils it.
  "х", "kh"   => 20  // It works one way.
  "аб", "вг"  => 20  // Cheaper edits win over it.
}

fn expect_row_as_in_model(teacher: Teacher, query: [Char], word: [Char], limit: Limit) {
  row = last_row(teacher.prices(), query, word, limit)
  costs = List.filled_by(query.size + 1, column => teacher.cost(query[..column], word))
  for column, cost in costs {
    expect if cost <= limit { row.cost(column) == cost } else { row.cost(column) > limit }
  }

  expect row.is_empty() == costs.all(cost => cost > limit)
}

test "a row has the model's costs, as far as the limit" (
  any_teacher: AnyTeacher,
  typed: Word,
  word: Word,
  limit: SmallLimit,
) {
  expect_row_as_in_model(any_teacher.teacher(), letters_of(typed), letters_of(word), limit)
}

test "a row has the model's costs with longer entries too" (
  any_teacher: AnyMixedTeacher,
  typed: CommonWord,
  word: CommonWord,
  limit: SmallLimit,
) {
  expect_row_as_in_model(any_teacher.teacher(), letters_of(typed), letters_of(word), limit)
}

test "a long query has short rows" {
  long = List.filled(2000, 'о')
  row = last_row(school().prices(), long, long[..1000], 20)
  expect row.first == 998 and row.cells == [20, 10, 0, 10, 20]
}

test "a long query has short rows with longer entries too" {
  prices = teacher_of([("shch", "щ", 1)]).prices()
  row = last_row(prices, "shch".repeat(500).char_list(), List.filled(250, 'щ'), 260)
  expect row.first == 996 and row.cells == [259, 259, too_far, too_far, 250, 260]
}
