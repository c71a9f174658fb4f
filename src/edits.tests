import ./model {
  AnyMixedTeacher, AnyTeacher, CommonWord, Teacher, Word, letters_of, school, teacher_of,
}

fn explain(teacher: Teacher, query: [Char], word: [Char]) -> List<Edit> {
  edits_between(teacher.prices(), query, word, u32(teacher.cost(query, word)))
}

fn school_edits(query: Str, word: Str) -> List<Edit> {
  explain(school(), query.char_list(), word.char_list())
}

test "an exact match has no edits" { expect school_edits("ном", "ном") == [] }

test "the teacher's substitutions are told apart from ordinary replacements" {
  expect school_edits("овол", "өвөө") == [
    Edit { at: 0, change: :substituted(Mistype { typed: 'о', meant: 'ө' }), cost: 2 },
    Edit { at: 2, change: :substituted(Mistype { typed: 'о', meant: 'ө' }), cost: 2 },
    Edit { at: 3, change: :replaced(Mistype { typed: 'л', meant: 'ө' }), cost: 10 },
  ]
}

test "positions count the query's letters, and not its bytes" {
  expect school_edits("📚ном", "номын") == [
    Edit { at: 0, change: :deleted('📚'), cost: 10 },
    Edit { at: 4, change: :inserted('ы'), cost: 10 },
    Edit { at: 4, change: :inserted('н'), cost: 10 },
  ]
}

fn respelled(at: Size, typed: Str, meant: Str, cost: u32) -> Edit {
  Edit {
    at,
    change: :respelled(Spelling { typed: typed.char_list(), meant: meant.char_list() }),
    cost,
  }
}

fn substituted(at: Size, typed: Char, meant: Char, cost: u32) -> Edit {
  Edit { at, change: :substituted(Mistype { typed, meant }), cost }
}

test "a longer entry is one edit, at its first typed letter" {
  teacher = teacher_of([("kh", "х", 1), ("u", "ү", 2), ("e", "э", 1), ("d", "д", 1)])
  expect explain(teacher, "khuukhed".char_list(), "хүүхэд".char_list()) == [
    respelled(0, "kh", "х", 1),
    substituted(2, 'u', 'ү', 2),
    substituted(3, 'u', 'ү', 2),
    respelled(4, "kh", "х", 1),
    substituted(6, 'e', 'э', 1),
    substituted(7, 'd', 'д', 1),
  ]
}

test "one typed letter may stand for one letter or for two" {
  teacher = teacher_of([("о", "ө", 2), ("о", "өө", 3)])
  expect explain(teacher, "огло".char_list(), "өглөө".char_list())
    == [substituted(0, 'о', 'ө', 2), respelled(3, "о", "өө", 3)]
}

test "a free entry is still an edit from the table" {
  teacher = teacher_of([("kh", "х", 0), ("u", "ү", 1), ("e", "э", 0), ("d", "д", 0)])
  expect explain(teacher, "khuukhed".char_list(), "хүүхэд".char_list()) == [
    respelled(0, "kh", "х", 0),
    substituted(2, 'u', 'ү', 1),
    substituted(3, 'u', 'ү', 1),
    respelled(4, "kh", "х", 0),
    substituted(6, 'e', 'э', 0),
    substituted(7, 'd', 'д', 0),
  ]
}

test "a word that costs 0 has its free edits" {
  teacher = teacher_of([("n", "н", 0), ("o", "о", 0), ("m", "м", 0)])
  expect explain(teacher, "nom".char_list(), "ном".char_list())
    == [substituted(0, 'n', 'н', 0), substituted(1, 'o', 'о', 0), substituted(2, 'm', 'м', 0)]
}

test "an exact match has no edits, even if free entries lead to it too" {
  teacher = teacher_of([("а", "аб", 0), ("бв", "в", 0)])
  expect explain(teacher, "абв".char_list(), "абв".char_list()) == []
}

test "a dear longer entry gives way to ordinary edits" {
  expect explain(teacher_of([("аб", "вг", 25)]), ['а', 'б'], ['в', 'г']) == [
    Edit { at: 0, change: :replaced(Mistype { typed: 'а', meant: 'в' }), cost: 10 },
    Edit { at: 1, change: :replaced(Mistype { typed: 'б', meant: 'г' }), cost: 10 },
  ]
}

test "the edits turn the query into the word, at the least cost" (
  any_teacher: AnyTeacher,
  typed: Word,
  meant: Word,
) {
  expect_cheapest_edits(any_teacher.teacher(), letters_of(typed), letters_of(meant))
}

test "they do so with longer entries too" (
  any_teacher: AnyMixedTeacher,
  typed: CommonWord,
  meant: CommonWord,
) {
  expect_cheapest_edits(any_teacher.teacher(), letters_of(typed), letters_of(meant))
}

fn expect_cheapest_edits(teacher: Teacher, query: [Char], word: [Char]) {
  edits = explain(teacher, query, word)
  expect edits.sum(each_edit => Int(each_edit.cost)) == teacher.cost(query, word)

  // Going from the right leaves the positions of the edits to come as they were.
  var letters = copy query
  for Edit { at, change, cost } in reverse edits {
    match change {
      :inserted(letter) => {
        expect cost == teacher.costs.insertion
        letters.insert(at, letter)
      }
      :deleted(letter) => {
        expect cost == teacher.costs.deletion and letters[at] == letter
        _ = letters.remove(at)
      }
      :replaced(pair) | :substituted(pair) => {
        is_listed = teacher.listed([pair.typed], [pair.meant]) is not none
        expect (change is :substituted(_)) == is_listed
        expect cost == teacher.charge(pair.typed, pair.meant) and letters[at] == pair.typed
        letters[at] = pair.meant
      }
      :respelled(Spelling { typed, meant }) => {
        expect typed.size > 1 or meant.size > 1
        expect teacher.listed(typed, meant) == cost and letters[at..].starts_with(typed)
        letters = letters[..at] + meant + letters[at + typed.size..]
      }
    }
  }

  expect letters == word
}
