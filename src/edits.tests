import ./model { AnyTeacher, Teacher, Word, letters_of, school }

fn explain(teacher: Teacher, query: [Char], word: [Char]) -> List<Edit> {
  edits_between(teacher.prices(), query, word, u32(teacher.cost(query, word)))
}

fn school_edits(query: Str, word: Str) -> List<Edit> {
  explain(school(), query.char_list(), word.char_list())
}

test "an exact match has no edits" { expect school_edits("ном", "ном") == [] }

test "the teacher's substitutions are told apart from ordinary replacements" {
  expect school_edits("овол", "өвөө") == [
    Edit { at: 0, change: :substituted(Mistype { typed: 'о', meant: 'ө' }), cost: 2 },
    Edit { at: 2, change: :substituted(Mistype { typed: 'о', meant: 'ө' }), cost: 2 },
    Edit { at: 3, change: :replaced(Mistype { typed: 'л', meant: 'ө' }), cost: 10 },
  ]
}

test "positions count the query's letters, and not its bytes" {
  expect school_edits("📚ном", "номын") == [
    Edit { at: 0, change: :deleted('📚'), cost: 10 },
    Edit { at: 4, change: :inserted('ы'), cost: 10 },
    Edit { at: 4, change: :inserted('н'), cost: 10 },
  ]
}

test "the edits turn the query into the word, at the least cost" (
  any_teacher: AnyTeacher,
  typed: Word,
  meant: Word,
) {
  teacher = any_teacher.teacher()
  (query, word) = (letters_of(typed), letters_of(meant))
  edits = explain(teacher, query, word)
  expect edits.sum(each_edit => Int(each_edit.cost)) == teacher.cost(query, word)

  // Going from the right leaves the positions of the edits to come as they were.
  var letters = copy query
  for Edit { at, change, cost } in reverse edits {
    match change {
      :inserted(letter) => {
        expect cost == teacher.costs.insertion
        letters.insert(at, letter)
      }
      :deleted(letter) => {
        expect cost == teacher.costs.deletion and letters[at] == letter
        _ = letters.remove(at)
      }
      :replaced(pair) | :substituted(pair) => {
        is_listed = teacher.entries.any(
          entry => (entry.typed, entry.meant) == (u32(pair.typed), u32(pair.meant))
        )
        expect (change is :substituted(_)) == is_listed
        expect cost == teacher.charge(pair.typed, pair.meant) and letters[at] == pair.typed
        letters[at] = pair.meant
      }
    }
  }

  expect letters == word
}
