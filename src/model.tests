// A slow, plain model of the search, and small worlds to compare the two in. The model calls none
// of the library's code, and only hands its table over to be made into prices.

import ./prices { Costs, Entry, Prices, Substitution }

// A few letters, so that words often overlap. They take from one to four bytes, and include the
// first and last of all, and those on each side of the gap that UTF-16 leaves in Unicode.
pub table Letter | char: Char {
  o              | 'о'
  barred_o       | 'ө'
  p              | 'п'
  lowest         | '\u{1}'
  before_gap     | '\u{d7ff}'
  after_gap      | '\u{e000}'
  highest        | '\u{10ffff}'
}

pub type Word = List<Letter> where it.size <= 6
pub type SmallCost = u32 where 1 <= it <= 4
pub type EntryCost = u32 where it <= 4
pub type SmallLimit = u32 where it <= 12

pub fn letters_of(word: [Letter]) -> List<Char> { word.map(letter => letter.char) }

pub fn spelled(word: [Letter]) -> Text { word.map(letter => "{letter.char}").join("") }

// A line of the teacher's table, of any size. It's an Entry that owns its letters.
pub data Line { typed: List<Char>, meant: List<Char>, cost: u32 }

pub fn Line.is_longer(self) -> Bool { @typed.size > 1 or @meant.size > 1 }

// What a teacher gives the library.
pub data Teacher { costs: Costs, lines: List<Line> = [] }

const usual_costs = Costs { insertion: 10, deletion: 10, replacement: 10 }

pub fn teacher_of(lines: [(Str, Str, u32)], costs: Costs = usual_costs) -> Teacher {
  var teacher = Teacher { costs }
  for (typed, meant, cost) in lines { teacher.list(typed.char_list(), meant.char_list(), cost) }
  teacher
}

// A keyboard without Ө and Ү.
pub fn school() -> Teacher { teacher_of([("о", "ө", 2), ("у", "ү", 2)]) }

// Returns the cost of the line with these two sides, if there is one.
pub fn Teacher.listed(self, typed: [Char], meant: [Char]) -> u32? {
  @lines.first_where(line => line.typed == typed and line.meant == meant)?.cost
}

// Adds a line, unless its sides are the same or are already listed. Those have tests of their own.
fn Teacher.list(edit self, typed: [Char], meant: [Char], cost: u32) {
  if typed != meant and @listed(typed, meant) is none { @lines.push(Line { typed, meant, cost }) }
}

// Uses `Prices.new` for any table that it can take, so that the tests exercise both constructors.
pub fn Teacher.prices(self) -> Prices {
  if @lines.any(line => line.is_longer()) {
    @prices_from_entries()
  } else {
    @prices_from_substitutions()
  }
}

pub fn Teacher.prices_from_substitutions(self) -> Prices {
  require not @lines.any(line => line.is_longer())

  substitutions = @lines.map(line => substitution(line.typed[0], line.meant[0], line.cost))
  Prices.new(@costs, substitutions)
}

pub fn Teacher.prices_from_entries(self) -> Prices {
  // An Entry only borrows its sides.
  lines = @lines.map(line => (numbers(line.typed), numbers(line.meant), line.cost))
  var entries = List<Entry>()
  for (typed, meant, cost) in lines { entries.push(Entry { typed, meant, cost }) }
  Prices.from_entries(@costs, entries)
}

pub fn substitution(typed: Char, meant: Char, cost: u32) -> Substitution {
  Substitution { typed: u32(typed), meant: u32(meant), cost }
}

fn numbers(letters: [Char]) -> List<u32> { letters.map(letter => u32(letter)) }

// Generated parts of a Teacher whose entries are all of one letter for one.
pub data AnyTeacher {
  insertion: SmallCost,
  deletion: SmallCost,
  replacement: SmallCost,
  entries: List<(Letter, Letter, EntryCost)>,
}

pub fn AnyTeacher.teacher(self) -> Teacher {
  costs = Costs { insertion: @insertion, deletion: @deletion, replacement: @replacement }
  var teacher = Teacher { costs }
  for (typed, meant, cost) in @entries { teacher.list([typed.char], [meant.char], cost) }
  teacher
}

// Longer entries seldom apply unless there are very few letters.
pub type Common = Letter where it is :lowest | :o | :highest
pub type CommonWord = List<Common> where it.size <= 7

type AnySide = List<Common> where 1 <= it.size <= 4

// Generated parts of a Teacher whose table mixes entries of every size. Ordinary edits may cost too
// much for a limit, so that only an entry can bring a word within it.
pub data AnyMixedTeacher {
  insertion: SmallCost,
  deletion: SmallCost,
  replacement: SmallCost,
  is_strict: Bool,
  entries: List<(AnySide, AnySide, EntryCost)>,
}

pub fn AnyMixedTeacher.teacher(self) -> Teacher {
  scale: u32 = if @is_strict { 4 } else { 1 }
  costs = Costs {
    insertion: scale * @insertion,
    deletion: scale * @deletion,
    replacement: scale * @replacement,
  }

  var teacher = Teacher { costs }
  for (typed, meant, cost) in @entries { teacher.list(letters_of(typed), letters_of(meant), cost) }

  teacher
}

pub fn Teacher.charge(self, typed: Char, meant: Char) -> Int {
  if typed == meant { return 0 }
  @listed([typed], [meant]) else @costs.replacement
}

// Fills in the whole table. Unlike the library, it works from the ends of the words.
pub fn Teacher.cost(self, query: [Char], word: [Char]) -> Int {
  longer = @lines.filter(line => line.is_longer())
  var rest = List.filled(query.size + 1, List.filled(word.size + 1, 0))
  for i in reverse 0..=query.size {
    for j in reverse 0..=word.size {
      var ways = List<Int>()
      if i < query.size { ways.push(rest[i + 1][j] + @costs.deletion) }
      if j < word.size { ways.push(rest[i][j + 1] + @costs.insertion) }
      if i < query.size and j < word.size {
        ways.push(rest[i + 1][j + 1] + @charge(query[i], word[j]))
      }

      for Line { typed, meant, cost } in longer {
        if query[i..].starts_with(typed) and word[j..].starts_with(meant) {
          ways.push(rest[i + typed.size][j + meant.size] + cost)
        }
      }

      if ways.min() is some(least) { rest[i][j] = least }
    }
  }

  rest[0][0]
}

// The least that a word can cost if it begins with `prefix`. At best, it finishes any entry that
// the prefix stops in, and then ends as the query does.
pub fn Teacher.least_cost_from(self, query: [Char], prefix: [Char]) -> Int {
  var stems: List<List<Char>> = [copy prefix]
  for one in @lines {
    for done in 1..one.meant.size {
      if prefix.ends_with(one.meant[..done]) { stems.push_unique(prefix + one.meant[done..]) }
    }
  }

  costs = stems.flat_map(
    stem => List.filled_by(query.size + 1, start => @cost(query, stem + query[start..]))
  )
  costs.min() else never
}

// Checks every word, and returns the closest with their costs. The query comes before any other.
pub fn Teacher.closest(
  self,
  query: Str,
  words: [Text],
  max_cost: Int,
  count: Size,
) -> List<(Text, Int)> {
  var near = List<(Bool, Int, Text)>()
  for word in words {
    cost = @cost(query.char_list(), word.char_list())
    if cost <= max_cost { near.push_unique((word != query, cost, word)) }
  }

  near.sorted().first_items(count).map(((_, cost, word)) => (word, cost))
}
