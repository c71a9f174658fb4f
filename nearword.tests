import ./src/edits { Spelling }
import ./src/index { OutOfOrder }
import ./src/model {
  AnyMixedTeacher, AnyTeacher, Common, CommonWord, Letter, SmallLimit, Teacher, Word, school,
  spelled, teacher_of,
}
import ./src/prices { Costs }

type Few = u32 where it <= 6

const catalog: List<Text> = [
  "аав", "нам", "ном", "номын", "нум", "ол", "уул", "уур", "үүл", "үүр", "өвс", "өвөл",
]

type ShortWord = List<Letter> where it.size <= 4

fn words_up_to(size: Size, letters: [Letter]) -> List<Text> {
  var words: List<Text> = [""]
  for _ in 0..size {
    words = [""] + letters.flat_map(letter => words.map(rest => "{letter.char}{rest}"))
  }

  words.sorted()
}

const crowded = words_up_to(3, Letter.all)
const common_words = words_up_to(5, [:lowest, :o, :highest])

// An honest index, if the words are sorted.
fn first_from(words: [Text], key: Str) -> Answer {
  word = words.first_where(word => word >= key) else return :end
  :word(copy word.bytes)
}

// Searches a sorted list, and returns the suggestions and the keys that were sought.
fn search_in(
  prices: Prices,
  words: [Text],
  query: [u8],
  max_cost: u32,
  room: u32 = 9,
) -> (List<Suggestion>, List<Text>) {
  var keys = List<Text>()
  suggestions = search(prices, query, Limits { max_cost, max_suggestions: room }, key => {
    keys.push(key)
    first_from(words, key)
  })

  (suggestions, keys)
}

// Returns just the words that are suggested, and their costs.
fn nearest(
  teacher: Teacher,
  words: [Text],
  query: [u8],
  max_cost: u32,
  room: u32 = 9,
) -> List<(Text, Int)> {
  (suggestions, _) = search_in(teacher.prices(), words, query, max_cost, room)
  suggestions.map(suggestion => (suggestion.word, Int(suggestion.cost)))
}

fn keys_asked(
  teacher: Teacher,
  words: [Text],
  query: Str,
  max_cost: u32,
  room: u32 = 9,
) -> List<Text> {
  search_in(teacher.prices(), words, query, max_cost, room).1
}

fn expect_as_in_model(teacher: Teacher, words: [Text], query: Str, max_cost: u32, room: u32) {
  expect nearest(teacher, words, query, max_cost, room)
    == teacher.closest(query, words, max_cost, room)
}

expect catalog.is_sorted()

test "a word is found from a keyboard without Ө and Ү" {
  expect nearest(school(), catalog, "овол", 20) == [("өвөл", 4), ("ол", 20)]
  expect nearest(school(), catalog, "ууx", 14)
    == [("уул", 10), ("уур", 10), ("үүл", 14), ("үүр", 14)]
}

test "an exact match comes first, ahead of earlier words" {
  expect nearest(school(), catalog, "нум", 10) == [("нум", 0), ("нам", 10), ("ном", 10)]
  expect nearest(school(), catalog, "нум", 20, room: 1) == [("нум", 0)]
}

test "limits of zero and of the most there can be" {
  expect nearest(school(), catalog, "уул", 0) == [("уул", 0)]
  expect nearest(school(), catalog, "уул", 20, room: 0) == []

  most = u32.max_value()
  expect nearest(school(), catalog, "уул", most, room: most).size == catalog.size
}

test "an empty query finds the short words" {
  expect nearest(school(), catalog, "", 20) == [("ол", 20)]
}

test "the results are those that checking every word gives" (
  any_teacher: AnyTeacher,
  query: Word,
  listed: List<Word>,
  max_cost: SmallLimit,
  count: Few,
) {
  words = listed.map(spelled).sorted()
  expect_as_in_model(any_teacher.teacher(), words, spelled(query), max_cost, count)
}

// Random words are seldom near a query. Here the index has every word of up to three letters.
test "no leap passes a near word in a crowded index" (
  any_teacher: AnyTeacher,
  query: ShortWord,
  max_cost: Few,
  count: u8,
) {
  expect_as_in_model(any_teacher.teacher(), crowded, spelled(query), max_cost, count)
}

test "it leaps to the letters that can still match" {
  // The answers are аав, уул and үүл, so уур and үүр are never seen.
  expect keys_asked(school(), catalog, "уул", 4) == ["", "у", "уү"]
}

const cheap_to_replace = Costs { insertion: 20, deletion: 20, replacement: 10 }

test "it leaps over a letter that the teacher has made too dear" {
  teacher = teacher_of([("а", "б", 15)], cheap_to_replace)
  expect keys_asked(teacher, ["аа"], "аа", 10) == ["", "ав"]
}

test "a run of dear letters may cross Unicode's gap, or reach its end" {
  teacher = teacher_of(
    [("а", "\u{d7ff}", 15), ("а", "\u{e000}", 15), ("а", "\u{10ffff}", 15)],
    cheap_to_replace,
  )
  keys = keys_asked(teacher, ["\u{d7fe}б", "\u{10fffe}б"], "аа", 10)
  expect keys == ["", "\u{e001}"]
}

// Expects each key after the first to begin a word that could still get in, given the words that
// the index has answered with so far.
fn expect_no_wasted_seek(teacher: Teacher, words: [Text], query: Str, max_cost: u32, room: u32) {
  keys = keys_asked(teacher, words, query, max_cost, room)
  expect keys[0] == ""

  var limit = Int(max_cost), costs = List<Int>()
  for at in 1..keys.size {
    seen = words.first_where(word => word >= keys[at - 1]) else panic("it sought past the end")
    costs.push(teacher.cost(query.char_list(), seen.char_list()))
    costs.sort()
    if costs.size >= room {
      // Only the query itself gets in by tying with the worst.
      worst = costs.first_items(room).last() else -1
      limit = min(Int(max_cost), if keys[at] == query { worst } else { worst - 1 })
    }

    expect keys[at] > seen and not keys[at].has(0)
    expect teacher.least_cost_from(query.char_list(), keys[at].char_list()) <= limit
  }
}

test "it never seeks a prefix that can't match, or one with a zero byte" (
  any_teacher: AnyTeacher,
  query: ShortWord,
  max_cost: Few,
) {
  expect_no_wasted_seek(any_teacher.teacher(), crowded, spelled(query), max_cost, 1000)
}

test "once the list is full, it only seeks a prefix that could beat the worst" (
  any_teacher: AnyTeacher,
  query: ShortWord,
  listed: List<Word>,
  max_cost: SmallLimit,
  count: Few,
) {
  teacher = any_teacher.teacher()
  expect_no_wasted_seek(teacher, crowded, spelled(query), max_cost, count)
  expect_no_wasted_seek(teacher, listed.map(spelled).sorted(), spelled(query), max_cost, count)
}

test "it stops once no later word could get in" {
  // The answers are аав, then нам, after which an ordinary edit is too dear, and then ном.
  expect keys_asked(school(), catalog, "ном", 20, room: 1) == ["", "аам", "но"]
}

test "a word is found from a Latin keyboard" {
  teacher = teacher_of([("kh", "х", 1), ("u", "ү", 2), ("e", "э", 1), ("d", "д", 1)])
  expect nearest(teacher, ["хүн", "хүүхэд"], "khuukhed", 14) == [("хүүхэд", 8)]
}

test "one vowel may be typed for a long one" {
  teacher = teacher_of([("о", "ө", 2), ("о", "өө", 3)])
  expect nearest(teacher, ["өглөө"], "огло", 5) == [("өглөө", 5)]
  expect nearest(teacher, ["өглөө"], "огло", 4) == []
}

test "a leap may land in the middle of a longer entry" {
  teacher = teacher_of([("x", "кс", 1)])
  words: List<Text> = ["та", "так", "такси", "тал", "тахи"]
  expect nearest(teacher, words, "таxи", 1) == [("такси", 1)]
  expect keys_asked(teacher, words, "таxи", 1) == ["", "таx", "такс"]
}

test "the longest entry gets no preference" {
  teacher =
    teacher_of([("ts", "ц", 3), ("sh", "ш", 1), ("t", "т", 1), ("s", "с", 1), ("h", "х", 1)])
  expect nearest(teacher, ["тсх", "тш", "цх", "цш"], "tsh", 14)
    == [("тш", 2), ("тсх", 3), ("цх", 4), ("цш", 11)]
}

test "a soft sign may be left off, but not added" {
  teacher = teacher_of([("л", "ль", 1)])
  words: List<Text> = ["сургуул", "сургууль"]
  expect nearest(teacher, words, "сургуул", 14) == [("сургуул", 0), ("сургууль", 1)]
  expect nearest(teacher, words, "сургууль", 14) == [("сургууль", 0), ("сургуул", 10)]
}

test "it doesn't seek the start of an entry that no word can have" {
  keys = keys_asked(teacher_of([("а", "б\0", 1)]), ["а", "б"], "а", 1)
  expect keys == [""]
}

test "free entries leave room for a slip" {
  teacher = teacher_of([("kh", "х", 0), ("u", "ү", 1), ("e", "э", 0), ("d", "д", 0)])
  expect nearest(teacher, ["хүн", "хүүхэд"], "khuukhed", 14) == [("хүүхэд", 2)]
  expect nearest(teacher, ["хүн", "хүүхэд"], "khuukhd", 14) == [("хүүхэд", 12)]
}

test "a highest cost of 0 finds the words that free entries alone lead to" {
  teacher = teacher_of([("n", "н", 0), ("o", "о", 0), ("m", "м", 0)])
  words: List<Text> = ["нам", "ном", "номын"]
  expect nearest(teacher, words, "nom", 0) == [("ном", 0)]
  expect nearest(teacher, words, "nom", 14) == [("ном", 0), ("нам", 10)]
}

test "a free entry may follow a slip that uses up the limit" {
  teacher = teacher_of([("n", "н", 0), ("o", "о", 0), ("m", "м", 0)])
  expect nearest(teacher, ["нам"], "nom", 10) == [("нам", 10)]
}

test "words that cost 0 come in the index's order" {
  teacher = teacher_of([("u", "у", 0), ("u", "ү", 0), ("l", "л", 0)])
  words: List<Text> = ["уул", "уур", "үүл"]
  expect nearest(teacher, words, "uul", 14) == [("уул", 0), ("үүл", 0), ("уур", 10)]
  expect nearest(teacher, words, "uul", 14, room: 1) == [("уул", 0)]
}

test "free entries work one way, and don't chain" {
  teacher = teacher_of([("h", "х", 0), ("х", "г", 0)])
  expect nearest(teacher, ["г", "х"], "h", 99) == [("х", 0), ("г", 10)]
  expect nearest(teacher, ["h"], "х", 99) == [("h", 10)]
}

test "an exact match comes first, ahead of earlier words that cost 0" {
  teacher = teacher_of([("ө", "о", 0), ("ө", "у", 0), ("ө", "ү", 0)])
  words: List<Text> = ["хол", "хул", "хүл", "хөл"]
  ranked: List<(Text, Int)> = [("хөл", 0), ("хол", 0), ("хул", 0), ("хүл", 0)]
  room: u32 = each(0, 1, 2, 3, 4, 5)
  expect nearest(teacher, words, "хөл", each(0, 14), room) == ranked.first_items(room)
}

test "once the list is full of words that cost 0, it only seeks the query" {
  teacher = teacher_of([("ө", "о", 0), ("ө", "у", 0)])
  words: List<Text> = ["хол", "хул", "хөлс"]
  expect keys_asked(teacher, words, "хөл", 14, room: 1) == ["", "хөл"]
  expect nearest(teacher, words, "хөл", 14, room: 1) == [("хол", 0)]
  expect keys_asked(teacher, words, "хөл", 14, room: 0) == [""]
}

test "a longer free entry doesn't take the exact match's place, or add a seek" {
  teacher = teacher_of([("өө", "о", 0)])
  (found, keys) = search_in(teacher.prices(), ["то", "тор", "төө", "төөр"], "төө", 14, room: 1)
  expect found == [Suggestion { word: "төө", cost: 0, edits: [] }] and keys == ["", "төө"]

  (near, near_keys) = search_in(teacher.prices(), ["то", "тор", "төөр"], "төө", 14, room: 1)
  expect near.map(one => (one.word, one.cost, one.edits.size)) == [("то", 0, 1)]
  expect near_keys == ["", "төө"]
}

test "both constructors give the same suggestions, edits and keys" {
  teacher = teacher_of([("о", "ө", 0), ("о", "у", 15)])
  words: List<Text> = ["хал", "хол", "хул", "хөл"]
  expect nearest(teacher, words, "хол", 15) == [("хол", 0), ("хөл", 0), ("хал", 10), ("хул", 15)]
  expect search_in(teacher.prices_from_substitutions(), words, "хол", 15)
    == search_in(teacher.prices_from_entries(), words, "хол", 15)
}

test "a combining mark is a letter, which an entry can join to the one before it" {
  query = "ои\u{306}"
  expect nearest(teacher_of([]), ["ой"], query, 20) == [("ой", 20)]

  (found, _) = search_in(teacher_of([("и\u{306}", "й", 0)]).prices(), ["ой"], query, 20)
  joined = Edit {
    at: 1,
    change: :respelled(Spelling { typed: ['и', '\u{306}'], meant: ['й'] }),
    cost: 0,
  }

  expect found == [Suggestion { word: "ой", cost: 0, edits: [joined] }]
}

type ShortQuery = List<Common> where it.size <= 5

test "with longer entries, the results are those that checking every word gives" (
  any_teacher: AnyMixedTeacher,
  query: CommonWord,
  listed: List<CommonWord>,
  max_cost: SmallLimit,
  count: Few,
) {
  teacher = any_teacher.teacher()
  words = listed.map(spelled).sorted()
  expect_as_in_model(teacher, words, spelled(query), max_cost, count)
  expect_no_wasted_seek(teacher, words, spelled(query), max_cost, count)
}

test "with longer entries, no leap in a crowded index passes a near word or falls short" (
  any_teacher: AnyMixedTeacher,
  query: ShortQuery,
  max_cost: Few,
  count: u8,
) {
  set_time_limit(120s)
  teacher = any_teacher.teacher()
  expect_as_in_model(teacher, common_words, spelled(query), max_cost, count)
  expect_no_wasted_seek(teacher, common_words, spelled(query), max_cost, count)
}

// Searches an index that gives these answers in turn, whatever it's asked.
fn search_scripted(answers: [Answer]) -> List<Suggestion> {
  var asked = 0
  search(school().prices(), "ном", Limits { max_cost: 20, max_suggestions: 10 }, _ => {
    asked += 1
    answers[asked - 1]
  })
}

fn said(word: [u8]) -> Answer { :word(copy word) }

test "an index that goes back, or repeats itself, stops the search" {
  again = each("нам", "ном")
  report = OutOfOrder { key: "ном\u{1}", word: again }
  expect search_scripted([said("ном"), said(again)]) fails :out_of_order(report)
}

test "an index that can't be read stops the search, even after a match" {
  expect search_scripted([said("ном"), :unreadable]) fails :unreadable_index
}

test "it seeks once even if no suggestions are asked for" {
  var seeks = 0
  expect search(school().prices(), "ном", Limits { max_cost: 14, max_suggestions: 0 }, _ => {
    seeks += 1
    :unreadable
  }) fails :unreadable_index

  expect seeks == 1
}

test "a query or a word has to be text" {
  // These are "ном" in Windows-1251, half of a letter, and a letter with a zero byte after it.
  bytes: List<u8> = each([0xed, 0xee, 0xec], [0xd0], [0xd0, 0xbd, 0])
  expect nearest(school(), catalog, bytes, 20) fails :bad_query
  expect search_scripted([said(bytes)]) fails :bad_word(bytes)
}
