import ./model { Line, Teacher, substitution }

const costs = Costs { insertion: 10, deletion: 10, replacement: 10 }

test "a substitution has the teacher's price, in one direction" {
  prices = Prices.new(costs, [
    substitution('о', 'ө', 2),
    substitution('у', 'ү', 3),
    substitution('у', 'ө', 4),
  ])
  expect prices.of_typing('о', 'ө') == 2
  expect prices.of_typing('у', 'ү') == 3
  expect prices.of_typing('у', 'ө') == 4
  expect prices.of_typing('ө', 'о') == 10
  expect prices.of_typing('о', 'ү') == 10
  expect prices.of_typing('о', 'о') == 0
}

test "the teacher's price holds even if it's above the ordinary one" {
  expect Prices.new(costs, [substitution('а', 'я', 15)]).of_typing('а', 'я') == 15
}

test "no ordinary edit is free" {
  expect Prices.new(Costs { ..costs, insertion: 0 }, []) fails :free_edit
  expect Prices.new(Costs { ..costs, deletion: 0 }, []) fails :free_edit
  expect Prices.new(Costs { ..costs, replacement: 0 }, []) fails :free_edit
}

test "an entry of one letter for one may be free, in one direction" {
  prices = Prices.new(costs, [substitution('у', 'ү', 2), substitution('о', 'ө', 0)])
  expect prices.listed('о', 'ө') == 0 and prices.of_typing('о', 'ө') == 0
  expect prices.of_typing('ө', 'о') == 10
}

test "a letter can't be substituted for itself" {
  expect Prices.new(costs, [substitution('о', 'о', 2)]) fails :same_letter(0)
}

test "a number that isn't a letter is refused" {
  number: u32 = each(0xd800, 0xdfff, 0x11_0000, u32.max_value())
  good = substitution('о', 'ө', 2)
  bad = each(Substitution { ..good, typed: number }, Substitution { ..good, meant: number })
  expect Prices.new(costs, [good, bad]) fails :not_a_letter(1)
}

test "an entry may be repeated, but not with another cost" {
  expect Prices.new(costs, [substitution('о', 'ө', 2), substitution('о', 'ө', 2)]) succeeds
  expect Prices.new(costs, [substitution('о', 'ө', 2), substitution('о', 'ө', 3)]) fails :conflict(
    1
  )
  expect Prices.new(costs, [substitution('о', 'ө', 0), substitution('о', 'ө', 0)]) succeeds
  expect Prices.new(costs, [substitution('о', 'ө', 0), substitution('о', 'ө', 1)]) fails :conflict(
    1
  )
  expect Prices.new(costs, [substitution('о', 'ө', 1), substitution('о', 'ө', 0)]) fails :conflict(
    1
  )
}

test "both constructors name the first bad entry, unless an ordinary edit is free" {
  lines = [('о', 'ө', 2), ('о', 'ө', 3), ('у', 'у', 1)].map(((typed, meant, cost)) => Line {
    typed: [typed],
    meant: [meant],
    cost: u32(cost),
  })

  teacher = Teacher { costs, lines }
  expect teacher.prices_from_substitutions() fails :conflict(1)
  expect teacher.prices_from_entries() fails :conflict(1)

  free_deletion = Teacher { costs: Costs { ..costs, deletion: 0 }, lines }
  expect free_deletion.prices_from_substitutions() fails :free_edit
  expect free_deletion.prices_from_entries() fails :free_edit
}

fn numbers(side: Str) -> List<u32> { side.chars.map(letter => u32(letter)) }

// Makes prices from `kh х` and then this entry.
fn after_kh(typed: [u32], meant: [u32], cost: u32, kh_cost: u32 = 1) -> Prices {
  (kh, ha) = (numbers("kh"), numbers("х"))
  Prices.from_entries(costs, [
    Entry { typed: kh, meant: ha, cost: kh_cost },
    Entry { typed, meant, cost },
  ])
}

fn after_kh_comes(typed: Str, meant: Str, cost: u32, kh_cost: u32 = 1) -> Prices {
  after_kh(numbers(typed), numbers(meant), cost, kh_cost)
}

test "a bad longer entry is refused, with its fault and its position" {
  expect after_kh_comes("", "х", 1) fails :empty_side(1)
  expect after_kh_comes("kh", "", 1) fails :empty_side(1)
  expect after_kh_comes("shchh", "щ", 1) fails :long_side(1)
  expect after_kh_comes("щ", "shchh", 1) fails :long_side(1)
  expect after_kh_comes("kh", "kh", 1) fails :same_letter(1)
  expect after_kh_comes("kh", "х", 2) fails :conflict(1)
}

test "an entry with several faults is refused for the first" {
  expect after_kh_comes("", "shchh", 0) fails :empty_side(1)
  expect after_kh([0xd800; 5], [0xd800; 5], 0) fails :long_side(1)
  expect after_kh([0xd800; 2], [0xd800; 2], 0) fails :not_a_letter(1)
  expect after_kh_comes("kh", "kh", 0) fails :same_letter(1)
}

test "a free entry is accepted, unless it has some other fault" {
  expect after_kh_comes("kh", "х", 0, kh_cost: 0) succeeds
  expect after_kh_comes("sh", "ш", 0, kh_cost: each(0, 1)) succeeds
  expect after_kh_comes("m", "м", 0, kh_cost: 0) succeeds
  expect after_kh_comes("kh", "х", 1, kh_cost: 0) fails :conflict(1)
  expect after_kh_comes("kh", "х", 0, kh_cost: 1) fails :conflict(1)
  expect after_kh_comes("sh", "sh", 0, kh_cost: 0) fails :same_letter(1)
  expect after_kh_comes("shchh", "щ", 0, kh_cost: 0) fails :long_side(1)
}

test "a number that isn't a letter is refused anywhere in a side" {
  var bad = numbers("shch")
  bad[each(0..4)] = each(0xd800, 0xdfff, 0x11_0000, u32.max_value())
  expect after_kh(bad, numbers("щ"), 1) fails :not_a_letter(1)
  expect after_kh(numbers("щ"), bad, 1) fails :not_a_letter(1)
}

test "a side may have four letters, or several meanings, and an entry may be repeated" {
  expect after_kh_comes("shch", "щ", 1).longer_entries_ending('h').size == 2
  expect after_kh_comes("kh", "к", 3).longer_entries_ending('h').map(one => one.price) == [1, 3]
  expect after_kh_comes("kh", "х", 1).longer_entries_ending('h')
    == [LongerEntry { typed: ['k', 'h'], meant: ['х'], price: 1 }]
}

test "among longer entries, one of one letter for one still replaces the ordinary price" {
  prices = after_kh_comes("h", "х", 15)
  expect prices.of_typing('h', 'х') == 15 and prices.longer_entries_ending('h').size == 1
}
