import ./model { entry }

const costs = Costs { insertion: 10, deletion: 10, replacement: 10 }

test "a substitution has the teacher's price, in one direction" {
  prices = Prices.new(costs, [entry('о', 'ө', 2), entry('у', 'ү', 3), entry('у', 'ө', 4)])
  expect prices.of_typing('о', 'ө') == 2
  expect prices.of_typing('у', 'ү') == 3
  expect prices.of_typing('у', 'ө') == 4
  expect prices.of_typing('ө', 'о') == 10
  expect prices.of_typing('о', 'ү') == 10
  expect prices.of_typing('о', 'о') == 0
}

test "the teacher's price holds even if it's above the ordinary one" {
  expect Prices.new(costs, [entry('а', 'я', 15)]).of_typing('а', 'я') == 15
}

test "no edit is free" {
  expect Prices.new(Costs { ..costs, insertion: 0 }, []) fails :free_edit
  expect Prices.new(Costs { ..costs, deletion: 0 }, []) fails :free_edit
  expect Prices.new(Costs { ..costs, replacement: 0 }, []) fails :free_edit
  expect Prices.new(costs, [entry('о', 'ө', 2), entry('у', 'ү', 0)]) fails :free_substitution(1)
}

test "a letter can't be substituted for itself" {
  expect Prices.new(costs, [entry('о', 'о', 2)]) fails :same_letter(0)
}

test "a number that isn't a letter is refused" {
  number: u32 = each(0xd800, 0xdfff, 0x11_0000, u32.max_value())
  good = entry('о', 'ө', 2)
  bad = each(Substitution { ..good, typed: number }, Substitution { ..good, meant: number })
  expect Prices.new(costs, [good, bad]) fails :not_a_letter(1)
}

test "an entry may be repeated, but not with another cost" {
  expect Prices.new(costs, [entry('о', 'ө', 2), entry('о', 'ө', 2)]) succeeds
  expect Prices.new(costs, [entry('о', 'ө', 2), entry('о', 'ө', 3)]) fails :conflict(1)
}
