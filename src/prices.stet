// What each edit costs: three ordinary prices, and a teacher's table.
//
// A caller gives each line of the table as an `Entry`, which borrows its sides and hasn't been
// checked. `Prices` keeps it in one of two ways, and each has its own kind of edit:
// - One letter for one is a substitution, and its edit is `substituted`. A caller that has only
//   these may give each as a `Substitution`.
// - Any other is a `LongerEntry`. To use one is to respell, so its edit is `respelled`, and gives
//   the caller a copy of the two sides as a `Spelling`.

part proofs/prices

// The prices of ordinary edits, which turn what was typed into a word. Each has to be at least 1.
pub data Costs {
  insertion: u32,    // The word has a letter that wasn't typed.
  deletion: u32,     // A letter was typed that the word doesn't have.
  replacement: u32,  // One letter was typed for another, and the table doesn't list the pair.
}

// An entry in the teacher's table: typing `typed` where the word has `meant` costs `cost`. It says
// nothing about typing `meant` for `typed`. Each side is one to four Unicode code points, which
// `Prices.from_entries` checks. The cost may be 0.
pub data Entry { typed: [u32], meant: [u32], cost: u32 }

// An entry of one letter for one, as `Prices.new` takes it.
pub data Substitution { typed: u32, meant: u32, cost: u32 }

// Why prices were refused. A number is a position in the table, counted from 0.
pub type PricesError =
  | free_edit                // An ordinary edit costs 0.
  | free_substitution(Size)  // Never given, since an entry may be free. Older callers name it.
  | same_letter(Size)        // This entry's two sides are the same.
  | conflict(Size)           // An earlier entry gives the same two sides another cost.
  | not_a_letter(Size)       // This entry has a surrogate, or a number above U+10FFFF.
  | empty_side(Size)         // This entry has a side with no letters.
  | long_side(Size)          // This entry has a side of more than four letters.

// An entry of the table may be free, but an ordinary edit may not.
pub type Price = Int where 0 <= it <= u32.max_value()
pub type OrdinaryPrice = Price where it >= 1

pub const longest_side = 4

pub type Side = List<Char> where 1 <= it.size <= longest_side

// An `Entry` with more than one letter on at least one side, once it has been checked.
pub data LongerEntry { typed: Side, meant: Side, price: Price }

// Checked prices, which any number of searches can share.
pub type Prices {
  pub readonly insertion: OrdinaryPrice,
  pub readonly deletion: OrdinaryPrice,
  pub readonly replacement: OrdinaryPrice,
  // The entries of one letter for one, by the letter that was typed and then the one that was
  // meant.
  pub readonly substitutions: Map<Char, Map<Char, Price>>,
  // The longer entries, by the last letter that was typed.
  pub readonly longer_entries: Map<Char, List<LongerEntry>>,
  // Typing one letter for another never costs less than this.
  pub readonly least_mistype: Price,
}
  claim @least_mistype <= @replacement
  claim every _, options in @substitutions {
    every _, price in options { @least_mistype <= price }
  }

spec fn is_letter(number: u32) -> Bool { number < 0xd800 or 0xdfff < number <= 0x10_ffff }

spec fn numbers_of(letters: [Char]) -> [u32] { letters.map(letter => u32(letter)) }

spec fn Entry.has_letters(self) -> Bool {
  (every number in @typed { is_letter(number) }) and every number in @meant { is_letter(number) }
}

spec fn Entry.has_empty_side(self) -> Bool { @typed.is_empty() or @meant.is_empty() }

spec fn Entry.has_long_side(self) -> Bool { @typed.size > 4 or @meant.size > 4 }

// It has two different sides of one to four letters.
spec fn Entry.is_sound(self) -> Bool {
  not @has_empty_side() and not @has_long_side() and @has_letters() and @typed != @meant
}

// Each entry is sound, and contradicts no other.
spec fn is_sound(entries: [Entry]) -> Bool {
  opaque
  every a in entries {
    a.is_sound() and every b in entries {
      if a.typed == b.typed and a.meant == b.meant { a.cost == b.cost }
    }
  }
}

spec fn Entry.is_longer(self) -> Bool { @typed.size > 1 or @meant.size > 1 }

spec fn Entry.gives(self, longer: LongerEntry) -> Bool {
  @is_longer()
    and @typed == numbers_of(longer.typed)
    and @meant == numbers_of(longer.meant)
    and @cost == longer.price
}

spec fn Prices.lists(self, entry: Entry) -> Bool {
  entry.is_sound()
    and if entry.is_longer() {
      any one in @longer_entries_ending(Char(entry.typed[entry.typed.size - 1])) {
        entry.gives(one)
      }
    } else {
      @listed(Char(entry.typed[0]), Char(entry.meant[0])) is some(price) and price == entry.cost
    }
}

// Each entry is listed at its cost, and nothing else is listed.
spec fn Prices.lists_exactly(self, entries: [Entry]) -> Bool {
  opaque
  (every entry in entries { @lists(entry) })
    and (every typed: Char {
      every meant: Char {
        if @listed(typed, meant) is not none {
          any entry in entries { entry.typed == [u32(typed)] and entry.meant == [u32(meant)] }
        }
      }
    })
    and every last: Char {
      every one in @longer_entries_ending(last) {
        one.typed.last() == last and any entry in entries { entry.gives(one) }
      }
    }
}

spec fn Prices.is_made_from(self, entries: [Entry]) -> Bool {
  is_sound(entries) and @lists_exactly(entries)
}

spec fn Costs.are_sound(self) -> Bool { @insertion > 0 and @deletion > 0 and @replacement > 0 }

spec fn Prices.charges(self, costs: Costs) -> Bool {
  @insertion == costs.insertion
    and @deletion == costs.deletion
    and @replacement == costs.replacement
}

// Whether this error says truly what's wrong. If it names an entry, that's the first bad one.
spec fn PricesError.describes(self, costs: Costs, entries: [Entry]) -> Bool {
  match self {
    :free_edit => costs.insertion == 0 or costs.deletion == 0 or costs.replacement == 0
    :free_substitution(_) => false
    :same_letter(at) => is_first_unsound(entries, at) and entries[at].typed == entries[at].meant
    :conflict(at) => is_first_unsound(entries, at) and entries[at].is_sound()
    :not_a_letter(at) => is_first_unsound(entries, at) and not entries[at].has_letters()
    :empty_side(at) => is_first_unsound(entries, at) and entries[at].has_empty_side()
    :long_side(at) => is_first_unsound(entries, at) and entries[at].has_long_side()
  }
}

spec fn is_first_unsound(entries: [Entry], at: Size) -> Bool {
  at < entries.size and is_sound(entries[..at]) and not is_sound(entries[..at + 1])
}

// Checks the prices, and keeps a copy of them.
export fn Prices.from_entries(costs: Costs, entries: [Entry]) -> Prices fails PricesError {
  claim succeeds == (costs.are_sound() and is_sound(entries))
  claim if succeeds { result.charges(costs) and result.lists_exactly(entries) }
  claim if fails error { error.describes(costs, entries) }

  var prices = Prices.ordinary(costs)
  for at, entry in entries {
    invariant prices.is_made_from(entries[..at])

    prices.add(at, entry)
  }

  prices
}

spec fn as_entries(substitutions: [Substitution]) -> [Entry] {
  substitutions.map(one => Entry { typed: [one.typed], meant: [one.meant], cost: one.cost })
}

// Does the same as `Prices.from_entries`, for a table whose entries are all of one letter for one.
export fn Prices.new(costs: Costs, entries: [Substitution]) -> Prices fails PricesError {
  claim succeeds == (costs.are_sound() and is_sound(as_entries(entries)))
  claim if succeeds {
    result.charges(costs) and result.lists_exactly(as_entries(entries))
  }

  claim if fails error { error.describes(costs, as_entries(entries)) }

  // This has a loop of its own because an Entry only borrows its sides. To call `from_entries`, it
  // would have to build one list of the sides and another of the entries, which takes a tenth
  // longer for a large table, and half as long again for a small one.
  var prices = Prices.ordinary(costs)
  for at, one in entries {
    invariant prices.is_made_from(as_entries(entries)[..at])

    prices.add(at, Entry { typed: [one.typed], meant: [one.meant], cost: one.cost })
  }

  prices
}

// Returns prices with an empty table.
fn Prices.ordinary(costs: Costs) -> Prices fails PricesError {
  insertion = OrdinaryPrice.of(costs.insertion) else fail :free_edit
  deletion = OrdinaryPrice.of(costs.deletion) else fail :free_edit
  replacement = OrdinaryPrice.of(costs.replacement) else fail :free_edit
  Prices {
    insertion,
    deletion,
    replacement,
    substitutions: Map(),
    longer_entries: Map(),
    least_mistype: replacement,
  }
}

// Checks the table's entry at the position `at`, and lists it.
inline fn Prices.add(edit self, at: Size, entry: Entry) fails PricesError {
  claim if succeeds { @adds(old self, entry) }
  claim if fails error { error.is_fault_of(old self, at, entry) }
  claim every entries: List<Entry> {
    if succeeds
        and at < entries.size
        and entries[at] == entry
        and (old self).is_made_from(entries[..at]) {
      @is_made_from(entries[..at + 1])
    }
  } by {
    table_grows(old self, self, entries, at)
  }

  if entry.typed.is_empty() or entry.meant.is_empty() { fail :empty_side(at) }
  if max(entry.typed.size, entry.meant.size) > longest_side { fail :long_side(at) }
  if not (are_letters(entry.typed) and are_letters(entry.meant)) { fail :not_a_letter(at) }
  if entry.typed == entry.meant { fail :same_letter(at) }

  price = Price(entry.cost)
  listed_price = if entry.typed.size == 1 and entry.meant.size == 1 {
    @add_substitution(Char(entry.typed[0]), Char(entry.meant[0]), price)
  } else {
    typed = entry.typed.map(number => Char(number))
    meant = entry.meant.map(number => Char(number))
    proof letters_keep_their_numbers(entry.typed, typed)
    proof letters_keep_their_numbers(entry.meant, meant)
    @add_longer_entry(LongerEntry { typed, meant, price })
  }

  if listed_price != price { fail :conflict(at) }
}

fn are_letters(numbers: [u32]) -> Bool { numbers.all(number => Char.of(number) is not none) }

// These two list an entry unless its sides are already listed, and return the price of those sides.
fn Prices.add_substitution(edit self, typed: Char, meant: Char, price: Price) -> Price {
  @least_mistype = min(@least_mistype, price)
  @substitutions.get_or_insert(typed, Map()).get_or_insert(meant, price)
}

fn Prices.add_longer_entry(edit self, new: LongerEntry) -> Price {
  spec key = new.typed[new.typed.size - 1]
  spec before = (old self).longer_entries_ending(key)

  claim identical(self, Prices { ..old self, longer_entries: @longer_entries })
  claim every other: Char {
    other == key or @longer_entries_ending(other) == (old self).longer_entries_ending(other)
  }

  claim if any one in before { one.typed == new.typed and one.meant == new.meant } {
    @longer_entries_ending(key) == before and any one in before {
      one.typed == new.typed and one.meant == new.meant and one.price == result
    }
  } else {
    @longer_entries_ending(key) == before + [new] and result == new.price
  }

  last = new.typed[new.typed.size - 1]
  for one in @longer_entries_ending(last) {
    if one.typed == new.typed and one.meant == new.meant { return one.price }
  }

  @longer_entries.get_or_insert(last, []).push(new)
  new.price
}

// Returns the longer entries whose typed side ends with this letter.
pub fn Prices.longer_entries_ending(self, letter: Char) -> [LongerEntry] {
  @longer_entries.get(letter) else return []
}

// Returns the teacher's price for a substitution, if the table has it.
pub fn Prices.listed(self, typed: Char, meant: Char) -> Price? {
  options = try @substitutions.get(typed)
  try options.get(meant)
}

// Returns the cost of typing one letter where the word has another, or 0 if they're the same.
pub fn Prices.of_typing(self, typed: Char, meant: Char) -> Int {
  claim if typed == meant { result == 0 } else { result >= @least_mistype }
  claim if typed != meant and @listed(typed, meant) is some(price) { result == price }
  claim if typed != meant and @listed(typed, meant) is none { result == @replacement }

  if typed == meant { 0 } else { @listed(typed, meant) else @replacement }
}
