// What each edit costs: three ordinary prices, and a teacher's table of substitutions.

// The prices of ordinary edits, which turn what was typed into a word. Each has to be at least 1.
pub data Costs {
  insertion: u32,    // The word has a letter that wasn't typed.
  deletion: u32,     // A letter was typed that the word doesn't have.
  replacement: u32,  // One letter was typed for another, and the table doesn't list the pair.
}

// An entry in the teacher's table: typing `typed` where the word has `meant` costs `cost`. It says
// nothing about typing `meant` for `typed`. Each letter is a Unicode code point, which `Prices.new`
// checks.
pub data Substitution { typed: u32, meant: u32, cost: u32 }

// Why prices were refused. A number is a position in the table, counted from 0.
pub type PricesError =
  | free_edit  // An ordinary edit costs 0, so another word could tie with an exact match.
  | free_substitution(Size)  // This entry costs 0.
  | same_letter(Size)  // This entry substitutes a letter for itself.
  | conflict(Size)  // An earlier entry gives the same substitution another cost.
  | not_a_letter(Size)  // This entry has a surrogate, or a number above U+10FFFF.

pub type Price = Int where 1 <= it <= u32.max_value()

// Checked prices, which any number of searches can share.
pub type Prices {
  pub readonly insertion: Price,
  pub readonly deletion: Price,
  pub readonly replacement: Price,
  // The teacher's prices, by the letter that was typed and then the one that was meant.
  pub readonly substitutions: Map<Char, Map<Char, Price>>,
}

spec fn is_letter(number: u32) -> Bool { number < 0xd800 or 0xdfff < number <= 0x10_ffff }

spec fn Substitution.has_letters(self) -> Bool { is_letter(@typed) and is_letter(@meant) }

// Each entry has two different letters, isn't free, and contradicts no other.
spec fn is_sound(entries: [Substitution]) -> Bool {
  every a in entries {
    a.has_letters() and a.cost > 0 and a.typed != a.meant and every b in entries {
      if a.typed == b.typed and a.meant == b.meant { a.cost == b.cost }
    }
  }
}

// Each entry is listed at its cost, and nothing else is listed.
spec fn Prices.lists_exactly(self, entries: [Substitution]) -> Bool {
  (every entry in entries {
    entry.has_letters()
      and @listed(Char(entry.typed), Char(entry.meant)) is some(price)
      and price == entry.cost
  })
    and every typed: Char {
      every meant: Char {
        if @listed(typed, meant) is not none {
          any entry in entries { entry.typed == u32(typed) and entry.meant == u32(meant) }
        }
      }
    }
}

// Whether this error says truly what's wrong. If it names an entry, that's the first bad one.
spec fn PricesError.describes(self, costs: Costs, entries: [Substitution]) -> Bool {
  match self {
    :free_edit => costs.insertion == 0 or costs.deletion == 0 or costs.replacement == 0
    :free_substitution(at) => is_first_unsound(entries, at) and entries[at].cost == 0
    :same_letter(at) => is_first_unsound(entries, at) and entries[at].typed == entries[at].meant
    :conflict(at) => is_first_unsound(entries, at)
      and entries[at].has_letters()
      and entries[at].cost > 0
      and entries[at].typed != entries[at].meant
    :not_a_letter(at) => is_first_unsound(entries, at) and not entries[at].has_letters()
  }
}

spec fn is_first_unsound(entries: [Substitution], at: Size) -> Bool {
  at < entries.size and is_sound(entries[..at]) and not is_sound(entries[..at + 1])
}

// Checks the prices, and keeps a copy of them.
export fn Prices.new(costs: Costs, entries: [Substitution]) -> Prices fails PricesError {
  claim succeeds
    == (costs.insertion > 0 and costs.deletion > 0 and costs.replacement > 0 and is_sound(entries))
  claim if succeeds {
    result.insertion == costs.insertion
      and result.deletion == costs.deletion
      and result.replacement == costs.replacement
  }

  claim if succeeds { result.lists_exactly(entries) }
  claim if fails error { error.describes(costs, entries) }

  insertion = Price.of(costs.insertion) else fail :free_edit
  deletion = Price.of(costs.deletion) else fail :free_edit
  replacement = Price.of(costs.replacement) else fail :free_edit

  var prices = Prices { insertion, deletion, replacement, substitutions: Map() }
  for at, entry in entries {
    invariant is_sound(entries[..at]) and prices.lists_exactly(entries[..at])

    typed = Char.of(entry.typed) else fail :not_a_letter(at)
    meant = Char.of(entry.meant) else fail :not_a_letter(at)
    price = Price.of(entry.cost) else fail :free_substitution(at)
    if typed == meant { fail :same_letter(at) }
    if prices.listed(typed, meant) is some(earlier) and earlier != price { fail :conflict(at) }

    prices.substitutions.get_or_insert(typed, Map()).put(meant, price)
  }

  prices
}

// Returns the teacher's price for a substitution, if the table has it.
pub fn Prices.listed(self, typed: Char, meant: Char) -> Price? {
  options = try @substitutions.get(typed)
  try options.get(meant)
}

// Returns the cost of typing one letter where the word has another, or 0 if they're the same.
pub fn Prices.of_typing(self, typed: Char, meant: Char) -> Int {
  claim (result == 0) == (typed == meant)
  claim if typed != meant and @listed(typed, meant) is some(price) { result == price }
  claim if typed != meant and @listed(typed, meant) is none { result == @replacement }

  if typed == meant { 0 } else { @listed(typed, meant) else @replacement }
}
