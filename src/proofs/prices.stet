part of prices

proof fn letters_keep_their_numbers(numbers: [u32], letters: [Char]) {
  require letters.size == numbers.size, every at, letter in letters { u32(letter) == numbers[at] }
  claim numbers_of(letters) == numbers
  claim every other: List<Char> { (numbers_of(other) == numbers) == (other == letters) }
}

// The entry's sides are listed at some other cost.
spec fn Prices.contradicts(self, entry: Entry) -> Bool {
  entry.is_sound()
    and if entry.is_longer() {
      any one in @longer_entries_ending(Char(entry.typed[entry.typed.size - 1])) {
        entry.typed == numbers_of(one.typed)
          and entry.meant == numbers_of(one.meant)
          and entry.cost != one.price
      }
    } else {
      @listed(Char(entry.typed[0]), Char(entry.meant[0])) is some(price) and price != entry.cost
    }
}

// Whether this error says truly why an entry can't be added to these prices.
spec fn PricesError.is_fault_of(self, prices: Prices, at: Size, entry: Entry) -> Bool {
  match self {
    :free_edit | :free_substitution(_) => false
    :same_letter(named) => named == at and entry.typed == entry.meant
    :conflict(named) => named == at and prices.contradicts(entry)
    :not_a_letter(named) => named == at and not entry.has_letters()
    :empty_side(named) => named == at and entry.has_empty_side()
    :long_side(named) => named == at and entry.has_long_side()
  }
}

// These are the earlier prices with one more entry, which they either had or didn't contradict.
spec fn Prices.adds(self, earlier: Prices, entry: Entry) -> Bool {
  @insertion == earlier.insertion
    and @deletion == earlier.deletion
    and @replacement == earlier.replacement
    and @lists(entry)
    and (earlier.lists(entry) or not earlier.contradicts(entry))
    and (every typed: Char {
      every meant: Char {
        @listed(typed, meant) == earlier.listed(typed, meant)
          or (earlier.listed(typed, meant) is none
            and entry.typed == [u32(typed)]
            and entry.meant == [u32(meant)])
      }
    })
    and (every last: Char {
      every one in earlier.longer_entries_ending(last) { @longer_entries_ending(last).has(one) }
    })
    and every last: Char {
      every one in @longer_entries_ending(last) {
        earlier.longer_entries_ending(last).has(one)
          or (one.typed.last() == last and entry.gives(one))
      }
    }
}

proof fn table_grows(earlier: Prices, later: Prices, entries: [Entry], at: Size) {
  require at < entries.size, is_sound(entries[..at]), earlier.lists_exactly(entries[..at])
  require later.adds(earlier, entries[at])
  claim is_sound(entries[..at + 1]) and later.lists_exactly(entries[..at + 1])
}
