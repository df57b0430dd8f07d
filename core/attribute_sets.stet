// Sets of attributes, by their numbers. Unlike a BitSet, one allocates nothing for the first 64.

pub type AttributeSet { low: u64 = 0, high: List<u64> = [] }

pub fn AttributeSet.new() -> AttributeSet { AttributeSet {} }

pub fn AttributeSet.of(attributes: [Size]) -> AttributeSet {
  var set = AttributeSet {}
  for attribute in attributes { set.add(attribute) }
  set
}

pub inline fn AttributeSet.has(self, attribute: Size) -> Bool {
  word = if attribute < 64 { @low } else { @high.get(attribute / 64 - 1) else 0 }
  word & bit_of(attribute) != 0
}

pub inline fn AttributeSet.has_all(self, other: AttributeSet) -> Bool {
  if other.low & ~@low != 0 { return false }
  for i, word in other.high {
    if word & ~(@high.get(i) else 0) != 0 { return false }
  }

  true
}

pub fn AttributeSet.add(edit self, attribute: Size) {
  @high.grow_to(attribute / 64, 0)
  @word(attribute) |= bit_of(attribute)
}

pub inline fn AttributeSet.add_all(edit self, other: AttributeSet) {
  @low |= other.low
  for i, word in other.high {
    if i == @high.size { @high.push(word) } else { @high[i] |= word }
  }
}

// Returns whether the set had it.
pub fn AttributeSet.remove(edit self, attribute: Size) -> Bool {
  if not @has(attribute) { return false }
  @word(attribute) ^= bit_of(attribute)

  // This keeps sets with the same attributes equal.
  while @high.last() == 0 { _ = @high.pop() }
  true
}

pub inline fn AttributeSet.iter(self) -> Attributes { Attributes { word: @low, high: @high } }

// A set's attributes, from the lowest.
pub type Attributes { word: u64, high: [u64], words_done: Size = 0 }

pub Attributes is Iterator {
  inline fn next(edit self) -> Size? {
    while @word == 0 {
      @word = try @high.get(@words_done)
      @words_done += 1
    }

    attribute = 64 * @words_done + @word.trailing_zeros()
    @word &= @word - 1
    Size(attribute)
  }
}

fn AttributeSet.word(self, attribute: Size) -> edit u64 {
  if attribute < 64 { @low } else { @high[attribute / 64 - 1] }
}

fn bit_of(attribute: Size) -> u64 { u64(1) << (attribute % 64) }
