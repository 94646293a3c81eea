// A set of small numbers, with a bit for each. The searches keep sheds and pairs of treadles in
// them.

pub const capacity = 128

pub type Bits { high: u64, low: u64 }

pub Bits is Equal, Ordered

pub spec fn Bits.holds(self, at: Int) -> Bool { has_bit(@low, at) or has_bit(@high, at - 64) }

// Lists the numbers from the lowest up.
pub spec fn Bits.members(self) -> [Int] {
  opaque

  claim result.size == @low.count_ones() + @high.count_ones()
  claim every at in result { 0 <= at < capacity and @holds(at) }
  claim every at in 0..capacity {
    if @holds(at) { result.has(at) }
  }

  claim every b in 0..result.size {
    every a in 0..b { result[a] < result[b] }
  }

  ones_of(@low) + ones_of(@high).map(at => at + 64)
}

pub proof fn members_are_in_range(bits: Bits) {
  claim bits.members() == range_list(0, capacity).filter(at => bits.holds(at))

  prove every at in bits.members() { range_list(0, capacity)[at] == at }

  same_members_sorted(
    bits.members(),
    range_list(0, capacity).filter(at => bits.holds(at)),
    (a, b) => a < b,
  )
}

// Has the index of each flag that's true.
pub fn Bits.of(flags: [Bool]) -> Bits {
  proved require flags.size <= capacity
  claim never panics
  claim every at in 0..capacity { result.holds(at) == (at < flags.size and flags[at]) }

  half = min(flags.size, 64)
  Bits { low: word_of(flags[..half]), high: word_of(flags[half..]) }
}

pub fn Bits.below(count: Size) -> Bits {
  proved require count <= capacity
  claim every at in 0..capacity { result.holds(at) == (at < count) }

  Bits.of(List.filled(count, true))
}

pub fn Bits.has(self, at: Size) -> Bool {
  require at < capacity
  claim result == @holds(at)

  (if at < 64 { @low >> at } else { @high >> (at - 64) }) & 1 == 1
}

pub fn Bits.size(self) -> Size {
  claim result == @members().size and result <= capacity

  @low.count_ones() + @high.count_ones()
}

pub fn Bits.is_empty(self) -> Bool {
  claim result == (@members().size == 0)
  claim result == every at in 0..capacity { not @holds(at) }

  @low | @high == 0
}

// Has a bit for each of the numbers below 64.
pub fn Bits.first_word(self) -> u64 {
  claim every at in 0..64 { has_bit(result, at) == @holds(at) }

  @low
}

pub fn Bits.union(self, other: Bits) -> Bits {
  claim every at in 0..capacity { result.holds(at) == (@holds(at) or other.holds(at)) }

  Bits { low: @low | other.low, high: @high | other.high }
}

pub fn Bits.intersection(self, other: Bits) -> Bits {
  claim every at in 0..capacity { result.holds(at) == (@holds(at) and other.holds(at)) }

  Bits { low: @low & other.low, high: @high & other.high }
}

pub fn Bits.difference(self, other: Bits) -> Bits {
  claim every at in 0..capacity { result.holds(at) == (@holds(at) and not other.holds(at)) }

  Bits { low: @low & ~other.low, high: @high & ~other.high }
}

// Removes the lowest number, and returns it.
pub fn Bits.pop_lowest(edit self) -> Size? {
  claim never panics
  claim (result is none) == ((old self).members().size == 0)
  claim if result is some(lowest) { lowest == (old self).members()[0] }
  claim @members() == (old self).members()[min(1, (old self).members().size)..]

  if @low != 0 {
    lowest = @low.trailing_zeros()
    @low &= @low - 1
    return lowest
  }

  if @high == 0 { return none }
  lowest = 64 + @high.trailing_zeros()
  @high &= @high - 1
  lowest
}

fn word_of(flags: [Bool]) -> u64 {
  proved require flags.size <= 64
  claim never panics
  claim every at in 0..64 { has_bit(result, at) == (at < flags.size and flags[at]) }

  var word: u64 = 0
  for at, flag in flags {
    word |= if flag { u64(1) <<% at } else { 0 }
  }

  word
}

// Lists the bits that are set, from the lowest up.
pub spec fn ones_of(word: u64) -> [Int] {
  claim result.size == word.count_ones() and (word == 0) == (result.size == 0)
  claim every at in result { has_bit(word, at) }
  claim every at in 0..64 {
    if has_bit(word, at) { result.has(at) }
  }

  claim every b in 0..result.size {
    every a in 0..b { result[a] < result[b] }
  }

  decreases word

  if word == 0 { return [] }
  [word.trailing_zeros()] + ones_of(word & (word - 1))
}
