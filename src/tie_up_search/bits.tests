type Member = Int where 0 <= it < capacity

fn bits_of(numbers: [Member]) -> Bits { Bits.of(List.filled_by(capacity, at => numbers.has(at))) }

fn listed(take bits: Bits) -> List<Member> {
  var numbers = List<Member>()
  while bits.pop_lowest() is some(lowest) { numbers.push(lowest) }
  numbers
}

test "it agrees with a Set" (a: List<Member>, b: List<Member>) {
  (one, other) = (bits_of(a), bits_of(b))
  expect one.size() == Set.of(a).size and one.is_empty() == a.is_empty()
  expect b.all(number => one.has(number) == a.has(number))
  expect listed(one.union(other)) == Set.of(a + b).keys().sorted()
  expect listed(one.intersection(other)) == Set.of(a).intersection(Set.of(b)).keys().sorted()
  expect listed(one.difference(other)) == Set.of(a).difference(Set.of(b)).keys().sorted()
}
