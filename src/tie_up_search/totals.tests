test "each sum is that of the largest values" (values: List<u16>) {
  var totals = Totals(5)
  for value in values { totals.consider(value) }
  expect totals.sums == List.filled_by(6, n => values.sorted().last_items(n).sum(each => Int(each)))
}
