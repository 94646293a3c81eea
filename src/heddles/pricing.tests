// Says whether the auction shows that the needs cost more than the shafts are worth.
fn is_priced_out(sizes: [HeddleCount], needs: [Size]) -> Bool {
  prices = auction(sizes, needs)
  needs.sum(need => Int(prices.of_need(need))) > sizes.sum(size => Int(prices.of_shaft(size)))
}

test "a need costs what its cheapest shafts do, even if they have heddles over" {
  prices = Prices(Map.of_pairs([(0, 0), (2, 3), (5, 6)]), 7)
  expect List.filled_by(8, need => Int(prices.of_need(need))) == [0, 3, 3, 6, 6, 6, 9, 9]
  expect prices.cheapest_for(7).sorted() == [2, 5]
}

test "odd needs can't use the last heddle of even shafts" {
  expect is_priced_out([40, 30, 20, 10], [51, 49])
  expect not is_priced_out([40, 30, 20, 10], [50, 50])
}

test "the price rises on a shaft that every need wants" {
  // Two shafts each would do, but only if one of them is the large one.
  expect is_priced_out([60, 45, 45, 45], [95, 95])
}

test "shafts with no heddles are worth nothing, and don't hide a shortage" {
  expect is_priced_out([60, 45, 45, 45, 0, 0], [95, 95])
  expect is_priced_out([0], [1])
}
