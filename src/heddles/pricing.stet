// Puts prices on a loom's free shafts, to show the search where not to look. However the shafts are
// shared out, each load pays at least the price of its cheapest choice. So if those add up to more
// than all the shafts are worth, there's no way to share them.
//
// That's true of any prices. The auction that chooses them only decides how soon the search ends.
import ./spreading { HeddleCount }

const highest_price = 1_000_000_000_000
const opening_price_per_heddle = 100_000.0

// These were tuned on looms like those in test/looms.sh. Each round of the auction moves the prices
// by a smaller step, and partly in the same direction as the round before.
const auction_rounds = 500
const first_step = 0.1  // as a share of the average price
const step_decay = 0.988
const momentum = 0.9

pub type Price = Int where 0 <= it <= highest_price

pub type Prices {
  by_size: Map<HeddleCount, Price>,
  by_need: List<Price>,  // the least that each number of heddles can cost, from 0 up
}
  claim is_least(@by_need, @by_size)

// A need of 0 is free, and no need costs more than it would by starting with any one shaft.
spec fn is_least(by_need: [Price], by_size: Map<HeddleCount, Price>) -> Bool {
  by_need.size > 0 and by_need[0] == 0 and every need, cost in by_need {
    every size, price in by_size { cost <= price + by_need[max(need - size, 0)] }
  }
}

// Works out the least cost of each need up to `most`, as if every size came in any number.
fn Prices.new(take by_size: Map<HeddleCount, Price>, most: Size) -> Prices {
  var by_need: List<Price> = [0]
  for need in 1..most + 1 {
    var least: Price = highest_price
    for size, price in by_size {
      if size > 0 { least = min(least, price + by_need[max(need - size, 0)]) }
    }

    by_need.push(least)
  }

  Prices { by_size, by_need }
}

// A size that wasn't in the auction is never a bargain.
pub fn Prices.of_shaft(self, size: HeddleCount) -> Price { @by_size.get(size) else highest_price }

// No shafts with this many heddles between them cost less. It's 0 for a need that wasn't priced.
pub fn Prices.of_need(self, need: Int) -> Price {
  claim result == @least_for(need)

  @by_need.get(need) else 0
}

// The same for proofs, whose numbers have no limit.
pub spec fn Prices.least_for(self, need: Int) -> Int {
  if 0 <= need < @by_need.size { @by_need[need] } else { 0 }
}

// The least that a need can cost, if one of the shafts that meet it has this size.
pub fn Prices.of_need_with(self, need: Int, size: HeddleCount) -> Int {
  require need >= 0

  @of_shaft(size) + @of_need(need - size)
}

pub proof fn no_shaft_is_a_bargain(prices: Prices, need: Int, size: HeddleCount) {
  claim prices.least_for(need) <= prices.of_shaft(size) + prices.least_for(need - size)
  claim if need <= 0 { prices.least_for(need) == 0 }
}

// Returns the sizes of the shafts that meet a need most cheaply.
fn Prices.cheapest_for(self, need: Size) -> List<HeddleCount> {
  sizes = @by_size.keys().filter(size => size > 0)
  var bought = List<HeddleCount>(), left = need
  while left > 0 {
    decreases left

    size = sizes.min_by(each => @of_need_with(left, each)) else break
    bought.push(size)
    left = max(left - size, 0)
  }

  bought
}

// All the free shafts of one size.
data Lot {
  size: HeddleCount,
  supply: F64,
  price: F64,
  demand: F64 = 0.0,
  trend: F64 = 0.0,  // how far demand has been above supply in the last few rounds
}

fn Lot.whole_price(self) -> Price { @price.to_int_clamped(0, highest_price) }

// Looks for prices at which the needs cost more than the shafts are worth, and returns the closest
// that it comes. Each round raises the sizes that too many needs want, and lowers the others.
pub fn auction(sizes: [HeddleCount], needs: [Size]) -> Prices {
  claim terminates
  claim never panics

  var lots = Set.of(sizes).keys().map(size => Lot {
    size,
    supply: F64(sizes.count(other => other == size)),
    price: F64(size) * opening_price_per_heddle,
  })

  var best = Prices(Map(), 0), best_ratio = -1.0, step = first_step
  for _ in 0..auction_rounds {
    prices = Prices(Map.of(lots, lot => (lot.size, lot.whole_price())), needs.max() else 0)
    wanted = needs.flat_map(need => prices.cheapest_for(need))
    for edit lot in lots { lot.demand = F64(wanted.count(size => size == lot.size)) }

    worth = lots.sum(lot => lot.supply * F64(lot.whole_price()))
    ratio = needs.sum(need => F64(prices.of_need(need))) / worth
    if ratio > best_ratio { (best, best_ratio) = (prices, ratio) }
    if ratio > 1.0 or lots.all(lot => lot.demand <= lot.supply) { break }

    for edit lot in lots {
      lot.trend = momentum * lot.trend + (1.0 - momentum) * (lot.demand - lot.supply * ratio)
    }

    scale = step * worth / F64(sizes.size) / lots.sum(lot => lot.trend * lot.trend).sqrt()
    for edit lot in lots { lot.price = max(lot.price + scale * lot.trend, 0.0) }
    step *= step_decay
  }

  best
}
