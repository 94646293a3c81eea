// Keeps the largest sums that can be made from a few of some values.

// `sums[n]` is the largest sum of up to n of the values so far. Each value is a Size, so
// the claim shows that no sum overflows.
pub type Totals { pub readonly sums: List<Int> }
  claim @sums.size <= 128 and every n, sum in @sums { 0 <= sum <= n * Size.largest() }

// A Size goes up to 2^56, so a sum of 128 values could overflow an Int.
pub fn Totals.new(most: Size) -> Totals {
  proved require most < 128
  claim result.sums.size == most + 1 and result.covers(0, 0)

  Totals { sums: List.filled(most + 1, 0) }
}

// The sums are large enough for `count` values that add up to `total`.
pub spec fn Totals.covers(self, count: Int, total: Int) -> Bool {
  count >= 0 and every n, sum in @sums {
    if count <= n { total <= sum }
  }
}

pub fn Totals.consider(edit self, value: Size) {
  claim never panics
  claim @sums.size == (old @sums).size
  claim every n, sum in @sums {
    sum >= (old @sums)[n] and (n == 0 or sum >= (old @sums)[n - 1] + value)
  }

  for n in reverse 1..@sums.size {
    // Going down, each sum builds on one that lacks the value, so the value is never counted twice.
    invariant @sums.size == (old @sums).size and every at, sum in @sums {
      sum
        == if at < n or at == 0 {
          (old @sums)[at]
        } else {
          max((old @sums)[at], (old @sums)[at - 1] + value)
        }
    }

    @sums[n] = max(@sums[n], @sums[n - 1] + value)
  }
}
