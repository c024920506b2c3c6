// How unlikely a reading is: minus the logarithm of its likelihood, as a whole number. Doubts add
// up along a path, where a product of a long line's scores would round to zero.
//
// Only the logarithms of primes are rounded, and any other is the sum of its prime factors'. So
// equal products have exactly equal doubts, whatever their factors are and whatever their order.

// A logarithm of 1. A sum of 2^32 doubts still fits in an i128.
const unit: i128 = 0x100_0000_0000_0000_0000_0000

// A score of 1, in ten-thousandths.
const certain = 10_000

pub const highest: i128 = 10 * unit

// The doubt of one choice.
pub type Doubt = i128 where 0 <= it <= highest

const by_score: List<Doubt> = list_doubts()

pub fn of_score(ten_thousandths: Int) -> Doubt {
  require 0 <= ten_thousandths <= certain

  by_score[ten_thousandths]
}

// Returns the product of the scores whose doubts have this sum.
pub fn likelihood(sum: i128) -> F64 { (-F64(sum) / F64(unit)).exp() }

fn list_doubts() -> List<Doubt> {
  // A score of 0 counts as half the least other score, or it would hide the rest of its path.
  var logs: List<i128> = [-log_of_step(2), 0]
  for n in 2..=certain {
    factor = least_factor(n)
    logs.push(
      if factor < n { logs[factor] + logs[n / factor] } else { logs[n - 1] + log_of_step(n) }
    )
  }

  logs.map(log => Doubt(logs[certain] - log))
}

fn least_factor(n: Int) -> Int {
  for factor in 2..=n.isqrt() {
    if n % factor == 0 { return factor }
  }

  n
}

// Returns ln(n) - ln(n - 1), which is 2 (1/x + 1/3x^3 + 1/5x^5 + ...) for x = 2n - 1.
fn log_of_step(n: Int) -> i128 {
  x = 2 * n - 1
  var sum: i128 = 0, power = 2 * unit / x, odd = 1
  while power > 0 {
    sum += power / odd
    power /= x * x
    odd += 2
  }

  sum
}
