// How unlikely a path is. Doubts add up along a path, where a product of a long line's scores
// would round to zero.
//
// Only the logarithms of primes are rounded, and any other is the sum of its prime factors'. So
// equal products have exactly equal doubts, whatever their factors are and whatever their order.

// A logarithm of 1. A sum of 2^32 scores' logarithms still fits in an i128.
const unit: i128 = 0x100_0000_0000_0000_0000_0000

// A score of 1, in ten-thousandths.
const certain = 10_000

pub const highest_log: i128 = 10 * unit

// The lower is the likelier. The fields are compared in this order, so one more score of 0
// outweighs any number of others.
pub data Doubt {
  zeros: Int = 0,  // How many of the scores are 0.
  log: i128 = 0,   // Minus the logarithm of the product of the others.
}

pub Doubt is Ordered

type ScoreLog = i128 where 0 <= it <= highest_log

// These begin at a score of 0.0001.
const score_logs: List<ScoreLog> = list_logs()

pub fn of_score(ten_thousandths: Int) -> Doubt {
  require 0 <= ten_thousandths <= certain

  if ten_thousandths == 0 { return Doubt { zeros: 1 } }
  Doubt { log: score_logs[ten_thousandths - 1] }
}

pub fn Doubt.plus(self, other: Doubt) -> Doubt {
  Doubt { zeros: @zeros + other.zeros, log: @log + other.log }
}

// Returns the product of the scores.
pub fn Doubt.likelihood(self) -> F64 {
  if @zeros > 0 { 0.0 } else { (-F64(@log) / F64(unit)).exp() }
}

fn list_logs() -> List<ScoreLog> {
  var logs: List<i128> = [0, 0]  // The first is never read, since 0 has no logarithm.
  for n in 2..=certain {
    factor = least_factor(n)
    logs.push(
      if factor < n { logs[factor] + logs[n / factor] } else { logs[n - 1] + log_of_step(n) }
    )
  }

  logs[1..].map(log => ScoreLog(logs[certain] - log))
}

fn least_factor(n: Int) -> Int {
  for factor in 2..=n.isqrt() {
    if n % factor == 0 { return factor }
  }

  n
}

// Returns ln(n) - ln(n - 1), which is 2 (1/x + 1/3x^3 + 1/5x^5 + ...) for x = 2n - 1.
fn log_of_step(n: Int) -> i128 {
  x = 2 * n - 1
  var sum: i128 = 0, power = 2 * unit / x, odd = 1
  while power > 0 {
    sum += power / odd
    power /= x * x
    odd += 2
  }

  sum
}

// ## Doubts in claims, where a sum has no limit

pub spec data Total { zeros: Int, log: Int }

pub spec fn Doubt.total(self) -> Total { Total { zeros: @zeros, log: @log } }

pub spec fn Total.plus(self, other: Total) -> Total {
  Total { zeros: @zeros + other.zeros, log: @log + other.log }
}

// Fewer scores of 0 are likelier, whatever the other scores are.
pub spec fn Total.is_at_most(self, other: Total) -> Bool {
  if @zeros != other.zeros { @zeros < other.zeros } else { @log <= other.log }
}
