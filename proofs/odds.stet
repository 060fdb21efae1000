// Proves that k / p tries are enough. Claims use integers, so each fraction is cross-multiplied.

part of odds

// Bernoulli's inequality: (1 - x)^n >= 1 - n x, where x is part / whole.
proof fn power_at_least(part: Int, whole: Int, n: Int) {
  require 0 <= part <= whole, n >= 0
  claim (whole - part).power(n) * whole >= whole.power(n) * (whole - n * part)
  decreases n

  if n > 0 { power_at_least(part, whole, n - 1) }
}

// (1 - x)^n <= 1 / (1 + n x), where x is part / whole.
proof fn power_at_most(part: Int, whole: Int, n: Int) {
  require 0 <= part <= whole, n >= 0
  claim (whole - part).power(n) * (whole + n * part) <= whole.power(n) * whole
  decreases n

  if n > 0 { power_at_most(part, whole, n - 1) }
}

// If a / b <= c / d, then the same goes for their powers.
proof fn ratio_power(a: Int, b: Int, c: Int, d: Int, n: Int) {
  require 0 <= a * d <= c * b
  claim a.power(n) * d.power(n) <= c.power(n) * b.power(n)

  power_grows_with_base(a * d, c * b, n)
  power_of_product(a, d, n)
}

// With p = winners / patterns and n tries, for any m:
// (1 - p)^n <= (1 - p / m)^(m n) <= (1 + n p / m)^-m <= (1 + k / m)^-m.
proof fn all_lost_at_most(winners: Int, patterns: Int, n: Int, m: Int, k: Int) {
  require 1 <= winners <= patterns, n >= 1, m >= 1, k >= 1, n * winners >= k * patterns
  claim (patterns - winners).power(n) * (m + k).power(m) <= m.power(m) * patterns.power(n)

  // These make 1 - p = losers / patterns, and 1 - p / m = rest / whole.
  losers = patterns - winners
  whole = m * patterns
  rest = whole - winners

  // The first step is 1 - p <= (1 - p / m)^m, raised to the power n.
  power_at_least(winners, whole, m)
  ratio_power(losers, patterns, rest.power(m), whole.power(m), n)

  // The others are (1 - p / m)^n <= m / (m + k), raised to the power m.
  power_at_most(winners, whole, n)
  ratio_power(rest.power(n), whole.power(n), m, m + k, m)

  power_of_power(rest, m, n)
}

// If b / a is over 2, then (b / a)^n is over 2^n.
proof fn doubles_each_time(a: Int, b: Int, n: Int) {
  require 0 < 2 * a < b, n >= 1
  claim a.power(n) * Int(2).power(n) < b.power(n)

  power_of_product(2, a, n)
  power_grows_with_base(2 * a, b, n - 1)
}

// With m = 32 e, if (1 + k / m)^32 is over 2, then (1 + k / m)^m is over 2^e.
proof fn seldom_all_lost(winners: Int, patterns: Int, tries: Int, k: Int, e: Int) {
  require 1 <= winners <= patterns, k >= 1, tries * winners >= k * patterns
  require e >= 1, 2 * (32 * e).power(32) < (32 * e + k).power(32)
  claim is_almost_sure(winners, patterns, tries, e)

  m = 32 * e
  all_lost_at_most(winners, patterns, tries, m, k)
  doubles_each_time(m.power(32), (m + k).power(32), e)
  power_of_power(m, 32, e)
  power_of_power(m + k, 32, e)
}
