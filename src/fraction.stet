// Takes the same fraction of many amounts, exactly, and usually without dividing.

pub type Numerator = Int where 1 <= it <= 1 << 16
pub type Denominator = Int where 1 <= it <= 1 << 40

pub type Fraction {
  pub readonly numerator: Numerator,
  pub readonly denominator: Denominator,
  // A little less than the fraction, in 2^64ths.
  multiplier: u64,
  // Up to this amount, what `multiplier` leaves out adds up to no more than 1 / `denominator`.
  exact_limit: u64,
}
  claim @numerator <= @denominator
  claim Int(@multiplier) == Int(u64.max_value()) / @denominator * @numerator
  claim Int(@exact_limit) == Int(u64.max_value()) / @denominator / @numerator

pub inline fn Fraction.new(numerator: Numerator, denominator: Denominator) -> Fraction {
  require numerator <= denominator

  reciprocal = u64.max_value() / u64(denominator)
  Fraction {
    numerator,
    denominator,
    multiplier: reciprocal * u64(numerator),
    exact_limit: reciprocal / u64(numerator),
  }
}

// This fraction of the amount, rounded up. A negative amount counts as 0.
pub inline fn Fraction.share_of(self, amount: Int) -> Int {
  claim result == (max(amount, 0) * @numerator).ceil_div(@denominator)
  claim 0 <= result <= max(amount, 0)

  if amount <= 0 { return 0 }
  if u64(amount) <= @exact_limit {
    spec reciprocal = Int(u64.max_value()) / @denominator
    proof short_reciprocal_is_exact(amount * @numerator, @denominator, reciprocal)

    // This never wraps. It's written this way to keep guards out of the stretches.
    return Int.wrap(u64(amount).mul_high(@multiplier)) +% 1
  }

  (amount * @numerator - 1) / @denominator + 1
}

proof fn short_reciprocal_is_exact(number: Int, divisor: Int, reciprocal: Int) {
  spec word = Int(u64.max_value()) + 1

  require divisor >= 1, reciprocal == (word - 1) / divisor, 1 <= number <= reciprocal

  claim number * reciprocal / word + 1 == number.ceil_div(divisor)

  spec quotient = (number - 1) / divisor
  spec product = divisor * reciprocal
  prove word - divisor <= product < word
  prove quotient * product + reciprocal <= number * reciprocal <= (quotient + 1) * product
}
