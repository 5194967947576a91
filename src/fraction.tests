test "a share is exact, even where it only just rounds up, and on both sides of the limit" (
  numerator: Numerator,
  large: Denominator,
  shift: u8,
  amount: Int,
) {
  denominator = max(large >> (shift % 40), numerator)
  fraction = Fraction(numerator, denominator)
  limit = Int(min(fraction.exact_limit, 1 << 43))
  for middle in [0, amount >> 20, limit, limit.round_down(denominator)] {
    for near in middle - 2..=middle + 2 {
      expect fraction.share_of(near) == (max(near, 0) * numerator).ceil_div(denominator)
    }
  }
}
