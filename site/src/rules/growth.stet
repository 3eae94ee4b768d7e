// Compound growth. A long term's powers have over a hundred digits, and none of them is dropped.
import big { Nat, power }

pub type Percent = Decimal(1)

pub type Growth = Percent
  where -20 <= it <= 20, "Enter a percentage from -20 to 20, with at most one decimal."

// Whether `whole` is the nearest whole number to the exact result, with a half going up.
pub spec fn is_compounded(typed: Int, growth: Growth, months: Int, whole: Int) -> Bool {
  exact = typed * power(1000 + growth.units, months)
  scale = power(1000, months)
  (2 * whole - 1) * scale <= 2 * exact < (2 * whole + 1) * scale
}

pub fn compounded(typed: Size, growth: Growth, months: Size) -> Size {
  claim is_compounded(typed, growth, months, result)
  claim if months == 0 or growth == 0 or typed == 0 { result == typed }

  scale = Nat.from_u64(1000).pow(months)
  exact = Nat.from_u64(u64(1000 + growth.units)).pow(months).mul(Nat.from_u64(u64(typed)))
  division = exact.add(exact).add(scale).div_rem(scale.add(scale)) else panic("the scale isn't 0")
  Int(division.quotient.to_u64() else panic("no term is long enough to grow that much"))
}

// A number that would pass its field's limit stays there.
pub fn grown(typed: Size, growth: Growth, months: Size, limit: Size) -> Size {
  min(compounded(typed, growth, months), limit)
}

// The first of a term's months in which the number is held at its limit.
pub fn first_held(typed: Size, growth: Growth, length: Size, limit: Size) -> Size? {
  claim if result is some(at) { at < length and compounded(typed, growth, at) > limit }
  claim every at in 0..(result else length) { compounded(typed, growth, at) <= limit }

  for at in 0..length {
    if compounded(typed, growth, at) > limit { return at }
  }

  none
}
