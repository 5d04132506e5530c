// The weight of one layout. An exact one would run to some sixty digits by the end of a morning, so
// this keeps just its leading bits, and a count of the bits that it has dropped. Each weight drops
// its own, since a layout that looks hopeless now may be the only kind left after a find.

// A weight that has dropped any bits is still at least this, so it's right to eleven digits.
pub const least_kept = 1 << 37

// This leaves room to multiply by a Factor without needing a BigInt in the browser.
const kept_bits = 42
pub const most_kept = 1 << kept_bits

pub type Factor = Int where 0 <= it <= 1 << 10
type Kept = Int where 0 <= it <= most_kept

pub type Weight { pub readonly kept: Kept, pub readonly dropped_bits: Size }
  claim @dropped_bits == 0 or @kept >= least_kept

pub spec fn Weight.amount(self) -> Int { @kept * Int(2).power(@dropped_bits) }

// It's never below the exact weight, and each rounding adds at most one part in `least_kept`.
pub spec fn Weight.is_near(self, exact: Int, roundings: Int) -> Bool {
  exact <= @amount() and @amount() * (least_kept - roundings) <= exact * least_kept
}

pub fn Weight.new(amount: Kept) -> Weight {
  claim result.amount() == amount

  Weight { kept: amount, dropped_bits: 0 }
}

pub fn Weight.multiply(edit self, factor: Factor) {
  proved require @dropped_bits <= 1_000_000

  // It rounds up, so only a factor of zero gives zero.
  claim @is_near(old @amount() * factor, 1)
  claim (@kept > 0) == (old @kept > 0 and factor > 0)
  claim @dropped_bits <= old @dropped_bits + 10

  product = @kept * factor
  if product == 0 {
    (@kept, @dropped_bits) = (0, 0)
  } else if product <= most_kept {
    @kept = product
  } else if product <= most_kept << 5 {
    (@kept, @dropped_bits) = (product.ceil_div(1 << 5), @dropped_bits + 5)
  } else {
    (@kept, @dropped_bits) = (product.ceil_div(1 << 10), @dropped_bits + 10)
  }
}

// The weight in units of 2 to the power `unit_bits`, rounded up.
pub fn Weight.in_units(self, unit_bits: Size) -> Kept {
  require @dropped_bits <= unit_bits
  spec unit = Int(2).power(unit_bits)
  claim (result - 1) * unit < @amount() <= result * unit
  claim (result > 0) == (@kept > 0)

  gap = unit_bits - @dropped_bits
  units = if gap <= kept_bits { @kept.ceil_div(power_of_two(gap)) } else { min(@kept, 1) }

  spec ratio = Int(2).power(gap)
  prove if gap > kept_bits { ratio >= most_kept } by {
    power_grows_with_exponent(2, kept_bits, gap)
  }

  proof power_of_sum(2, @dropped_bits, gap)
  units
}

// A shift this wide would need a BigInt in the browser.
const powers_of_two: List<Kept> = List.filled_by(kept_bits + 1, bits => Kept(1 << bits))

fn power_of_two(bits: Size) -> Kept {
  require bits <= kept_bits
  claim result == Int(2).power(bits)

  powers_of_two[bits]
}

// The errors of many multiplications only add up, and don't compound.
pub proof fn roundings_add_up(
  before: Weight,
  after: Weight,
  exact: Int,
  factor: Factor,
  roundings: Int,
) {
  require roundings >= 0 and before.is_near(exact, roundings)
  require after.is_near(before.amount() * factor, 1)
  claim after.is_near(exact * factor, roundings + 1)

  spec left = least_kept - roundings
  scaling_keeps_order(before.amount() * left, exact * least_kept, factor)
}
