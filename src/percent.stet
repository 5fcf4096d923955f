// Percentages and percentage points, as they're printed.

pub type Percent = Decimal(1)

pub fn of(part: Size, whole: Size) -> Percent {
  require part <= whole and whole > 0
  claim is_nearest(result, part, whole)

  Percent.units(Int(1000).mul_div(part, whole, :half_up) else never)
}

// It's the nearest tenth of a percent, and a half is rounded up.
pub spec fn is_nearest(shown: Percent, part: Int, whole: Int) -> Bool {
  whole * (2 * shown.units - 1) <= 2000 * part < whole * (2 * shown.units + 1)
}

expect "{of(2, 3)} {of(0, 7)} {of(7, 7)} {of(1, 16)}" == "66.7 0.0 100.0 6.3"
