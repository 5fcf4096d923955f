// Percentages and percentage points, as they're printed.

pub type Percent = Decimal(1)

pub fn of(part: Size, whole: Size) -> Percent {
  require part <= whole and whole > 0

  Percent.units(Int(1000).mul_div(part, whole, :half_up) else never)
}

expect "{of(2, 3)} {of(0, 7)} {of(7, 7)} {of(1, 16)}" == "66.7 0.0 100.0 6.3"
