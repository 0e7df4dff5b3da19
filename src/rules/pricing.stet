// What water costs, on a bill or in a payoff.
import ./water { Litres }

pub type Money = Decimal(2)

// For a megalitre, which is a million litres.
pub type Price = Money where 0 <= it <= 100_000

// It's rounded to the nearest cent, and half a cent goes up.
pub fn charge(litres: Litres, price: Price) -> Money {
  claim -500_000 < result.units * 1_000_000 - litres * price.units <= 500_000

  // Nobody pays for no water, and no water is worth less than nothing.
  claim result >= 0 and (litres > 0 or result == 0)

  price.mul_div(litres, 1_000_000, :half_up) else panic("no farm takes that much water in a month")
}

test charge {
  1_000_000, 42.50 => 42.50
  2_160_000, 42.50 => 91.80
  4_999, 1.00      => 0.00
  5_000, 1.00      => 0.01
  0, 100_000.00    => 0.00
}
