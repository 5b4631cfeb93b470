// What a month's bill is made of. src/billing.stet works out the charges.
import ./units { CubicMeters, Factor, Liters, Money }

// What became of the liquid that one lab took in one month. `returned` is its gas, as liquid.
pub data Recovery { taken: Liters, gas: CubicMeters, returned: Liters, credited: Liters }
  where 0 <= credited <= taken

pub fn Recovery.new(taken: Liters, gas: CubicMeters, factor: Factor) -> Recovery {
  require taken >= 0 and gas >= 0
  claim result.taken == taken and result.gas == gas
  claim result.credited == min(taken, units.as_liquid(gas, factor))

  returned = units.as_liquid(gas, factor)
  Recovery { taken, gas, returned, credited: min(returned, taken) }
}

pub fn Recovery.lost(self) -> Liters { @taken - @credited }

// What was returned beyond what was taken, which earns no credit.
pub fn Recovery.excess(self) -> Liters { @returned - @credited }

// An amount of each of the two kinds of cost, whether it's a whole month's or one lab's share.
pub data Charge { helium: Money, recycling: Money }

pub fn Charge.total(self) -> Money { @helium + @recycling }

// A line keeps the lab's name and account code, so that renaming a lab doesn't alter an old bill.
pub data Line {
  lab_id: Text,
  lab_name: Text,
  account_code: Text,
  recovery: Recovery,
  charge: Charge,
}

pub data Bill { costs: Charge, bought: Liters, factor: Factor, lines: List<Line> }
