// What a month's bill is made of. src/billing.stet works out the charges.
import ./units { CubicMeters, Factor, Liters, Money }

// What became of the liquid that one lab brought into a month, or took in it. `returned` is its
// gas, as liquid.
pub data Recovery {
  taken: Liters,
  gas: CubicMeters,
  returned: Liters,
  credited: Liters,
  brought_in: Liters = 0,
  carried_on: Liters = 0,
}
  where taken >= 0
    and credited >= 0
    and brought_in >= 0
    and carried_on >= 0
    and credited - taken <= brought_in - carried_on

// `allowance` is the most that the lab may carry on. It isn't kept, since every lab sees a
// Recovery, and it would show how long this one's fills last.
pub fn Recovery.new(
  taken: Liters,
  gas: CubicMeters,
  factor: Factor,
  brought_in: Liters = 0,
  allowance: Liters = 0,
) -> Recovery {
  require taken >= 0 and gas >= 0 and brought_in >= 0 and allowance >= 0
  claim result.taken == taken and result.gas == gas and result.brought_in == brought_in
  claim result.credited.units
    == min(brought_in.units + taken.units, units.as_liquid(gas, factor).units)
  claim result.carried_on.units
    == min(brought_in.units + taken.units - result.credited.units, allowance.units)

  (held, returned) = (brought_in + taken, units.as_liquid(gas, factor))
  credited = min(returned, held)
  carried_on = min(held - credited, allowance)
  Recovery { taken, gas, returned, credited, brought_in, carried_on }
}

// What was credited, plus what was lost.
pub fn Recovery.used(self) -> Liters { @brought_in + @taken - @carried_on }

pub fn Recovery.lost(self) -> Liters { @used() - @credited }

// What was returned beyond what was brought in and taken, which earns no credit.
pub fn Recovery.excess(self) -> Liters { @returned - @credited }

// An amount of each of the two kinds of cost, whether it's a whole month's or one lab's share.
pub data Charge { helium: Money, recycling: Money }

pub fn Charge.total(self) -> Money { @helium + @recycling }

// A line keeps the lab's name and account code, so that renaming a lab doesn't alter an old bill.
pub data Line {
  lab_id: Text,
  lab_name: Text,
  account_code: Text,
  recovery: Recovery,
  charge: Charge,
}

pub data Bill { costs: Charge, bought: Liters, factor: Factor, lines: List<Line> }
