// The quantities that the app deals in. Each is an exact decimal of its own type, so gas can't be
// added to liquid by mistake.
pub type Liters = Decimal(1)       // of liquid helium
pub type CubicMeters = Decimal(2)  // of helium gas
pub type Money = Decimal(2)
pub type GasPerLiter = Decimal(4)

// A liter boils into about 0.75 m³ at room temperature. The range has room for any real pressure
// and temperature, and stops a factor that's upside down (1.32) or in the wrong unit (757).
pub type Factor = GasPerLiter
  where 0.5 <= it <= 1.2, "Enter the m³ of gas from one liter of liquid, between 0.5 and 1.2."

// The liquid that this much gas came from, to the nearest 0.1 L.
pub fn as_liquid(gas: CubicMeters, factor: Factor) -> Liters {
  require gas >= 0
  claim result >= 0
  claim 2 * (result.units * factor.units - gas.units * 1_000) <= factor.units
  claim 2 * (gas.units * 1_000 - result.units * factor.units) < factor.units

  Liters.units((gas.units * 2_000 + factor.units) / (2 * factor.units))
}

expect as_liquid(75.7, 0.757) == 100
expect as_liquid(10, 0.75) == 13.3
expect as_liquid(20, 0.75) == 26.7
expect as_liquid(0.05, 1) == 0.1
