// Amounts of digging and filling, which are kept apart so that they never cancel.
import ./fraction { Fraction }
import ./rational { Rational }

// Areas are in square millimeters, and volumes in cubic millimeters.
pub data Earthwork { cut: Fraction, fill: Fraction } where cut.sign() >= 0 and fill.sign() >= 0

pub spec type Kind = cut | fill

pub spec fn Earthwork.amount(self, kind: Kind) -> Rational {
  if kind is :cut { @cut.value() } else { @fill.value() }
}

pub fn total(parts: [Earthwork]) -> Earthwork {
  claim result.cut.value() == rational.sum(parts.map(amounts => amounts.cut.value()))
  claim result.fill.value() == rational.sum(parts.map(amounts => amounts.fill.value()))

  Earthwork {
    cut: fraction.sum(parts.map(amounts => amounts.cut)),
    fill: fraction.sum(parts.map(amounts => amounts.fill)),
  }
}
