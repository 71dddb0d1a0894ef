// Amounts of digging and filling, which are kept apart so that they never cancel.
import ./fraction { Fraction }

// Areas are in square millimeters, and volumes in cubic millimeters.
pub data Earthwork { cut: Fraction, fill: Fraction } where cut.sign() >= 0 and fill.sign() >= 0

pub fn total(parts: [Earthwork]) -> Earthwork {
  Earthwork {
    cut: fraction.sum(parts.map(amounts => amounts.cut)),
    fill: fraction.sum(parts.map(amounts => amounts.fill)),
  }
}
