// Amounts of digging and filling, which are kept apart so that they never cancel.
import ./fraction { Fraction }
import ./rational { Rational }

// Areas are in square millimeters, and volumes in cubic millimeters.
pub data Earthwork { cut: Fraction, fill: Fraction } where cut.sign() >= 0 and fill.sign() >= 0

pub spec type Kind = cut | fill

pub spec fn Earthwork.amount(self, kind: Kind) -> Rational {
  if kind is :cut { @cut.value() } else { @fill.value() }
}

pub spec fn total_of(kind: Kind, parts: [Earthwork]) -> Rational {
  opaque
  rational.sum(parts.map(amounts => amounts.amount(kind)))
}

pub fn total(parts: [Earthwork]) -> Earthwork {
  claim result.cut.value() == total_of(:cut, parts)
  claim result.fill.value() == total_of(:fill, parts)

  Earthwork {
    cut: fraction.sum(parts.map(amounts => amounts.cut)),
    fill: fraction.sum(parts.map(amounts => amounts.fill)),
  }
}

pub proof fn total_grows(kind: Kind, parts: [Earthwork], next: Earthwork) {
  claim total_of(kind, parts + [next]) == total_of(kind, parts).plus(next.amount(kind))

  prove (parts + [next]).map(amounts => amounts.amount(kind))[..parts.size]
    == parts.map(amounts => amounts.amount(kind))
}

pub proof fn total_of_two(kind: Kind, parts: [Earthwork]) {
  about total_of(kind, parts)
  claim if parts.size == 2 {
    total_of(kind, parts) == parts[0].amount(kind).plus(parts[1].amount(kind))
  }

  if parts.size == 2 {
    total_grows(kind, [], parts[0])
    total_grows(kind, [parts[0]], parts[1])
    rational.zero_adds_nothing(parts[0].amount(kind))
  }
}
