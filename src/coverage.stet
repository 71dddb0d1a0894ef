// Says how much of the road a total covers, and so whether it's printed and what's said beside it.

// `missed` is how many of the stretches have no volumes.
pub data Coverage { stretches: Size, missed: Size }

// Takes each stretch's figures, which are none if it has no volumes.
pub fn Coverage.of<T>(figures: [T?]) -> Coverage {
  Coverage { stretches: figures.size, missed: figures.count(known => known is none) }
}

// If nothing was measured, a total of 0 would read as no work to do.
pub fn Coverage.has_total(self) -> Bool { @missed < @stretches }

pub fn Coverage.remark(self) -> Text? {
  if @stretches == 0 { return "a volume needs two stations" }
  if @missed == 0 { return none }
  "INCOMPLETE: leaves out {@missed} of {@stretches.with_noun("stretch", "stretches")}"
}
