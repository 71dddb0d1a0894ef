// Works out how much soil each stretch has, and how much it needs.
import ./geometry { Millimeters }

// The percentage that dug soil loses when it's packed. It's negative for rock, which swells.
pub type Shrink = Int where -99 <= it <= 99

// `reach` is the longest haul that's allowed, if there's a limit.
pub data Terms { shrink: Shrink = 0, reach: Millimeters? = none }
