// The least and the most of some numbers.

pub data Bounds { least: Int, most: Int }

pub spec fn Bounds.has(self, number: Int) -> Bool { @least <= number <= @most }

// Bounds that a claim tries, which may be of any size, or have nothing between them.
pub spec data Limits { least: Int, most: Int }

pub spec fn Limits.take_in(self, found: Bounds?) -> Bool {
  if found is some(bounds) { @least <= bounds.least and bounds.most <= @most }
}

pub fn Bounds.only(number: Int) -> Bounds { Bounds { least: number, most: number } }

pub fn Bounds.plus(self, more: Int) -> Bounds {
  Bounds { least: @least + more, most: @most + more }
}

// Returns none if no number is within both.
pub fn Bounds.overlap(self, other: Bounds) -> Bounds? {
  (least, most) = (max(@least, other.least), min(@most, other.most))
  if least <= most { Bounds { least, most } } else { none }
}

// Widens these to take in the others, if there are any.
pub fn Bounds.including(self, others: Bounds?) -> Bounds {
  other = others else return self
  Bounds { least: min(@least, other.least), most: max(@most, other.most) }
}
