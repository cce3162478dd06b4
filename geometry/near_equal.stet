// Compares measurements so that rounding errors don't decide between two that are really equal.
//
// Regular figures are full of equal measurements: two lines of one length, a straight angle, a
// point that's just as far from two lines. Rounding makes one or the other larger, depending on
// where the figure stands, its units and the way that it faces. So wherever the drawing chooses
// between two shapes, it compares by these functions, to which positive numbers that are very close
// are equal. A plain comparison is safe where a close call gives the same shape either way, and
// each that relies on that says why.

// Two measurements count as equal if they differ by less than this share. That's far more than any
// rounding error, and too little to see. Rounding still decides at the margin's own edge, so it's
// not a round number, which a figure on whole numbers might hit.
pub const margin = 0.0000123456789

// Whether a is less than b, and doesn't count as equal to it.
pub fn is_under(a: F64, b: F64) -> Bool { a < b * (1.0 - margin) }

// Whether a is more than b, or counts as equal to it.
pub fn is_at_least(a: F64, b: F64) -> Bool { a >= b * (1.0 - margin) }

// Rounds up, except that a measurement which counts as equal to a whole number stays at it.
pub fn ceil(a: F64) -> F64 { (a * (1.0 - margin)).ceil() }

// Returns a little more than anything that counts as equal to this measurement.
pub fn just_above(a: F64) -> F64 { a * (1.0 + 2.0 * margin) }
