// Compares measurements so that rounding errors don't decide between two that are really equal.
//
// Regular figures are full of ties: two lines of one length, a straight angle, a point that's just
// as far from two lines. Rounding breaks them one way or the other, depending on where the figure
// stands, its units and the way that it faces. So wherever the drawing chooses between two shapes,
// it compares by these functions, to which positive numbers that are very close are equal.

// Two measurements are tied if they differ by less than this share. That's far more than any
// rounding error, and too little to see. Rounding still decides at the margin's own edge, so it's
// not a round number, which a figure on whole numbers might hit.
pub const margin = 0.0000123456789

// Whether a is less than b, and not tied with it.
pub fn is_under(a: F64, b: F64) -> Bool { a < b * (1.0 - margin) }

// Whether a is more than b, or tied with it.
pub fn is_at_least(a: F64, b: F64) -> Bool { a >= b * (1.0 - margin) }

// Rounds up, except that a measurement which is tied with a whole number stays at that number.
pub fn ceil(a: F64) -> F64 { (a * (1.0 - margin)).ceil() }

// Returns a little more than anything that's tied with this measurement.
pub fn bound(a: F64) -> F64 { a * (1.0 + 2.0 * margin) }
