// What the operator asks of a search.

// Requests per second.
pub type Rate = Int where it >= 1

// A fraction, in parts per million, so that comparisons with a limit are exact.
pub type Share = Int where 0 <= it <= whole
pub const whole = 1_000_000

pub type Count = Int where it >= 0
