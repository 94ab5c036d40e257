// The ranges that generated tests in more than one file draw from.

// What a path carries, within the default range.
pub type PathSize = Int where 1200 <= it <= 1472

// The same, or a little outside it.
pub type AnyPathSize = Int where 1190 <= it <= 1480

// A round trip in tenths of the timeout, up to the longest that's allowed.
pub type RoundTripTenths = Int where 1 <= it < 640
