// A place in each of the two streams, or in each of two windows on them.
pub data Point { first: Size, second: Size }

pub const origin = Point { first: 0, second: 0 }

// How many bytes are passed over, in both windows together, to get to this point.
pub fn Point.distance(self) -> Int { @first + @second }
