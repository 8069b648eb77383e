// One difference between the streams.
import ./flips { BitCount }
import ./point { Point }

// The bytes from `start` to `end` in the first stream became those in the second. If the report has
// totals and there are as many of each, `bits` is how many bits differ between them. A hidden
// stretch gets no line, but counts like any other.
pub data Stretch { start: Point, end: Point, bits: BitCount? = none, is_hidden: Bool = false }
  where start.first <= end.first,
    start.second <= end.second,
    bits is none or end.first - start.first == end.second - start.second

pub fn Stretch.first_size(self) -> Size { @end.first - @start.first }

pub fn Stretch.second_size(self) -> Size { @end.second - @start.second }

pub fn Stretch.has_equal_sizes(self) -> Bool { @first_size() == @second_size() }
