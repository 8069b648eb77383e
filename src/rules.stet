// What a comparison is to find, said as plainly as possible. The code is proved against this.
import ./search { Point }

pub spec fn are_equal_runs(first: [u8], i: Int, second: [u8], j: Int, size: Int) -> Bool {
  opaque
  0 <= i
    and 0 <= j
    and 0 <= size
    and i + size <= first.size
    and j + size <= second.size
    and first[i..i + size] == second[j..j + size]
}

// Whether `found` is at least as near as place `i` of the first window and `j` of the second. It
// passes over fewer bytes, or else splits them more evenly, or else loses no fewer.
pub spec fn is_as_near(found: Point?, i: Int, j: Int) -> Bool {
  point = found else return false
  (sum, gap) = (point.first + point.second, (point.first - point.second).abs())
  if sum != i + j { return sum < i + j }
  if gap != (i - j).abs() { gap < (i - j).abs() } else { point.first >= i }
}

pub spec fn is_agreement(first: [u8], second: [u8], size: Int, found: Point?) -> Bool {
  if found is some(point) {
    are_equal_runs(first, point.first, second, point.second, size)
  } else {
    true
  }
}

// `found` is the nearest place where the windows have `size` equal bytes, or none if there's none.
pub spec fn is_nearest(first: [u8], second: [u8], size: Int, found: Point?) -> Bool {
  opaque
  is_agreement(first, second, size, found) and every i in 0..first.size {
    every j in 0..second.size {
      if are_equal_runs(first, i, second, j, size) { is_as_near(found, i, j) }
    }
  }
}
