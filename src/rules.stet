// What a comparison is to find, said as plainly as possible. The code is proved against this.

pub spec fn are_equal_runs(first: [u8], i: Int, second: [u8], j: Int, size: Int) -> Bool {
  opaque
  0 <= i
    and 0 <= j
    and 0 <= size
    and i + size <= first.size
    and j + size <= second.size
    and first[i..i + size] == second[j..j + size]
}
