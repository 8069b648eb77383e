import ./model

type Bit = u8 where it <= 1
type Bits = List<Bit> where it.size <= 6

test "a point after one byte is the model's nearest" (first_rest: Bits, second_rest: Bits) {
  match_size = each(1, 2, 3)
  (first, second) =
    (concat([[0], first_rest.map(bit => u8(bit))]), concat([[1], second_rest.map(bit => u8(bit))]))
  if after_one_byte(first, second, match_size) is some(point) {
    expect model.nearest(first, second, match_size) == (point.first, point.second)
  }
}

test after_one_byte {
  "xabc", "abcd", 3 => Point { first: 1, second: 0 }
  "abcd", "xabc", 3 => Point { first: 0, second: 1 }
  "xabc", "yabc", 3 => Point { first: 1, second: 1 }
  "xabc", "yabd", 3 => none
  "xab", "yab", 3   => none
}

test likely_shift {
  "....abc", "abcdefg", 3, 0 => 4
  "abcdefg", "..abcde", 3, 2 => 2
  "abcdefg", "..abcde", 3, 3 => none
  "..abcde", ",,abcde", 3, 0 => none
  "ab", "ab", 3, 0           => none
}

test "equal bytes are counted up to a difference anywhere, or the end of either" {
  zeros = List.filled(600, u8(0))
  for at in 0..600 {
    var changed = copy zeros
    changed[at] = 1
    expect equal_count(zeros, changed) == at
    expect equal_count(zeros[..at], zeros) == at and equal_count(zeros, zeros[..at]) == at
  }
}
