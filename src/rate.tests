import random
import ./model

fn shown(part: Int, whole: Int) -> Text {
  var text = ""
  add_rate(edit text, Rate { part, whole })
  text
}

test shown {
  0, 0                       => "0.00e+00"
  0, 7                       => "0.00e+00"
  7, 7                       => "1.00e+00"
  1, 10                      => "1.00e-01"
  1, 32                      => "3.13e-02"
  1005, 10_000               => "1.01e-01"
  100_499_999_999_999_999, 1_000_000_000_000_000_000 => "1.00e-01"
  9994, 10_000               => "9.99e-01"
  9995, 10_000               => "1.00e+00"
  9995, 10_000_000_000_000   => "1.00e-09"
  1, 576_460_752_303_423_488 => "1.73e-18"
}

test "a rate has the figures that long division gives" (seed: u64) {
  var rng = random.new(seed)
  for _ in 0..50 {
    whole = rng.below(2 << rng.below(59))
    part = rng.below(whole + 1) >> rng.below(30)
    expect shown(part, whole) == model.rate(part, whole)
  }
}
