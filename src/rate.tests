import random
import ./model

fn shown(part: Int, whole: Int) -> Text {
  var text = ""
  add_rate(edit text, Rate { part, whole })
  text
}

test shown {
  0, 0                       => "0.00e+00"
  0, 7                       => "0.00e+00"
  7, 7                       => "1.00e+00"
  1, 10                      => "1.00e-01"
  1, 32                      => "3.13e-02"
  1005, 10_000               => "1.01e-01"
  100_499_999_999_999_999, 1_000_000_000_000_000_000 => "1.00e-01"
  9994, 10_000               => "9.99e-01"
  9995, 10_000               => "1.00e+00"
  9995, 10_000_000_000_000   => "1.00e-09"
  1, 576_460_752_303_423_488 => "1.73e-18"
}

test "a rate has the figures that long division gives" (seed: u64) {
  var rng = random.new(seed)
  for _ in 0..50 {
    whole = rng.below(2 << rng.below(59))
    part = rng.below(whole + 1) >> rng.below(30)
    expect shown(part, whole) == model.rate(part, whole)
  }
}

fn units_of(text: Str) -> Int? { Mark.read(text)?.units }

test units_of {
  "0"                              => 0
  "1"                              => 1_000_000_000_000_000_000
  "0.001"                          => 1_000_000_000_000_000
  "1e-9"                           => 1_000_000_000
  "2.5e-07"                        => 250_000_000_000
  "0.00e+00"                       => 0
  "1.00e+00"                       => 1_000_000_000_000_000_000
  "1e-18"                          => 1
  "10e-19"                         => 1
  "0.00000000000000000001e2"       => 1
  "0.500000000000000000000000"     => 500_000_000_000_000_000
  "100000000000000000000000e-0023" => 1_000_000_000_000_000_000
  "0e-99999999999999999999"        => 0
  "0e99999999999999999999"         => 0
}

test "anything else isn't a mark" {
  for text in [
    "1e-19", "1.5e-18", "1.000000000000000001", "2", "1e1", "1e30", "1e99999999999999999999",
    "1e-99999999999999999999", "-0", "-0.1", "+0.1", ".5", "0.", "1E-9", "1e", "1e-", "e-9",
    "1e-1.5", "0.1.2", "1e-1e1", " 0", "0 ", "1e- 1", "1e-1_0", "1%", "nan", "",
  ] {
    expect units_of(text) is none
  }
}

test "a rate is within a mark up to its last decimal place" {
  third = Rate { part: 1 << 57, whole: 3 << 57 }
  expect not third.is_within(Mark { units: 333_333_333_333_333_333 })
  expect third.is_within(Mark { units: 333_333_333_333_333_334 })
  expect Rate { part: 1, whole: 4 }.is_within(Mark { units: one / 4 })
  expect Rate { part: 0, whole: 0 }.is_within(Mark { units: 0 })
  expect not Rate { part: 1, whole: 1 << 59 }.is_within(Mark { units: 0 })
}
