// An exact rate, its three figures, and the pass marks that it's held to.
import decimal

// `part` out of `whole`. Nothing out of nothing counts as zero.
pub data Rate { part: Int, whole: Int } where 0 <= part <= whole

pub spec fn rate_text(part: Int, whole: Int) -> [u8] {
  if part <= 0 or whole <= 0 { "0.00e+00" } else { scaled_text(part, whole, 0) }
}

// The point has been moved by `places`, and goes on until the rate is at least 1. Rounding may then
// carry that to 10.
spec fn scaled_text(part: Int, whole: Int, places: Int) -> [u8] {
  require part > 0, whole > 0
  decreases whole - part

  if part < whole { return scaled_text(10 * part, whole, places + 1) }
  figures = (200 * part + whole) / (2 * whole)
  if figures == 1000 { figures_text(100, places - 1) } else { figures_text(figures, places) }
}

spec fn figures_text(figures: Int, places: Int) -> [u8] {
  "{figures / 100}.{figures / 10 % 10}{figures % 10}"
    + (if places == 0 { "e+" } else { "e-" })
    + "{places / 10}{places % 10}"
}

// Appends the rate as in `3.13e-02`, rounded half up.
pub fn add_rate(edit text: Text, rate: Rate) {
  claim text == old text + rate_text(rate.part, rate.whole)

  if rate.part == 0 { return text.add("0.00e+00") }
  var scaled = i128(rate.part), places = 0
  while scaled < rate.whole { (scaled, places) = (10 * scaled, places + 1) }
  var figures = Int((200 * scaled + rate.whole) / (2 * i128(rate.whole)))
  if figures == 1000 { (figures, places) = (100, places - 1) }
  text.add("{figures / 100}.{figures / 10 % 10}{figures % 10}")
  text.add(if places == 0 { "e+" } else { "e-" })
  text.add("{places / 10}{places % 10}")
}

type MarkDecimal = Decimal(18)
const one = 1_000_000_000_000_000_000

// The highest rate that passes, counted in its last decimal place.
pub data Mark { units: Int } where 0 <= units <= one

pub data Marks { ber: Mark, loss: Mark }

pub Mark is Shown {
  fn text(self) -> Text { MarkDecimal.units(@units).text() }
}

pub Mark is FromText {
  misfit = "has to be a number from 0 to 1 with at most 18 decimal places, such as 0.001 or 1e-9"

  fn read(text: Str) -> Mark? {
    // The library would also take a sign, a capital E, or a point with no digit on one side.
    (whole, fraction) = text.cut('e').0.cut('.')
    if not are_digits(whole) or not are_digits(fraction else "0") { return none }
    units = (try (try decimal.Unbounded.read(text)).to<MarkDecimal>()).units
    if 0 <= units <= one { Mark { units } } else { none }
  }
}

fn are_digits(text: Str) -> Bool {
  not text.is_empty() and text.bytes.all(byte => byte.is_digit())
}

pub fn Rate.is_within(self, mark: Mark) -> Bool { i128(@part) * one <= i128(mark.units) * @whole }
