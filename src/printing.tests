import system { FakeStdout }
import ./point { Point, origin }
import ./stretch { Stretch }

with Stdout, Console = FakeStdout.new()

// Returns how many small stretches a large one waits for, if there's no read to have it printed.
fn stretches_until_printed(is_hidden: Bool) -> Int? {
  Stdout.out.clear()
  var printer = Printer { damage: Damage {}, before: proof_only(Damage {}) }
  printer.put(:differs(Stretch { start: origin, end: both_at(50_000) }))
  for count in 1..10_000 {
    at = 1_000_000_000 + 100 * count
    printer.put(:differs(Stretch { start: both_at(at), end: both_at(at + 1), is_hidden }))
    if Stdout.out.starts_with("changed first=0+50000 ") { return count }
  }

  none
}

fn both_at(offset: Size) -> Point { Point { first: offset, second: offset } }

test "a listed stretch waits for no more hidden ones than it would for their lines" {
  expect (try stretches_until_printed(true)) <= (try stretches_until_printed(false))
}
