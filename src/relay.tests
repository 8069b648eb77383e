import random
import system { FakeDisk, FakeStdout }
import ./model { noise }
import ./point { origin }
import ./rate { Mark, Marks }
import ./source { Source }

with Stdout, Console = FakeStdout.new(), Fs, Disk, FileInfo, FileControl = FakeDisk.new()

const options = Options { window: 512, match_size: 32, reports_bytes: true }

fn open_files(first: [u8], second: [u8]) -> Sources {
  Fs.files["first"] = copy first
  Fs.files["second"] = copy second
  Sources { first: Source.open("first"), second: Source.open("second") }
}

// Returns what's printed, and whether the files were said to differ.
fn printed_by(compare: fn() -> Progress fails io.Error) -> (Text, Bool) {
  Stdout.out.clear()
  progress = compare()
  expect progress.has_ended()
  expect Stdout.out.contains("result=pass") == (progress.status == :ended(:passed))
  (Stdout.out.utf8_lossy(), progress.has_differences())
}

const measuring = Options {
  ..options,
  reports_totals: true,
  interval: 10_000,
  pass_marks: Marks {
    ber: Mark { units: 10_000_000_000_000_000 },
    loss: Mark { units: 10_000_000_000_000_000 },
  },
}

fn on_one_core(sources: Sources, how: Options = options) -> (Text, Bool) {
  printed_by(() => printing.print_report(sources, how))
}

fn in_legs(sources: Sources, plan: Plan, how: Options = options) -> (Text, Bool) {
  printed_by(() => print_report(plan, sources, how))
}

fn any_streams(edit rng: random.Rng, texture: model.Texture) -> (List<u8>, List<u8>) {
  first = model.sample(edit rng, texture, 1 + rng.below(5000)).repeat(50).first_items(50_000).list()
  var second = copy first
  for _ in 0..rng.below(4) { second = model.damaged(edit rng, texture, second, 700) }
  (first, second)
}

fn any_plan(edit rng: random.Rng) -> Plan {
  least_leg = 2000 + rng.below(20_000)
  Plan {
    cores: 2 + rng.below(3),
    ring_size: 8192,
    least_leg,
    most_leg: 2 * least_leg,
    text_size: 200 + rng.below(2000),
  }
}

test "cores in any order print what one core does" (seed: u64, texture: model.Texture) {
  var rng = random.new(seed)
  (first, second) = any_streams(edit rng, texture)
  (sources, plan) = (open_files(first, second), any_plan(edit rng))
  how = [options, Options { ..measuring, interval: 50 + rng.below(20_000) }][rng.below(2)]
  expected = on_one_core(sources, how)
  expect expected.0.contains("check crc32={model.crc32(second).hex(8)}\nend ")
  simulate(only: [], () => { expect in_legs(sources, plan, how) == expected })
}

test "cores in any order hide what the model does" (seed: u64, texture: model.Texture) {
  var rng = random.new(seed)
  (first, second) = any_streams(edit rng, texture)
  (sources, plan) = (open_files(first, second), any_plan(edit rng))
  how = Options { ..[options, measuring][rng.below(2)], reports_bytes: false }
  min_size = 1 + rng.below(1000)
  (whole, has_differences) = on_one_core(sources, how)
  expected = (model.without_small(whole, min_size), has_differences)
  simulate(only: [], () => {
    expect in_legs(sources, plan, Options { ..how, min_size }) == expected
  })
}

const small_plan = Plan {
  cores: 3,
  ring_size: 8192,
  least_leg: 20_000,
  most_leg: 20_000,
  text_size: 1000,
}

test "a difference at the edge of a leg is printed once, and counts" {
  first = noise(70_000)
  at = 40_000 + each(-33, -1, 0, 1)
  (removed, added) = each((1, 1), (0, 100), (100, 0), (2000, 2000))
  sources = open_files(first, concat([first[..at], "x".repeat(added), first[at + removed..]]))
  how = each(options, measuring)
  expected = on_one_core(sources, how)
  expect expected.1 and in_legs(sources, small_plan, how) == expected
}

test "files differ even if their only stretch is hidden, in whichever leg" {
  first = noise(70_000)
  var second = copy first
  second[each(0, 30_000, 39_999, 40_000, 69_999)] ^= 1
  how = Options { ..options, reports_bytes: false, min_size: 2 }
  expect in_legs(open_files(first, second), small_plan, how)
    == ("hidden stretches=1\nend first=70000 second=70000\n", true)
}

test "a leg gets no further ahead of printing for hiding its stretches" {
  first = noise(20_000)
  var second = copy first
  for at in 100..first.size by 100 { second[at] ^= 1 }
  (sources, how) = (open_files(first, second), Options { ..options, reports_bytes: false })
  (whole, hiding) = (first_leg(sources, how), first_leg(sources, Options { ..how, min_size: 2 }))
  expect hiding.lines.text == "" and hiding.lines.damage.hidden > 0
  expect (try hiding.scouted).end.first <= (try whole.scouted).end.first
}

fn first_leg(sources: Sources, how: Options) -> Leg {
  var comparer = Comparer.new(how, small_plan.ring_size, small_plan.ring_size)
  leg = Leg { number: 0, from: 0, until: small_plan.most_leg, lines: Excerpt { text: "" } }
  with Legs = Board.new(small_plan, small_plan.most_leg, tasks.Notify.new()) {
    scout(edit comparer, sources, leg, origin, small_plan.text_size)
  }
}

test "a leg that runs out of room anywhere loses no running totals, and repeats none" {
  first = noise(45_000)
  var second = copy first
  for at in [20_999, 21_500, 21_999, 23_000] { second[at] ^= 3 }
  (sources, how) = (open_files(first, second), Options { ..measuring, interval: 1000 })
  plan = Plan { ..small_plan, text_size: 40 * each(0..40) }
  expect in_legs(sources, plan, how) == on_one_core(sources, how)
}

test "a second file that's equal, far shorter or far longer gets the same report" {
  whole = noise(120_000)
  sources = open_files(whole[..60_000], whole[..each(1000, 40_000, 60_000, 120_000)])
  how = each(options, measuring)
  expect in_legs(sources, small_plan, how) == on_one_core(sources, how)
}

test "a file that shrinks fails the comparison, after only true lines" {
  first = noise(90_000)
  sources = open_files(first, first[100..])
  Fs.files["second"].truncate(50_000)
  expect in_legs(sources, small_plan) fails io.Error { reason: :changed, .. }
  expect Stdout.out == "lost first=0+100 second=0+0\n".bytes
}

test "only the right start is wanted once printing has come to a leg" {
  position = Point { first: 10, second: 7 }
  board = Board {
    ..Board.new(small_plan, 100, tasks.Notify.new()),
    progress: Progress { position },
  }

  expect board.is_wanted(11, none) and board.is_wanted(10, position)
  expect not board.is_wanted(10, none) and not board.is_wanted(10, Point { first: 10, second: 8 })
}

test "whatever read fails, the lines are the true ones, and only a whole report has an end line" (
  seed: u64,
) {
  var rng = random.new(seed)
  first = noise(3000).repeat(20)
  sources = open_files(first, model.damaged(edit rng, :noise, first, 100))
  (expected, _) = on_one_core(sources)
  Stdout.out.clear()
  simulate(() => {
    _ = print_report(small_plan, sources, options) catch e {
      expect expected.bytes.starts_with(Stdout.out)

      // The last flush can fail although its bytes got through.
      if e.path != "standard output" { expect not Stdout.out.contains("end ") }
      return
    }

    expect Stdout.out == expected.bytes
  })
}
