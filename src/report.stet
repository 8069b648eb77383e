// The report's text. Each line but `hidden`, `total` and `check` is an event, with offsets and
// sizes in decimal:
//
//   lost first=1000+200 second=1000+0     a stretch, as its offset and size in each stream
//   added first=3000+0 second=2800+16
//   changed first=5000+1 second=4816+1
//   changed first=6000+1 second=5816+1 bits=3     with totals, if its sizes are equal
//   adrift first=7000 second=6816         the stretch that starts here is longer than the window
//   bytes second=6816 cafe                new bytes in hex, before their stretch's own line
//   sofar first=8192 second=8008 stretches=4 …    running totals, with the same figures as below
//   hidden stretches=2                    how many stretches got no line, if any
//   total stretches=4 paired=8799 lost=200 added=16 garbled=0 bits=3 ber=4.26e-05 loss=2.40e-02
//   check crc32=3138bb5b                  the second stream's CRC-32, just before the end line
//   end first=9000 second=8816            the streams' sizes
import codec
import ./comparer { Event }
import ./flips { BitCount }
import ./point { Point }
import ./rate { add_rate, rate_text }
import ./stretch { Stretch }
import ./totals { Damage, Tally, Totals, Verdict, tally_of }

type Kind = lost | added | changed

fn kind_of(stretch: Stretch) -> Kind {
  if stretch.start.second == stretch.end.second { return :lost }
  if stretch.start.first == stretch.end.first { :added } else { :changed }
}

// A line of totals is the longest, and this has room for it whatever its numbers are.
pub const max_line_size = 256

// Lines are kept until there are enough of them to print. A hidden stretch counts as this many
// bytes of them, about what its line would have, so that the listed ones wait no longer for it.
pub const hidden_line_size = 64

// The stretches before the event come to `before`.
pub spec fn line_of(event: Event, before: Tally) -> [u8] {
  match event {
    :differs(stretch) => {
      Stretch { start, end, bits, is_hidden } = stretch
      if is_hidden { return [] }
      "{kind_of(stretch).name} first={start.first}+{end.first - start.first}"
        + " second={start.second}+{end.second - start.second}"
        + if bits is some(count) { " bits={count}\n" } else { "\n" }
    }
    :adrift(start) => "adrift first={start.first} second={start.second}\n"
    :new_bytes(offset, bytes) => "bytes second={offset} " + codec.hex_of(bytes) + "\n"
    :reached(at) =>
      "sofar first={at.first} second={at.second}" + figures_of(at.first, before) + "\n"
    :ended(sizes) => "end first={sizes.first} second={sizes.second}\n"
  }
}

// The text of these events, apart from any end line.
pub spec fn lines_of(events: [Event], before: Tally) -> [u8] {
  opaque
  last = events.last() else return []
  earlier = events[..events.size - 1]
  lines_of(earlier, before)
    + if last is :ended(_) { [] } else { line_of(last, before.plus(tally_of(earlier))) }
}

pub proof fn lines_join(events: [Event], more: [Event], before: Tally) {
  decreases more.size
  claim lines_of(events + more, before)
    == lines_of(events, before) + lines_of(more, before.plus(tally_of(events)))

  if more.size > 0 {
    lines_join(events, more[..more.size - 1], before)
    totals.tallies_join(events, more[..more.size - 1])
  }
}

// Appends the event's line, with its line feed. A hidden stretch has none.
pub fn add_event(edit text: Text, event: Event, before: Damage) {
  claim text == old text + line_of(event, before.tally())

  match event {
    :differs(stretch) => {
      Stretch { start, bits, is_hidden, .. } = stretch
      if is_hidden { return }
      text.add("{kind_of(stretch).name} first={start.first}+{stretch.first_size()}")
      if bits is some(count) {
        text.add(" second={start.second}+{stretch.second_size()} bits={count}\n")
      } else {
        text.add(" second={start.second}+{stretch.second_size()}\n")
      }
    }
    :adrift(start) => add_point_line(edit text, "adrift", start)
    :new_bytes(offset, bytes) => {
      text.add("bytes second={offset} ")
      codec.add_hex(edit text, bytes)
      text.add("\n")
    }
    :reached(at) => {
      text.add("sofar first={at.first} second={at.second}")
      add_figures(edit text, before.totals_at(at))
      text.add("\n")
    }
    :ended(sizes) => add_point_line(edit text, "end", sizes)
  }
}

fn add_point_line(edit text: Text, word: Str, point: Point) {
  text.add("{word} first={point.first} second={point.second}\n")
}

// All that a line can be. The figures on `hidden` and `total` lines aren't kept.
pub type Line = event(Event) | hidden | total | check(crc32: u32)

// Reads a line without its ending. Returns none for any other text.
pub fn parse_line(line: [u8]) -> Line? {
  match line.cut(' ').0 {
    "hidden" => if is_hidden_line(line) { :hidden } else { none }
    "total" => if is_total_line(line) { :total } else { none }
    "check" => :check(try parse_check(line))
    else => :event(try parse_event(line))
  }
}

// The inverse of `add_event`. Returns none for any other text, but only checks the names of a sofar
// line's figures.
fn parse_event(line: [u8]) -> Event? {
  (word, fields) = line.cut(' ')
  (left, after_left) = (try fields).cut(' ')
  (right, rest) = (try after_left).cut(' ')
  match (word, rest) {
    ("adrift", none) => :adrift(try parse_point(left, right))
    ("end", none) => :ended(try parse_point(left, right))
    ("bytes", none) => {
      offset = try parse_size(try left.strip_prefix("second="))
      :new_bytes(offset, try codec.from_hex(right))
    }
    ("sofar", _) => {
      if names_in(line) != "sofar first= second= {figure_names}".bytes { return none }
      :reached(try parse_point(left, right))
    }
    (name, _) => {
      stretch = try parse_stretch(left, right)
      if kind_of(stretch).name.bytes != name { return none }
      :differs(if rest is some(field) { try with_bits(stretch, field) } else { stretch })
    }
  }
}

fn with_bits(stretch: Stretch, field: [u8]) -> Stretch? {
  if not stretch.has_equal_sizes() { return none }
  bits = try BitCount.of(try (try field.strip_prefix("bits=")).parse_digits(10))
  Stretch { ..stretch, bits }
}

// The figures for `first` bytes of the first stream, which have this damage.
spec fn figures_of(first: Int, tally: Tally) -> [u8] {
  opaque
  Tally { stretches, lost, added, garbled, bits, .. } = tally
  paired = first - lost - garbled
  " stretches={stretches} paired={paired} lost={lost} added={added} garbled={garbled} bits={bits}"
    + " ber="
    + rate_text(bits, 8 * paired)
    + " loss="
    + rate_text(lost + added + garbled, paired + lost + added + garbled)
}

fn add_figures(edit text: Text, totals: Totals) {
  spec first = totals.paired + totals.damage.garbled + totals.damage.lost
  claim text == old text + figures_of(first, totals.damage.tally())

  Totals { paired, damage } = totals
  text.add(" stretches={damage.stretches} paired={paired} lost={damage.lost} added={damage.added}")
  text.add(" garbled={damage.garbled} bits={damage.bits} ber=")
  add_rate(edit text, totals.ber())
  text.add(" loss=")
  add_rate(edit text, totals.loss())
}

// Appends the line, with its line feed, if any stretch was hidden.
pub fn add_hidden_line(edit text: Text, damage: Damage) {
  claim text
    == old text + if damage.hidden == 0 { "" } else { "hidden stretches={damage.hidden}\n" }

  if damage.hidden > 0 { text.add("hidden stretches={damage.hidden}\n") }
}

fn is_hidden_line(line: [u8]) -> Bool { names_in(line) == "hidden stretches=".bytes }

// Appends the line, with its line feed. It only has a result if there were marks to pass.
pub fn add_total_line(edit text: Text, totals: Totals, verdict: Verdict) {
  spec first = totals.paired + totals.damage.garbled + totals.damage.lost
  claim text
    == old text + "total" + figures_of(first, totals.damage.tally()) + match verdict {
      :no_marks => "\n"
      :passed => " result=pass\n"
      :failed => " result=fail\n"
    }

  text.add("total")
  add_figures(edit text, totals)
  match verdict {
    :no_marks => {}
    :passed => text.add(" result=pass")
    :failed => text.add(" result=fail")
  }

  text.add("\n")
}

// Only the names of the figures are checked.
fn is_total_line(line: [u8]) -> Bool {
  names_in(line).strip_prefix("total {figure_names}") is some("" | " result=")
}

const figure_names = "stretches= paired= lost= added= garbled= bits= ber= loss="

// The line without the value after each equals sign.
fn names_in(line: [u8]) -> List<u8> {
  line.split(' ').map(word => copy word[..(word.find_last('=') else word.size - 1) + 1]).join(" ")
}

// The line has no line feed.
pub fn check_line(crc32: u32) -> Text { "check crc32={crc32.hex(8)}" }

// The inverse of `check_line`. Returns none for any other text.
fn parse_check(line: [u8]) -> u32? {
  digits = try line.strip_prefix("check crc32=")
  crc32 = try u32.of(try digits.parse_digits(16))
  if line == check_line(crc32).bytes { crc32 } else { none }
}

fn parse_point(first: [u8], second: [u8]) -> Point? {
  Point {
    first: try parse_size(try first.strip_prefix("first=")),
    second: try parse_size(try second.strip_prefix("second=")),
  }
}

fn parse_stretch(first: [u8], second: [u8]) -> Stretch? {
  (first_offset, first_size) = first.cut('+')
  (second_offset, second_size) = second.cut('+')
  start = try parse_point(first_offset, second_offset)
  end = Point {
    first: try Size.of(start.first + (try parse_size(try first_size))),
    second: try Size.of(start.second + (try parse_size(try second_size))),
  }

  Stretch { start, end }
}

fn parse_size(digits: [u8]) -> Size? { Size.of(try digits.parse_digits(10)) }
