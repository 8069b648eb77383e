// Rebuilds the second stream from the first and a report, in one pass over each.
import crc
import io
import streams { LineReader, LineTooLong }
import ./comparer { Event }
import ./point { Point, origin }
import ./reader { Reader }
import ./report { Line }

table Problem | message: Str {
  unreadable  | "this isn't a line of a report"
  misplaced   | "the offsets don't follow from the lines before"
  no_bytes    | "the new bytes are missing. Make the report with --bytes"
  has_hidden  | "some stretches were hidden. Make the report with --bytes"
  unfinished  | "the report stops before its end line"
  after_check | "only the end line may follow a check line"
  after_end   | "there's more after the end line"
  first_short | "the first stream is shorter than the report says"
  first_long  | "the first stream is longer than the report says"
  wrong_bytes | "the output has another checksum, so the first stream or the report is wrong"
}

pub type Mismatch { line_number: Size, problem: Problem }

Mismatch is Shown {
  fn text(self) -> Text { "line {@line_number} of the report: {@problem.message}" }
}

// An editor may have put this at the start of a report.
const byte_order_mark = "\u{feff}"

// A report's lines. `number` is that of the last one that was asked for, even if it wasn't there.
type Lines { text: Reader, splitter: LineReader, number: Size = 0 }

// Returns none for a line that isn't one of a report, and fails if there's no line left.
fn Lines.next(edit self) -> Line? {
  @number += 1
  has_line = @splitter.next(() => @text.next()) catch LineTooLong(_) { fail Problem.unreadable }
  if not has_line { fail Problem.unfinished }
  line = @splitter.line()
  report.parse_line(if @number == 1 { line.strip_prefix(byte_order_mark) else line } else { line })
}

fn Lines.has_more(edit self) -> Bool {
  @splitter.next(() => @text.next()) catch LineTooLong(_) { true }
}

// `done` counts the bytes that have been read from the first stream and written of the second. The
// last `pending` of those written are new bytes, whose stretch's own line is still to come.
type Patcher { first: Reader, done: Point = origin, pending: Size = 0 }

// Fails unless the report is whole and fits the first stream's size, and the output has the
// checksum on its check line, if there's one. What was written by then is incomplete or wrong.
pub fn apply(take first: Reader, take text: Reader, write: fn([u8]) fails io.Error) {
  var patcher = Patcher { first }, written_crc: u32 = 0
  var lines = Lines { text, splitter: LineReader.new_fail_fast(report.max_line_size) }
  {
    expected_crc = patcher.follow_report(edit lines, bytes => {
      written_crc = crc.crc32(written_crc, bytes)
      write(bytes)
    })

    if expected_crc is some(expected) and written_crc != expected {
      fail Mismatch { line_number: lines.number - 1, problem: :wrong_bytes }
    }

    if patcher.first.fill() > 0 { fail Problem.first_long }
    if lines.has_more() { fail Problem.after_end }
  } catch Problem(problem) {
    fail Mismatch { line_number: lines.number, problem }
  }
}

// Follows the lines as far as the end line. Returns the checksum, if a check line came before that.
fn Patcher.follow_report(edit self, edit lines: Lines, write: fn([u8]) fails io.Error) -> u32? {
  loop {
    match lines.next() else fail Problem.unreadable {
      :event(event) => {
        @follow(event, write)
        if event is :ended(_) { return none }
      }
      :hidden => fail Problem.has_hidden
      :total => {}
      :check(crc32) => {
        some(:event(:ended(sizes))) = lines.next() else fail Problem.after_check
        @follow(:ended(sizes), write)
        return crc32
      }
    }
  }
}

fn Patcher.follow(edit self, event: Event, write: fn([u8]) fails io.Error) {
  match event {
    :adrift(_) | :reached(_) => {}
    :new_bytes(offset, bytes) => {
      @keep_until(offset, write)
      write(bytes)
      @done.second += bytes.size
      @pending += bytes.size
    }
    :differs(stretch) => {
      if @pending == 0 { @keep_until(stretch.start.second, write) }
      start = Point { ..@done, second: @done.second - @pending }
      if stretch.start != start or stretch.end.second < @done.second { fail Problem.misplaced }
      if stretch.end.second > @done.second { fail Problem.no_bytes }
      @read_first(stretch.end.first - start.first, _ => {})
      @pending = 0
    }
    :ended(sizes) => {
      @keep_until(sizes.second, write)
      if @done != sizes or @pending > 0 { fail Problem.misplaced }
    }
  }
}

// Copies from the first stream until `offset` bytes of the second have been written.
fn Patcher.keep_until(edit self, offset: Size, write: fn([u8]) fails io.Error) {
  count = Size.of(offset - @done.second) else fail Problem.misplaced
  if count > 0 and @pending > 0 { fail Problem.misplaced }
  @read_first(count, write)
  @done.second = offset
}

fn Patcher.read_first(edit self, count: Size, use: fn([u8]) fails io.Error) {
  var left = count
  while left > 0 {
    size = min(@first.fill(), left)
    if size == 0 { fail Problem.first_short }
    use(@first.buffered()[..size])
    @first.skip(size)
    left -= size
  }

  @done.first += count
}
