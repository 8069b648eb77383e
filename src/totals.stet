// Adds up a report's stretches, and works out the link's rates from them.
import ./comparer { Event }
import ./flips { BitCount }
import ./point { Point }
import ./rate { Marks, Rate }
import ./stretch { Stretch }

// What some stretches come to. All of the other bytes that they lie among are paired.
pub data Damage {
  stretches: Size = 0,
  lost: Size = 0,
  added: Size = 0,
  garbled: Size = 0,
  bits: BitCount = 0,
  hidden: Size = 0,  // How many of the stretches have no line.
}

// The same for claims, whose sums have no limit.
pub spec data Tally { stretches: Int, lost: Int, added: Int, garbled: Int, bits: Int, hidden: Int }

pub spec fn Damage.tally(self) -> Tally {
  Tally {
    stretches: @stretches,
    lost: @lost,
    added: @added,
    garbled: @garbled,
    bits: @bits,
    hidden: @hidden,
  }
}

pub spec fn Tally.plus(self, other: Tally) -> Tally {
  Tally {
    stretches: @stretches + other.stretches,
    lost: @lost + other.lost,
    added: @added + other.added,
    garbled: @garbled + other.garbled,
    bits: @bits + other.bits,
    hidden: @hidden + other.hidden,
  }
}

pub spec fn tally_of_event(event: Event) -> Tally {
  :differs(Stretch { start, end, bits, is_hidden }) = event else return Damage {}.tally()
  (first, second) = (end.first - start.first, end.second - start.second)
  Tally {
    stretches: 1,
    lost: if first > second { first - second } else { 0 },
    added: if second > first { second - first } else { 0 },
    garbled: if first == second { 0 } else { min(first, second) },
    bits: bits else 0,
    hidden: if is_hidden { 1 } else { 0 },
  }
}

pub spec fn tally_of(events: [Event]) -> Tally {
  last = events.last() else return Damage {}.tally()
  tally_of(events[..events.size - 1]).plus(tally_of_event(last))
}

pub proof fn tallies_join(events: [Event], more: [Event]) {
  decreases more.size
  claim tally_of(events + more) == tally_of(events).plus(tally_of(more))

  if more.size > 0 { tallies_join(events, more[..more.size - 1]) }
}

pub fn Damage.add(edit self, stretch: Stretch) {
  claim @tally() == (old self).tally().plus(tally_of_event(:differs(stretch)))

  @stretches += 1
  if stretch.is_hidden { @hidden += 1 }
  if stretch.has_equal_sizes() {
    @bits += stretch.bits else 0
  } else {
    (first, second) = (stretch.first_size(), stretch.second_size())
    smaller = min(first, second)
    @garbled += smaller
    @lost += first - smaller
    @added += second - smaller
  }
}

pub fn Damage.plus(self, other: Damage) -> Damage {
  claim result.tally() == @tally().plus(other.tally())

  Damage {
    stretches: @stretches + other.stretches,
    lost: @lost + other.lost,
    added: @added + other.added,
    garbled: @garbled + other.garbled,
    bits: @bits + other.bits,
    hidden: @hidden + other.hidden,
  }
}

pub data Totals { paired: Size, damage: Damage } where damage.bits <= 8 * paired

// The totals of all that's before `at`, if this is the damage in it.
pub fn Damage.totals_at(self, at: Point) -> Totals {
  require at.first - @lost == at.second - @added

  // Every byte is counted once.
  claim result.paired + @garbled + @lost == at.first
  claim result.paired + @garbled + @added == at.second
  claim result.damage == self

  Totals { paired: at.first - @garbled - @lost, damage: self }
}

pub fn Totals.ber(self) -> Rate { Rate { part: @damage.bits, whole: 8 * @paired } }

pub fn Totals.loss(self) -> Rate {
  unpaired = @damage.lost + @damage.added + @damage.garbled
  Rate { part: unpaired, whole: @paired + unpaired }
}

// Some bytes are paired and neither rate is above its mark, for `first` bytes of the first stream
// that have this damage.
pub spec fn Tally.passes(self, first: Int, marks: Marks) -> Bool {
  paired = first - @lost - @garbled
  unpaired = @lost + @added + @garbled
  paired > 0
    and @bits * 1_000_000_000_000_000_000 <= marks.ber.units * (8 * paired)
    and unpaired * 1_000_000_000_000_000_000 <= marks.loss.units * (paired + unpaired)
}

pub fn Totals.passes(self, marks: Marks) -> Bool {
  claim result == @damage.tally().passes(@paired + @damage.garbled + @damage.lost, marks)

  // Marks of 0 let no flipped bit through, and no byte that's lost, added or garbled.
  claim if result and marks.ber.units == 0 { @damage.bits == 0 }
  claim if result and marks.loss.units == 0 { @damage.lost + @damage.added + @damage.garbled == 0 }

  @paired > 0 and @ber().is_within(marks.ber) and @loss().is_within(marks.loss)
}

pub type Verdict = no_marks | passed | failed

pub fn Totals.verdict(self, pass_marks: Marks?) -> Verdict {
  marks = pass_marks else return :no_marks
  if @passes(marks) { :passed } else { :failed }
}
