test "every event reads back from its line, but a hidden stretch has none" (event: Event) {
  var text = ""
  before = if event is :reached(at) {
    Damage { lost: at.first, added: at.second }
  } else {
    Damage {}
  }

  add_event(edit text, event, before)
  if event is :differs(Stretch { is_hidden: true, .. }) {
    expect text == ""
  } else {
    expect parse_event(try text.strip_suffix("\n")) == event
  }
}

test parse_line {
  "end first=1 second=2"   => :event(:ended(Point { first: 1, second: 2 }))
  "hidden stretches=2"     => :hidden
  "total stretches=1 paired=2 lost=3 added=4 garbled=5 bits=6 ber=7 loss=8" => :total
  "check crc32=0138bb5b"   => :check(0x0138_bb5b)
  "hidden"                 => none
  "total stretches=1"      => none
  "check first=1 second=2" => none
  ""                       => none
}

test parse_event {
  "end first=1 second=2"                     => :ended(Point { first: 1, second: 2 })
  "bytes second=7 00ff"                      => :new_bytes(7, [0, 255])
  ""                                         => none
  "end first=1"                              => none
  "end first=1 second=2 more"                => none
  "end second=1 first=2"                     => none
  "end first=-1 second=2"                    => none
  "end first=99999999999999999999 second=2"  => none
  "bytes second=7 00f"                       => none
  "lost first=1+2 second=1"                  => none
  "lost first=1+2 second=1+1"                => none
  "changed first=1+2 second=1+3 bits=1"      => none
  "changed first=1+2 second=1+2 bits="       => none
  "changed first=1+2 second=1+2 bits=1 more" => none
  "end first=1 second=1 bits=1"              => none
  "sofar first=1 second=1"                   => none
  "moved first=1+2 second=1+1"               => none
  "lost first=72057594037927935+9 second=1+0" => none
}

test is_total_line {
  "total stretches=1 paired=2 lost=3 added=4 garbled=5 bits=6 ber=7 loss=8" => true
  "total stretches=1 paired=2 lost=3 added=4 garbled=5 bits=6 ber=7" => false
  "total stretches=1 paired=2 lost=3 added=4 garbled=5 bits=6 ber=7 loss=8check crc32=0" => false
  "total stretches=1 paired=2 lost=3 added=4 garbled=5 bits=6 ber=7 loss=8 result=fail" => true
  "total" => false
  ""      => false
}

test "every checksum reads back from its line" (crc32: u32) {
  expect parse_check(check_line(crc32)) == crc32
}

test parse_check {
  "check crc32=00000000"      => 0
  "check crc32=0138bb5b"      => 0x0138_bb5b
  "check crc32=138bb5b"       => none
  "check crc32=00138bb5b"     => none
  "check crc32=0138BB5B"      => none
  "check crc32=0138bb5b more" => none
  "check crc32="              => none
}

test "offsets beyond a terabyte are printed in full" {
  start = Point { first: 1 << 40, second: 1 << 41 }
  var text = ""
  add_event(
    edit text,
    :differs(Stretch { start, end: Point { ..start, first: 1 << 42 } }),
    Damage {},
  )
  expect text == "lost first=1099511627776+3298534883328 second=2199023255552+0\n"
}

// `apply` refuses a longer line, and a leg's text would have to grow for one.
test "no line is longer than max_line_size" {
  half = Point { first: Size.largest() / 2, second: Size.largest() / 2 }
  end = Point { first: Size.largest(), second: Size.largest() }
  event: Event = each(
    :differs(Stretch { start: half, end, bits: 8 * half.first }),
    :adrift(end),
    :new_bytes(end.second, List.filled(comparer.max_bytes_per_event, u8(0xff))),
    :reached(end),
    :ended(end),
  )

  var text = ""
  many = Size.largest() / 4
  add_event(edit text, event, Damage {
    stretches: many,
    lost: many,
    added: many,
    garbled: many,
    bits: 8 * many,
  })

  expect text.size <= max_line_size
}

test "nor is a line of totals" {
  many = Size.largest() / 4
  damage = Damage { stretches: many, lost: many, added: many, garbled: many, bits: 8 * many }
  var text = ""
  add_total_line(edit text, Totals { paired: many, damage }, :passed)
  expect text.size <= max_line_size
}
