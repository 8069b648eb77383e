// Where a stretch ends, and how soon it's printed.
import random
import server/scenarios { start_command, write_file }
import ./helpers { differences, expect_report, received, sent, with_tool }

test "by default, differences that are less than 32 bytes apart are one stretch" with scenarios {
  with_tool(() => {
    expect_report("", sent, received, ["changed first=4+32 second=4+32"])
  })
}

test "differences with a whole match between them are two stretches" with scenarios {
  with_tool(() => {
    expect_report("-m 4", "abcdefghijklmnop", "aBcdeFghijKlmnop", [
      "changed first=1+5 second=1+5",
      "changed first=10+1 second=10+1",
    ])
  })
}

test "of points that are as near, the most even wins, and then the larger loss" with scenarios {
  with_tool(() => {
    expect_report("-m 2", "AB12YZ", "YZ12AB", [
      "changed first=0+2 second=0+2",
      "changed first=4+2 second=4+2",
    ])
    expect_report("-m 4", "headABCDWXYZtail", "headWXYZABCDtail", [
      "lost first=4+4 second=4+0",
      "added first=12+0 second=8+4",
    ])
  })
}

test "a stretch that outlasts the window is announced" with scenarios {
  with_tool(() => {
    expect_report("-w 64", sent, "", ["adrift first=0 second=0", "lost first=0+71 second=0+0"])
  })
}

test "a flipped bit in filler is a bit error" with scenarios {
  with_tool(() => {
    expect_report("-m 4 --max-ber 0 --max-loss 0.5", "000000000000", "000010000000", [
      "changed first=4+1 second=4+1 bits=1",
      "total stretches=1 paired=12 lost=0 added=0 garbled=0 bits=1 ber=1.04e-02 loss=0.00e+00 result=fail",
    ])
  })
}

test "filler only ends a stretch whose sizes are equal" with scenarios {
  with_tool(() => {
    expect_report("-m 4", "headabcd0000efgh0000ijkltail", "head00000000000000000000tail", [
      "changed first=4+4 second=4+4",
      "changed first=12+4 second=12+4",
      "changed first=20+4 second=20+4",
    ])
    expect_report("-m 4", "headXY00000000tail", "head00000000tail", [
      "changed first=4+2 second=4+2",
      "lost first=12+2 second=12+0",
    ])
  })
}

test "filler at the same place in both windows doesn't count once only one has moved on"
    with scenarios {
  with_tool(() => {
    expect_report("-w 8 -m 4", "abcdefghijkl0000wxyz", "QRS0000", [
      "adrift first=0 second=0",
      "changed first=0+20 second=0+7",
    ])
  })
}

test "a loss can end in filler that reaches the end of both streams" with scenarios {
  with_tool(() => {
    expect_report("-m 4", "headabcdefgh000000", "head000000", ["lost first=4+8 second=4+0"])
  })
}

test "with a match of 1, nothing is filler" with scenarios {
  with_tool(() => {
    expect_report("-m 1", "abcde", "acdf", [
      "lost first=1+1 second=1+0",
      "changed first=4+1 second=3+1",
    ])
  })
}

test "a stretch is printed while its stream is still arriving" with scenarios {
  with_tool(() => {
    process = start_command("compare -m 6 sent -")
    process.type_text(received[..30])
    expect process.wait_for_exit(1h) is none
    expect process.stdout() == "lost first=4+6 second=4+0\n"

    process.type_text(received[30..])
    process.close_input()
    expect process.wait_for_exit(1m) == 1
    expect process.stdout() == differences
  })
}

test "a long loss is printed once twice its size has come" with scenarios {
  var rng = random.new(1)
  first = rng.bytes(100_000).map(byte => 'a' + byte % 26)
  with_tool(() => {
    write_file("first", concat([".".repeat(3000), first]))
    process = start_command("compare first -")
    process.type_text(first[..2 * 3000 + 32].utf8_lossy())
    expect process.wait_for_exit(1s) is none
    expect process.stdout() == "lost first=0+3000 second=0+0\n"
  })
}
