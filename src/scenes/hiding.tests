// Listing only the large stretches, with --min-size.
import random
import server/scenarios { CommandResult, run_command, start_command, write_file }
import ../model
import ./helpers { differences_with_bytes, expect_report, received, sent, with_tool }

test "--min-size lists a stretch that has that many bytes in either stream, and counts the rest"
    with scenarios {
  with_tool(() => {
    first = "abcdefghijklmnopqrstuvwxyz0123456789ABCDEFGH"
    expect_report("--min-size 3 -m 4", first, "abcdEfghimnop++qrstu###xyz01%%456789ABCDEFGH", [
      "lost first=9+3 second=9+0",
      "changed first=21+2 second=20+3",
      "hidden stretches=3",
    ])

    expect_report("--min-size 1K -m 4", "abcdefghijkl", "abcdeFghijkl", ["hidden stretches=1"])
    expect_report("--min-size 4 -m 4", "abcdefghijkl", "abcdijkl++++", [
      "lost first=4+4 second=4+0",
      "added first=12+0 second=8+4",
    ])

    expect_report("--min-size 1G", "abcdefghijkl", "abcdefghijkl", [], exit_code: 0)
  })
}

test "a stretch that's adrift is listed whatever its size, but not the next" with scenarios {
  with_tool(() => {
    first = "headabcdefghijklmnopqrstuvwxyztail-one-two"
    second = "headABCDEFGHIJKLMNOPQRSTUVWXYZtail-One-two"
    expect_report("--min-size 100 -w 8 -m 4", first, second, [
      "adrift first=4 second=4",
      "changed first=4+26 second=4+26",
      "hidden stretches=1",
    ])
  })
}

test "hidden stretches count toward the running totals" with scenarios {
  with_tool(() => {
    expect_report("--min-size 2 -m 4 --every 4", "abcdefghijklmnopqrstuvwx", "abcDefghiqrstuvwx!", [
      "sofar first=4 second=4 stretches=1 paired=4 lost=0 added=0 garbled=0 bits=1 ber=3.13e-02 loss=0.00e+00",
      "sofar first=8 second=8 stretches=1 paired=8 lost=0 added=0 garbled=0 bits=1 ber=1.56e-02 loss=0.00e+00",
      "lost first=9+7 second=9+0",
      "sofar first=16 second=9 stretches=2 paired=9 lost=7 added=0 garbled=0 bits=1 ber=1.39e-02 loss=4.38e-01",
      "sofar first=20 second=13 stretches=2 paired=13 lost=7 added=0 garbled=0 bits=1 ber=9.62e-03 loss=3.50e-01",
      "sofar first=24 second=17 stretches=2 paired=17 lost=7 added=0 garbled=0 bits=1 ber=7.35e-03 loss=2.92e-01",
      "hidden stretches=2",
      "total stretches=3 paired=17 lost=7 added=1 garbled=0 bits=1 ber=7.35e-03 loss=3.20e-01",
    ])
  })
}

test "hidden stretches count toward the pass marks" with scenarios {
  with_tool(() => {
    (first, options) = ("abcdefghijklmnop", "--min-size 2 -m 4")
    expect_report("{options} --max-ber 1e-3", first, "abcdEfghijklmnop", [
      "hidden stretches=1",
      "total stretches=1 paired=16 lost=0 added=0 garbled=0 bits=1 ber=7.81e-03 loss=0.00e+00 result=fail",
    ])

    passing = [
      "hidden stretches=2",
      "total stretches=2 paired=15 lost=1 added=0 garbled=0 bits=1 ber=8.33e-03 loss=6.25e-02 result=pass",
    ]
    marks = "--max-ber 0.01 --max-loss 0.0625"
    expect_report("{options} {marks}", first, "abcdEfghijlmnop", passing, exit_code: 0)
  })
}

test "--min-size only takes out the lines that the model does, and none with --bytes" (
  seed: u64,
  texture: model.Texture,
) with scenarios {
  var rng = random.new(seed)
  match_size = 1 + rng.below(8)
  window = 2 * match_size + rng.below(30)
  first = model.sample(edit rng, texture, rng.below(300))
  second = model.damaged(edit rng, texture, first, 1 + rng.below(60))
  min_size = 1 + rng.below([4, 70][rng.below(2)])
  option =
    ["", "-t ", "--every {1 + rng.below(50)} ", "--max-ber 0.02 --max-loss 0.2 "][rng.below(4)]
  rest = "{option}-w {window} -m {match_size} first -"
  with_tool(() => {
    write_file("first", first)
    whole = run_command("compare {rest}", input: second)
    expect run_command("compare --min-size {min_size} {rest}", input: second)
      == CommandResult { ..whole, stdout: model.without_small(whole.stdout, min_size) }
    expect run_command("compare -b --min-size {min_size} {rest}", input: second)
      == run_command("compare -b {rest}", input: second)
  })
}

test "with --bytes, --min-size hides nothing and isn't refused" with scenarios {
  with_tool(() => {
    expect_report("-b --min-size 1K -m 4", "the quick brown fox", "the quick green fox", [
      "bytes second=10 67726565",
      "changed first=10+4 second=10+4",
      "check crc32=3138bb5b",
    ])
  })
}

test "a report with --bytes and --min-size still rebuilds the second stream" with scenarios {
  with_tool(() => {
    compared = run_command("compare -m 6 -b --min-size {each(2, 7)} sent received")
    expect compared == CommandResult { exit_code: 1, stdout: differences_with_bytes }
    expect run_command("apply sent -", input: compared.stdout) == CommandResult { stdout: received }
  })
}

test "with --min-size, a large stretch is printed while its stream is still arriving"
    with scenarios {
  with_tool(() => {
    process = start_command("compare --min-size 6 -m 6 sent -")
    process.type_text(received[..30])
    expect process.wait_for_exit(1h) is none and process.stdout() == "lost first=4+6 second=4+0\n"
  })
}

test "a run that fails has no hidden line" with scenarios {
  with_tool(() => {
    write_file("rec", sent)
    process = start_command("compare --min-size 2 -m 6 rec -")
    process.type_text(received)
    expect process.wait_for_exit(1s) is none
    write_file("rec", "{sent}EXTRA")
    process.close_input()
    expect process.wait_for_exit(1m) == 2
    expect process.stdout() == "lost first=4+6 second=4+0\nadded first=26+0 second=20+6\n"
  })
}

test "a --min-size that isn't a size is refused by name" with scenarios {
  with_tool(() => {
    for size in ["0", "-1", "2G", "lots"] {
      result = run_command("compare --min-size {size} {each("", "-b ")}sent sent")
      expect result.exit_code == 2 and result.stdout == "" and result.stderr.contains("--min-size")
    }
  })
}
