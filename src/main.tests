// These tests run the real main on a simulated machine.
import random
import server/scenarios { CommandResult, run_command, start_command, write_file }
import ./model

const sent = "The quick brown fox jumps over the lazy dog, and then it runs far away."
const received = "The brown fox jumps right over the hazy dog, and then it runs far away."

const differences = """
  lost first=4+6 second=4+0
  added first=26+0 second=20+6
  changed first=35+1 second=35+1
  end first=71 second=71

  """

const differences_with_bytes = """
  lost first=4+6 second=4+0
  bytes second=20 726967687420
  added first=26+0 second=20+6
  bytes second=35 68
  changed first=35+1 second=35+1
  check crc32=ff907a83
  end first=71 second=71

  """

// The report from "the quick brown fox" to "the quick green fox".
const green_stretch = "bytes second=10 67726565\nchanged first=10+4 second=10+4\n"
const green_check = "check crc32=3138bb5b\n"
const green_end = "end first=19 second=19\n"

fn with_tool(scene: fn()) {
  files = [("sent", sent.bytes), ("received", received.bytes), ("empty", "".bytes)]
  scenarios.run(main, autostart: false, files: files, scene)
}

fn trouble(message: Str) -> CommandResult {
  CommandResult { exit_code: 2, stderr: "streamcmp: {message}\n" }
}

test "equal streams exit with 0" with scenarios {
  with_tool(() => {
    expect run_command("compare sent sent") == CommandResult { stdout: "end first=71 second=71\n" }
    expect run_command("compare empty -") == CommandResult { stdout: "end first=0 second=0\n" }
  })
}

test "lost, added and changed stretches are printed, and exit with 1" with scenarios {
  with_tool(() => {
    expected = CommandResult { exit_code: 1, stdout: differences }
    expect run_command("compare -m 6 sent received") == expected
    expect run_command("compare -m 6 -w 1K - received", input: sent) == expected
    expect run_command("compare sent - --match 6", input: received) == expected
  })
}

test "--bytes adds the new bytes" with scenarios {
  with_tool(() => {
    expect run_command("compare -m 6 --bytes sent received")
      == CommandResult { exit_code: 1, stdout: differences_with_bytes }
  })
}

test "--bytes adds a check line, even for equal or empty streams" with scenarios {
  with_tool(() => {
    write_file("a", "the quick brown fox")
    write_file("b", "the quick green fox")
    expect run_command("compare -b -m 4 a b")
      == CommandResult { exit_code: 1, stdout: green_stretch + green_check + green_end }

    write_file("a", "123456789")
    expect run_command("compare --bytes a -", input: "123456789")
      == CommandResult { stdout: "check crc32=cbf43926\nend first=9 second=9\n" }

    write_file("a", "gone")
    expect run_command("compare -b a empty") == CommandResult {
      exit_code: 1,
      stdout: "lost first=0+4 second=0+0\ncheck crc32=00000000\nend first=4 second=0\n",
    }

    expect run_command("compare -b empty empty")
      == CommandResult { stdout: "check crc32=00000000\nend first=0 second=0\n" }
  })
}

test "--totals counts the bits of a changed stretch whose sizes are equal" with scenarios {
  with_tool(() => {
    compared = run_command("compare -m 6 -b {each("-t", "--totals")} sent received")
    expect compared.stdout.contains("changed first=35+1 second=35+1 bits=1\n")
    expect run_command("apply sent -", input: compared.stdout) == CommandResult { stdout: received }
  })
}

test "--totals adds up each kind of stretch, adrift or not" with scenarios {
  with_tool(() => {
    write_file("a", "abcdefghijklmnopqrstuvwxyz0123456789")
    write_file("b", "abcdEfghilmnop++qrstu###xyz0123456789")
    kinds = """
      changed first=4+1 second=4+1 bits=1
      lost first=9+2 second=9+0
      added first=16+0 second=14+2
      changed first=21+2 second=21+3
      total stretches=4 paired=32 lost=2 added=3 garbled=2 bits=1 ber=3.91e-03 loss=1.79e-01
      end first=36 second=37

      """
    expect run_command("compare -t -m 4 a b") == CommandResult { exit_code: 1, stdout: kinds }

    write_file("a", "headabcdefghijklmnopqrstuvwxyztail")
    adrift = """
      adrift first=4 second=4
      changed first=4+26 second=4+26 bits=31
      total stretches=1 paired=34 lost=0 added=0 garbled=0 bits=31 ber=1.14e-01 loss=0.00e+00
      end first=34 second=34

      """
    expect run_command(
      "compare --totals -w 8 -m 4 a -",
      input: "headABCDEFGHIJKLMNOPQRSTUVWXY%tail",
    ) == CommandResult { exit_code: 1, stdout: adrift }

    nothing = """
      total stretches=0 paired=0 lost=0 added=0 garbled=0 bits=0 ber=0.00e+00 loss=0.00e+00
      check crc32=00000000
      end first=0 second=0

      """
    expect run_command("compare -tb empty empty") == CommandResult { stdout: nothing }
  })
}

test "the totals are the model's, and apply reads past them" (seed: u64, texture: model.Texture)
    with scenarios {
  var rng = random.new(seed)
  match_size = 1 + rng.below(8)
  window = 2 * match_size + rng.below(30)
  first = model.sample(edit rng, texture, rng.below(300))
  second = model.damaged(edit rng, texture, first, 60)
  found = model.stretches(first, second, window, match_size)
  interval = [none, some(1 + rng.below(4)), some(1 + rng.below(100))][rng.below(3)]
  option = if interval is some(size) { "--every {size}" } else { "-t" }
  with_tool(() => {
    write_file("first", first)
    compared = run_command("compare {option} -b -w {window} -m {match_size} first -", input: second)
    expect compared.exit_code == Int(first != second)
    lines = compared.stdout.lines().filter(line => line.cut(' ').0 is not "adrift" | "bytes")
    expect lines.join("\n")
      == model.measured(first, second, found, interval)
        + "check crc32={model.crc32(second).hex(8)}\nend first={first.size} second={second.size}"

    write_file("report", compared.stdout)
    process = start_command("apply first report")
    expect process.wait_for_exit(1m) == 0 and process.stdout_bytes() == second
  })
}

test "a mark is held to the exact rate, and one that's left out is 0" with scenarios {
  with_tool(() => {
    write_file("a", "abcdef")
    write_file("b", "abef")
    lines = """
      lost first=2+2 second=2+0
      total stretches=1 paired=4 lost=2 added=0 garbled=0 bits=0 ber=0.00e+00 loss=3.33e-01 result=fail
      end first=6 second=4

      """
    expect run_command("compare --max-ber 1e-9 --max-loss 3.33e-01 -m 2 a b")
      == CommandResult { exit_code: 1, stdout: lines }
    expect run_command("compare --max-loss 3.34e-01 -m 2 a b")
      == CommandResult { stdout: lines.replace("fail", "pass") }

    write_file("b", "x")
    added = """
      added first=0+0 second=0+1
      total stretches=1 paired=0 lost=0 added=1 garbled=0 bits=0 ber=0.00e+00 loss=1.00e+00 result=fail
      end first=0 second=1

      """
    expect run_command("compare --max-ber 1 empty b")
      == CommandResult { exit_code: 1, stdout: added }
  })
}

test "the result and the exit code agree, on each side of each mark" with scenarios {
  (marks, passes) = each(
    ("--max-ber 0.03125 a flipped", true),
    ("--max-ber 0.031249999999999999 a flipped", false),
    ("--max-loss 1 a flipped", false),
    ("--max-loss 0.25 a short", true),
    ("--max-loss 0.249999999999999999 a short", false),
    ("--max-ber 1 a short", false),
    ("--max-ber 0 a a", true),
    ("--max-loss 0 empty empty", false),
  )

  with_tool(() => {
    write_file("a", "abcd")
    write_file("flipped", "aBcd")
    write_file("short", "abc")
    result = run_command("compare {marks}")
    expect result.exit_code == if passes { 0 } else { 1 }
    expect result.stdout.contains(if passes { " result=pass\nend " } else { " result=fail\nend " })
  })
}

test "two empty streams are equal, but pass no mark" with scenarios {
  total = "total stretches=0 paired=0 lost=0 added=0 garbled=0 bits=0 ber=0.00e+00 loss=0.00e+00"
  with_tool(() => {
    expect run_command("compare {each("--max-ber 0", "--max-ber 1 --max-loss 1")} empty -")
      == CommandResult { exit_code: 1, stdout: "{total} result=fail\nend first=0 second=0\n" }
    expect run_command("compare --totals empty -")
      == CommandResult { stdout: "{total}\nend first=0 second=0\n" }
  })
}

test "the highest marks pass just the comparisons that pair a byte" (seed: u64) with scenarios {
  var rng = random.new(seed)
  first = model.sample(edit rng, :two_letters, rng.below(4))
  second = model.sample(edit rng, :two_letters, rng.below(4))
  with_tool(() => {
    write_file("first", first)
    result = run_command("compare --max-ber 1 --max-loss 1 first -", input: second)
    is_unmeasured = result.stdout.contains(" paired=0 ")
    expect result.exit_code == Int(is_unmeasured)
    expect result.stdout.contains(if is_unmeasured { " result=fail\n" } else { " result=pass\n" })
  })
}

test "a mark that isn't a rate is refused by name" with scenarios {
  with_tool(() => {
    for option in ["--max-ber", "--max-loss"] {
      for rate in ["1.5", "-0.1", "1e-19", "some", "-some"] {
        result = run_command("compare {option} {rate} sent sent")
        expect result.exit_code == 2 and result.stdout == "" and result.stderr.contains(option)
      }
    }
  })
}

test "--every prints running totals at each multiple, or after the stretch that passes it"
    with scenarios {
  with_tool(() => {
    write_file("a", "abcdefghijklmnopqrstuvwx")
    write_file("b", "abcd+efghirstuvwx!")
    lines = """
      sofar first=4 second=4 stretches=0 paired=4 lost=0 added=0 garbled=0 bits=0 ber=0.00e+00 loss=0.00e+00
      added first=4+0 second=4+1
      sofar first=8 second=9 stretches=1 paired=8 lost=0 added=1 garbled=0 bits=0 ber=0.00e+00 loss=1.11e-01
      lost first=9+8 second=10+0
      sofar first=17 second=10 stretches=2 paired=9 lost=8 added=1 garbled=0 bits=0 ber=0.00e+00 loss=5.00e-01
      sofar first=20 second=13 stretches=2 paired=12 lost=8 added=1 garbled=0 bits=0 ber=0.00e+00 loss=4.29e-01
      sofar first=24 second=17 stretches=2 paired=16 lost=8 added=1 garbled=0 bits=0 ber=0.00e+00 loss=3.60e-01
      added first=24+0 second=17+1
      total stretches=3 paired=16 lost=8 added=2 garbled=0 bits=0 ber=0.00e+00 loss=3.85e-01
      end first=24 second=18

      """
    expect run_command("compare --every 4 -m 4 a b")
      == CommandResult { exit_code: 1, stdout: lines }
  })
}

test "all of the options work together, and apply takes their report" with scenarios {
  with_tool(() => {
    write_file("a", "abcd")
    write_file("b", "aBcd")
    lines = """
      bytes second=1 42
      changed first=1+1 second=1+1 bits=1
      sofar first=3 second=3 stretches=1 paired=3 lost=0 added=0 garbled=0 bits=1 ber=4.17e-02 loss=0.00e+00
      total stretches=1 paired=4 lost=0 added=0 garbled=0 bits=1 ber=3.13e-02 loss=0.00e+00 result=pass
      check crc32=d5cf8bf1
      end first=4 second=4

      """
    expect run_command("compare -b --every 3 --max-ber 0.03125 -m 2 a b")
      == CommandResult { stdout: lines }
    expect run_command("apply a -", input: lines) == CommandResult { stdout: "aBcd" }
  })
}

test "running totals don't wait for more input, and come before a stretch that starts there"
    with scenarios {
  sofar = "sofar first=4 second=4 stretches=0 paired=4 lost=0 added=0 garbled=0 bits=0 ber=0.00e+00 loss=0.00e+00\n"
  with_tool(() => {
    process = start_command("compare -b --every 4 -w 8 -m 4 sent -")
    process.type_text(sent[..4])
    expect process.wait_for_exit(1h) is none and process.stdout() == sofar
    process.type_text("########")
    expect process.wait_for_exit(1h) is none
    expect process.stdout() == "{sofar}adrift first=4 second=4\nbytes second=4 232323\n"
  })
}

test "--min-size lists a stretch that has that many bytes in either stream, and counts the rest"
    with scenarios {
  with_tool(() => {
    write_file("a", "abcdefghijklmnopqrstuvwxyz0123456789ABCDEFGH")
    write_file("b", "abcdEfghimnop++qrstu###xyz01%%456789ABCDEFGH")
    lines = """
      lost first=9+3 second=9+0
      changed first=21+2 second=20+3
      hidden stretches=3
      end first=44 second=44

      """
    expect run_command("compare --min-size 3 -m 4 a b")
      == CommandResult { exit_code: 1, stdout: lines }

    write_file("a", "abcdefghijkl")
    expect run_command("compare --min-size 1K -m 4 a -", input: "abcdeFghijkl")
      == CommandResult { exit_code: 1, stdout: "hidden stretches=1\nend first=12 second=12\n" }

    write_file("b", "abcdijkl++++")
    none_hidden = "lost first=4+4 second=4+0\nadded first=12+0 second=8+4\nend first=12 second=12\n"
    expect run_command("compare --min-size 4 -m 4 a b")
      == CommandResult { exit_code: 1, stdout: none_hidden }
    expect run_command("compare --min-size 1G a a")
      == CommandResult { stdout: "end first=12 second=12\n" }
  })
}

test "a stretch that's adrift is listed whatever its size, but not the next" with scenarios {
  with_tool(() => {
    write_file("a", "headabcdefghijklmnopqrstuvwxyztail-one-two")
    write_file("b", "headABCDEFGHIJKLMNOPQRSTUVWXYZtail-One-two")
    lines = """
      adrift first=4 second=4
      changed first=4+26 second=4+26
      hidden stretches=1
      end first=42 second=42

      """
    expect run_command("compare --min-size 100 -w 8 -m 4 a b")
      == CommandResult { exit_code: 1, stdout: lines }
  })
}

test "hidden stretches count toward the running totals" with scenarios {
  with_tool(() => {
    write_file("a", "abcdefghijklmnopqrstuvwx")
    write_file("b", "abcDefghiqrstuvwx!")
    lines = """
      sofar first=4 second=4 stretches=1 paired=4 lost=0 added=0 garbled=0 bits=1 ber=3.13e-02 loss=0.00e+00
      sofar first=8 second=8 stretches=1 paired=8 lost=0 added=0 garbled=0 bits=1 ber=1.56e-02 loss=0.00e+00
      lost first=9+7 second=9+0
      sofar first=16 second=9 stretches=2 paired=9 lost=7 added=0 garbled=0 bits=1 ber=1.39e-02 loss=4.38e-01
      sofar first=20 second=13 stretches=2 paired=13 lost=7 added=0 garbled=0 bits=1 ber=9.62e-03 loss=3.50e-01
      sofar first=24 second=17 stretches=2 paired=17 lost=7 added=0 garbled=0 bits=1 ber=7.35e-03 loss=2.92e-01
      hidden stretches=2
      total stretches=3 paired=17 lost=7 added=1 garbled=0 bits=1 ber=7.35e-03 loss=3.20e-01
      end first=24 second=18

      """
    expect run_command("compare --min-size 2 -m 4 --every 4 a b")
      == CommandResult { exit_code: 1, stdout: lines }
  })
}

test "hidden stretches count toward the pass marks" with scenarios {
  with_tool(() => {
    write_file("a", "abcdefghijklmnop")
    write_file("b", "abcdEfghijklmnop")
    failing = """
      hidden stretches=1
      total stretches=1 paired=16 lost=0 added=0 garbled=0 bits=1 ber=7.81e-03 loss=0.00e+00 result=fail
      end first=16 second=16

      """
    expect run_command("compare --min-size 2 -m 4 --max-ber 1e-3 a b")
      == CommandResult { exit_code: 1, stdout: failing }

    passing = """
      hidden stretches=2
      total stretches=2 paired=15 lost=1 added=0 garbled=0 bits=1 ber=8.33e-03 loss=6.25e-02 result=pass
      end first=16 second=15

      """
    expect run_command(
      "compare --min-size 2 -m 4 --max-ber 0.01 --max-loss 0.0625 a -",
      input: "abcdEfghijlmnop",
    ) == CommandResult { stdout: passing }
  })
}

test "--min-size only takes out the lines that the model does, and none with --bytes" (
  seed: u64,
  texture: model.Texture,
) with scenarios {
  var rng = random.new(seed)
  match_size = 1 + rng.below(8)
  window = 2 * match_size + rng.below(30)
  first = model.sample(edit rng, texture, rng.below(300))
  second = model.damaged(edit rng, texture, first, 1 + rng.below(60))
  min_size = 1 + rng.below([4, 70][rng.below(2)])
  option =
    ["", "-t ", "--every {1 + rng.below(50)} ", "--max-ber 0.02 --max-loss 0.2 "][rng.below(4)]
  rest = "{option}-w {window} -m {match_size} first -"
  with_tool(() => {
    write_file("first", first)
    whole = run_command("compare {rest}", input: second)
    expect run_command("compare --min-size {min_size} {rest}", input: second)
      == CommandResult { ..whole, stdout: model.without_small(whole.stdout, min_size) }
    expect run_command("compare -b --min-size {min_size} {rest}", input: second)
      == run_command("compare -b {rest}", input: second)
  })
}

test "a report with --bytes and --min-size still rebuilds the second stream" with scenarios {
  with_tool(() => {
    compared = run_command("compare -m 6 -b --min-size {each(2, 7)} sent received")
    expect compared == CommandResult { exit_code: 1, stdout: differences_with_bytes }
    expect run_command("apply sent -", input: compared.stdout) == CommandResult { stdout: received }
  })
}

test "with --min-size, a large stretch is printed while its stream is still arriving"
    with scenarios {
  with_tool(() => {
    process = start_command("compare --min-size 6 -m 6 sent -")
    process.type_text(received[..30])
    expect process.wait_for_exit(1h) is none and process.stdout() == "lost first=4+6 second=4+0\n"
  })
}

test "a run that fails has no hidden line" with scenarios {
  with_tool(() => {
    write_file("rec", sent)
    process = start_command("compare --min-size 2 -m 6 rec -")
    process.type_text(received)
    expect process.wait_for_exit(1s) is none
    write_file("rec", "{sent}EXTRA")
    process.close_input()
    expect process.wait_for_exit(1m) == 2
    expect process.stdout() == "lost first=4+6 second=4+0\nadded first=26+0 second=20+6\n"
  })
}

test "a --min-size that isn't a size is refused by name" with scenarios {
  with_tool(() => {
    for size in ["0", "-1", "2G", "lots"] {
      result = run_command("compare --min-size {size} {each("", "-b ")}sent sent")
      expect result.exit_code == 2 and result.stdout == "" and result.stderr.contains("--min-size")
    }
  })
}

test "by default, differences that are less than 32 bytes apart are one stretch" with scenarios {
  with_tool(() => {
    expect run_command("compare sent received").stdout
      == "changed first=4+32 second=4+32\nend first=71 second=71\n"
  })
}

test "a flipped bit in filler is a bit error" with scenarios {
  with_tool(() => {
    write_file("a", "000000000000")
    write_file("b", "000010000000")
    lines = """
      changed first=4+1 second=4+1 bits=1
      total stretches=1 paired=12 lost=0 added=0 garbled=0 bits=1 ber=1.04e-02 loss=0.00e+00 result=fail
      end first=12 second=12

      """
    expect run_command("compare -m 4 --max-ber 0 --max-loss 0.5 a b")
      == CommandResult { exit_code: 1, stdout: lines }
  })
}

// Expects these lines, and then the end line.
fn expect_report(options: Str, first: Str, second: Str, lines: [Str]) {
  write_file("a", first)
  write_file("b", second)
  stdout = "{lines.join("\n")}\nend first={first.size} second={second.size}\n"
  expect run_command("compare {options} a b") == CommandResult { exit_code: 1, stdout }
}

test "filler only ends a stretch whose sizes are equal" with scenarios {
  with_tool(() => {
    expect_report("-m 4", "headabcd0000efgh0000ijkltail", "head00000000000000000000tail", [
      "changed first=4+4 second=4+4",
      "changed first=12+4 second=12+4",
      "changed first=20+4 second=20+4",
    ])
    expect_report("-m 4", "headXY00000000tail", "head00000000tail", [
      "changed first=4+2 second=4+2",
      "lost first=12+2 second=12+0",
    ])
  })
}

test "filler at the same place in both windows doesn't count once only one has moved on"
    with scenarios {
  with_tool(() => {
    expect_report("-w 8 -m 4", "abcdefghijkl0000wxyz", "QRS0000", [
      "adrift first=0 second=0",
      "changed first=0+20 second=0+7",
    ])
  })
}

test "a loss can end in filler that reaches the end of both streams" with scenarios {
  with_tool(() => {
    expect_report("-m 4", "headabcdefgh000000", "head000000", ["lost first=4+8 second=4+0"])
  })
}

test "with a match of 1, nothing is filler" with scenarios {
  with_tool(() => {
    expect_report("-m 1", "abcde", "acdf", [
      "lost first=1+1 second=1+0",
      "changed first=4+1 second=3+1",
    ])
  })
}

test "a stretch that outlasts the window is announced" with scenarios {
  with_tool(() => {
    expect run_command("compare -w 64 sent empty").stdout
      == "adrift first=0 second=0\nlost first=0+71 second=0+0\nend first=71 second=0\n"
  })
}

test "a stretch is printed while its stream is still arriving" with scenarios {
  with_tool(() => {
    process = start_command("compare -m 6 sent -")
    process.type_text(received[..30])
    expect process.wait_for_exit(1h) is none
    expect process.stdout() == "lost first=4+6 second=4+0\n"

    process.type_text(received[30..])
    process.close_input()
    expect process.wait_for_exit(1m) == 1
    expect process.stdout() == differences
  })
}

test "a long loss is printed once twice its size has come" with scenarios {
  var rng = random.new(1)
  first = rng.bytes(100_000).map(byte => 'a' + byte % 26)
  with_tool(() => {
    write_file("first", concat([".".repeat(3000), first]))
    process = start_command("compare first -")
    process.type_text(first[..2 * 3000 + 32].utf8_lossy())
    expect process.wait_for_exit(1s) is none
    expect process.stdout() == "lost first=0+3000 second=0+0\n"
  })
}

test "input that can't be read exits with 2, and the report has no end line" with scenarios {
  with_tool(() => {
    expect run_command("compare sent x") == trouble("\"x\": no such file or folder")
    expect run_command("compare sent .") == trouble("\".\": it's a folder")
    expect run_command("compare - -")
      == trouble("both inputs are the same stream, which can only be read once")
  })
}

test "a recording that grows or shrinks while it's compared exits with 2" with scenarios {
  with_tool(() => {
    write_file("rec", "abcdef")
    process = start_command("compare {each("", "-t ", "--max-ber 1 --max-loss 1 ")}- rec")
    expect process.wait_for_exit(1s) is none
    write_file("rec", each("abcdefEXTRA", "abc"))
    process.type_text("abcdef")
    process.close_input()
    expect process.wait_for_exit(1m) == 2 and process.stdout() == ""
    expect process.stderr() == "streamcmp: \"rec\": its size changed while it was being read\n"
  })
}

test "only a file that has kept its size gets an end line, whenever it's written to" (
  seed: u64,
  is_file_first: Bool,
) with scenarios {
  var rng = random.new(seed)
  stream = rng.bytes(rng.below(300))
  before = [stream, model.damaged(edit rng, :noise, stream, 100), []][rng.below(3)].list()
  after = [
    before,
    before + rng.bytes(1 + rng.below(9)),
    before[..rng.below(before.size + 1)],
  ][rng.below(3)].list()
  pause = rng.below(stream.size + 1)
  with_tool(() => {
    write_file("rec", before)
    process = start_command(if is_file_first { "compare rec -" } else { "compare - rec" })
    process.type_bytes(stream[..pause])
    expect process.wait_for_exit(1s) is none
    write_file("rec", after)
    process.type_bytes(stream[pause..])
    process.close_input()

    is_same_size = after.size == before.size
    expect process.wait_for_exit(1m) == if is_same_size { Int(before != stream) } else { 2 }
    expect process.stdout().contains("end ") == is_same_size
    expect process.stderr().contains("\"rec\": its size changed") == not is_same_size
  })
}

test "sizes that are out of range are refused" with scenarios {
  with_tool(() => {
    for option in [
      "-w 0", "-w 2G", "-w lots", "-m 0", "-w 16 -m 17", "-w 16 -m 9", "--every 0", "--every 2G",
    ] {
      result = run_command("compare {option} sent sent")
      expect result.exit_code == 2 and result.stdout == ""
    }
  })
}

test "the help gives the exit code for running out of memory" with scenarios {
  with_tool(() => { expect run_command("--help").stdout.contains("102") })
}

test "a reader that goes away ends the tool with 141" with scenarios {
  with_tool(() => {
    process = start_command("compare sent received")
    process.close_output()
    expect process.wait_for_exit(1m) == 141
  })
}

test "apply rebuilds the second stream" with scenarios {
  with_tool(() => {
    expect run_command("apply sent -", input: differences_with_bytes)
      == CommandResult { stdout: received }
  })
}

test "apply takes a report that was saved on Windows" with scenarios {
  with_tool(() => {
    saved = "\u{feff}" + differences_with_bytes.replace("\n", "\r\n")
    expect run_command("apply sent -", input: saved) == CommandResult { stdout: received }
  })
}

test "applying any report gives the second stream" (seed: u64, texture: model.Texture)
    with scenarios {
  var rng = random.new(seed)
  match_size = 1 + rng.below(40)
  window = 2 * match_size + rng.below(300)
  first = model.sample(edit rng, texture, rng.below(1000))
  second = model.damaged(edit rng, texture, first, 200)
  with_tool(() => {
    write_file("first", first)
    compared = run_command("compare -b -w {window} -m {match_size} first -", input: second)
    expect compared.exit_code == Int(first != second)
    expect compared.stdout.contains("check crc32={model.crc32(second).hex(8)}\nend ")

    write_file("report", compared.stdout)
    process = start_command("apply first report")
    expect process.wait_for_exit(1m) == 0
    expect process.stdout_bytes() == second
  })
}

test "apply refuses other bytes of the right size, and a mistyped digit" with scenarios {
  with_tool(() => {
    write_file("a", "the quick brown fox")
    write_file("capitals", "THE QUICK BROWN FOX")
    lines = run_command("compare -b -m 4 a -", input: "the quick green fox").stdout
    result = if each(true, false) {
      run_command("apply capitals -", input: lines)
    } else {
      run_command("apply a -", input: lines.replace("67726565", "67726566"))
    }

    expect result.exit_code == 2 and result.stderr.contains("checksum")
  })
}

test "whatever is wrong with its inputs, apply only succeeds if it wrote the second stream" (
  seed: u64,
  texture: model.Texture,
) with scenarios {
  var rng = random.new(seed)
  first = model.sample(edit rng, texture, 1 + rng.below(300))
  second = model.damaged(edit rng, texture, first, 50)
  with_tool(() => {
    write_file("first", first)
    var given = copy first
    var lines = copy run_command("compare -b -m 4 first -", input: second).stdout.bytes
    for _ in 0..1 + rng.below(2) {
      match rng.below(3) {
        0 => given[rng.below(given.size)] ^= u8(1 + rng.below(255))
        1 => lines[rng.below(lines.size)] = "0123456789abcdef"[rng.below(16)]
        else => given.swap(rng.below(given.size), rng.below(given.size))
      }
    }

    write_file("given", given)
    write_file("report", lines)
    process = start_command("apply given report")
    code = process.wait_for_exit(1m)
    expect code == 2 or (code == 0 and process.stdout_bytes() == second)
  })
}

fn expect_refusal(first: Str, lines: Str, message: Str) {
  result = run_command("apply {first} -", input: lines)
  expect CommandResult { ..result, stdout: "" } == trouble(message)
}

test "apply refuses a report that's incomplete, or isn't about this stream" with scenarios {
  with_tool(() => {
    whole = differences_with_bytes
    write_file("longer", "{sent}!")
    expect_refusal(
      "sent",
      differences,
      "line 2 of the report: the new bytes are missing. Make the report with --bytes",
    )
    expect_refusal("sent", "", "line 1 of the report: the report stops before its end line")
    expect_refusal("sent", "hello\n", "line 1 of the report: this isn't a line of a report")
    endless = "x".repeat(1000)
    expect_refusal("sent", endless, "line 1 of the report: this isn't a line of a report")
    expect_refusal("sent", whole + endless, "line 7 of the report: there's more after the end line")
    expect_refusal("sent", whole + whole, "line 7 of the report: there's more after the end line")
    expect_refusal(
      "empty",
      whole,
      "line 1 of the report: the first stream is shorter than the report says",
    )
    expect_refusal(
      "longer",
      whole,
      "line 7 of the report: the first stream is longer than the report says",
    )
  })
}

test "apply refuses a report that hides a stretch, even if its sizes add up" with scenarios {
  with_tool(() => {
    lines = run_command("compare --min-size 2 sent -", input: sent.replace("lazy", "hazy")).stdout
    expect_refusal(
      "sent",
      lines,
      "line 1 of the report: some stretches were hidden. Make the report with --bytes",
    )
  })
}

test "apply holds its output to a check line, and does without one" with scenarios {
  with_tool(() => {
    write_file("a", "the quick brown fox")
    write_file("capitals", "THE QUICK BROWN FOX")
    (checked, unchecked) = (green_stretch + green_check + green_end, green_stretch + green_end)
    expect run_command("apply a -", input: checked)
      == CommandResult { stdout: "the quick green fox" }
    expect run_command("apply a -", input: unchecked)
      == CommandResult { stdout: "the quick green fox" }

    message = "line 3 of the report: the output has another checksum, so the first stream or the "
      + "report is wrong"
    expect_refusal("capitals", checked, message)
    expect_refusal("a", checked.replace("67726565", "67726566"), message)
    expect_refusal("a", checked.replace("3138bb5b", "3138bb5c"), message)
  })
}

test "apply refuses a check line anywhere but just before the end line" with scenarios {
  (lines, problem) = each(
    (green_check + green_stretch + green_end, "2 of the report: only the end line may follow"),
    (green_stretch + green_check + green_check + green_end, "4 of the report: only the end line"),
    (green_stretch + green_check + "adrift first=0 second=0\n" + green_end, "only the end line"),
    (green_stretch + green_end + green_check, "there's more after the end line"),
    (green_stretch + green_check, "the report stops before its end line"),
    (green_stretch + "check crc32=3138bb5\n" + green_end, "this isn't a line of a report"),
  )

  with_tool(() => {
    write_file("a", "the quick brown fox")
    result = run_command("apply a -", input: lines)
    expect result.exit_code == 2 and result.stderr.contains(problem)
  })
}

test "apply refuses lines whose offsets don't add up" with scenarios {
  lines = each(
    "lost first=9+1 second=9+0\nlost first=5+1 second=4+0",
    "lost first=9+1 second=9+0\nlost first=20+1 second=20+0",
    "bytes second=3 41\nbytes second=5 42",
    "bytes second=3 41\nadded first=4+0 second=4+1",
    "bytes second=3 4142\nadded first=3+0 second=3+1",
    "bytes second=71 41\nend first=71 second=72",
    "adrift first=0 second=0\nend first=71 second=70",
  )

  with_tool(() => {
    expect_refusal(
      "sent",
      lines,
      "line 2 of the report: the offsets don't follow from the lines before",
    )
  })
}

test "apply refuses a report that's cut short anywhere" with scenarios {
  with_tool(() => {
    for size in 0..differences_with_bytes.size - 1 {
      expect run_command("apply sent -", input: differences_with_bytes[..size]).exit_code == 2
    }
  })
}
