// Measuring a link, with --totals, --every and the pass marks.
import random
import server/scenarios { CommandResult, run_command, start_command, write_file }
import ../model
import ./helpers { expect_rebuilt, expect_report, received, sent, with_tool }

const empty_total =
  "total stretches=0 paired=0 lost=0 added=0 garbled=0 bits=0 ber=0.00e+00 loss=0.00e+00"

test "--totals counts the bits of a changed stretch whose sizes are equal" with scenarios {
  with_tool(() => {
    compared = run_command("compare -m 6 -b {each("-t", "--totals")} sent received")
    expect compared.stdout.contains("changed first=35+1 second=35+1 bits=1\n")
    expect run_command("apply sent -", input: compared.stdout) == CommandResult { stdout: received }
  })
}

test "--totals adds up each kind of stretch, adrift or not" with scenarios {
  with_tool(() => {
    alphabet = "abcdefghijklmnopqrstuvwxyz"
    expect_report("-t -m 4", "{alphabet}0123456789", "abcdEfghilmnop++qrstu###xyz0123456789", [
      "changed first=4+1 second=4+1 bits=1",
      "lost first=9+2 second=9+0",
      "added first=16+0 second=14+2",
      "changed first=21+2 second=21+3",
      "total stretches=4 paired=32 lost=2 added=3 garbled=2 bits=1 ber=3.91e-03 loss=1.79e-01",
    ])

    capitals = "ABCDEFGHIJKLMNOPQRSTUVWXY%"
    expect_report("--totals -w 8 -m 4", "head{alphabet}tail", "head{capitals}tail", [
      "adrift first=4 second=4",
      "changed first=4+26 second=4+26 bits=31",
      "total stretches=1 paired=34 lost=0 added=0 garbled=0 bits=31 ber=1.14e-01 loss=0.00e+00",
    ])

    expect_report("-tb", "", "", [empty_total, "check crc32=00000000"], exit_code: 0)
  })
}

test "the totals are the model's, and apply reads past them" (seed: u64, texture: model.Texture)
    with scenarios {
  var rng = random.new(seed)
  match_size = 1 + rng.below(8)
  window = 2 * match_size + rng.below(30)
  first = model.sample(edit rng, texture, rng.below(300))
  second = model.damaged(edit rng, texture, first, 60)
  found = model.stretches(first, second, window, match_size)
  interval = [none, some(1 + rng.below(4)), some(1 + rng.below(100))][rng.below(3)]
  option = if interval is some(size) { "--every {size}" } else { "-t" }
  with_tool(() => {
    write_file("first", first)
    compared = run_command("compare {option} -b -w {window} -m {match_size} first -", input: second)
    expect compared.exit_code == Int(first != second)
    lines = compared.stdout.lines().filter(line => line.cut(' ').0 is not "adrift" | "bytes")
    expect lines.join("\n")
      == model.measured(first, second, found, interval)
        + "check crc32={model.crc32(second).hex(8)}\nend first={first.size} second={second.size}"

    expect_rebuilt(first, compared.stdout, second)
  })
}

test "--every prints running totals at each multiple, or after the stretch that passes it"
    with scenarios {
  with_tool(() => {
    expect_report("--every 4 -m 4", "abcdefghijklmnopqrstuvwx", "abcd+efghirstuvwx!", [
      "sofar first=4 second=4 stretches=0 paired=4 lost=0 added=0 garbled=0 bits=0 ber=0.00e+00 loss=0.00e+00",
      "added first=4+0 second=4+1",
      "sofar first=8 second=9 stretches=1 paired=8 lost=0 added=1 garbled=0 bits=0 ber=0.00e+00 loss=1.11e-01",
      "lost first=9+8 second=10+0",
      "sofar first=17 second=10 stretches=2 paired=9 lost=8 added=1 garbled=0 bits=0 ber=0.00e+00 loss=5.00e-01",
      "sofar first=20 second=13 stretches=2 paired=12 lost=8 added=1 garbled=0 bits=0 ber=0.00e+00 loss=4.29e-01",
      "sofar first=24 second=17 stretches=2 paired=16 lost=8 added=1 garbled=0 bits=0 ber=0.00e+00 loss=3.60e-01",
      "added first=24+0 second=17+1",
      "total stretches=3 paired=16 lost=8 added=2 garbled=0 bits=0 ber=0.00e+00 loss=3.85e-01",
    ])
  })
}

test "running totals don't wait for more input, and come before a stretch that starts there"
    with scenarios {
  sofar = "sofar first=4 second=4 stretches=0 paired=4 lost=0 added=0 garbled=0 bits=0 ber=0.00e+00 loss=0.00e+00\n"
  with_tool(() => {
    process = start_command("compare -b --every 4 -w 8 -m 4 sent -")
    process.type_text(sent[..4])
    expect process.wait_for_exit(1h) is none and process.stdout() == sofar
    process.type_text("########")
    expect process.wait_for_exit(1h) is none
    expect process.stdout() == "{sofar}adrift first=4 second=4\nbytes second=4 232323\n"
  })
}

test "a mark is held to the exact rate, and one that's left out is 0" with scenarios {
  with_tool(() => {
    lost = "lost first=2+2 second=2+0"
    total = "total stretches=1 paired=4 lost=2 added=0 garbled=0 bits=0 ber=0.00e+00 loss=3.33e-01"
    (failing, passing) = ("{total} result=fail", "{total} result=pass")
    expect_report("--max-ber 1e-9 --max-loss 3.33e-01 -m 2", "abcdef", "abef", [lost, failing])
    expect_report("--max-loss 3.34e-01 -m 2", "abcdef", "abef", [lost, passing], exit_code: 0)

    expect_report("--max-ber 1", "", "x", [
      "added first=0+0 second=0+1",
      "total stretches=1 paired=0 lost=0 added=1 garbled=0 bits=0 ber=0.00e+00 loss=1.00e+00 result=fail",
    ])
  })
}

test "the result and the exit code agree, on each side of each mark" with scenarios {
  (marks, passes) = each(
    ("--max-ber 0.03125 a flipped", true),
    ("--max-ber 0.031249999999999999 a flipped", false),
    ("--max-loss 1 a flipped", false),
    ("--max-loss 0.25 a short", true),
    ("--max-loss 0.249999999999999999 a short", false),
    ("--max-ber 1 a short", false),
    ("--max-ber 0 a a", true),
    ("--max-loss 0 empty empty", false),
  )

  with_tool(() => {
    write_file("a", "abcd")
    write_file("flipped", "aBcd")
    write_file("short", "abc")
    result = run_command("compare {marks}")
    expect result.exit_code == if passes { 0 } else { 1 }
    expect result.stdout.contains(if passes { " result=pass\nend " } else { " result=fail\nend " })
  })
}

test "two empty streams are equal, but pass no mark" with scenarios {
  with_tool(() => {
    marks = each("--max-ber 0", "--max-ber 1 --max-loss 1")
    expect_report(marks, "", "", ["{empty_total} result=fail"])
    expect_report("--totals", "", "", [empty_total], exit_code: 0)
  })
}

test "the highest marks pass just the comparisons that pair a byte" (seed: u64) with scenarios {
  var rng = random.new(seed)
  first = model.sample(edit rng, :two_letters, rng.below(4))
  second = model.sample(edit rng, :two_letters, rng.below(4))
  with_tool(() => {
    write_file("first", first)
    result = run_command("compare --max-ber 1 --max-loss 1 first -", input: second)
    is_unmeasured = result.stdout.contains(" paired=0 ")
    expect result.exit_code == Int(is_unmeasured)
    expect result.stdout.contains(if is_unmeasured { " result=fail\n" } else { " result=pass\n" })
  })
}

test "a mark that isn't a rate is refused by name" with scenarios {
  with_tool(() => {
    for option in ["--max-ber", "--max-loss"] {
      for rate in ["1.5", "-0.1", "1e-19", "some", "-some"] {
        result = run_command("compare {option} {rate} sent sent")
        expect result.exit_code == 2 and result.stdout == "" and result.stderr.contains(option)
      }
    }
  })
}

test "all of the options work together, and apply takes their report" with scenarios {
  with_tool(() => {
    write_file("a", "abcd")
    write_file("b", "aBcd")
    lines = """
      bytes second=1 42
      changed first=1+1 second=1+1 bits=1
      sofar first=3 second=3 stretches=1 paired=3 lost=0 added=0 garbled=0 bits=1 ber=4.17e-02 loss=0.00e+00
      total stretches=1 paired=4 lost=0 added=0 garbled=0 bits=1 ber=3.13e-02 loss=0.00e+00 result=pass
      check crc32=d5cf8bf1
      end first=4 second=4

      """
    expect run_command("compare -b --every 3 --max-ber 0.03125 -m 2 a b")
      == CommandResult { stdout: lines }
    expect run_command("apply a -", input: lines) == CommandResult { stdout: "aBcd" }
  })
}
