// Making a report with --bytes, and applying it.
import random
import server/scenarios { CommandResult, run_command, start_command, write_file }
import ../model
import ./helpers {
  differences, differences_with_bytes, expect_rebuilt, expect_report, received, sent, trouble,
  with_tool,
}

// The report from "the quick brown fox" to "the quick green fox".
const green_stretch = "bytes second=10 67726565\nchanged first=10+4 second=10+4\n"
const green_check = "check crc32=3138bb5b\n"
const green_end = "end first=19 second=19\n"

fn expect_refusal(first: Str, lines: Str, message: Str) {
  result = run_command("apply {first} -", input: lines)
  expect CommandResult { ..result, stdout: "" } == trouble(message)
}

test "--bytes adds the new bytes" with scenarios {
  with_tool(() => {
    expect run_command("compare -m 6 --bytes sent received")
      == CommandResult { exit_code: 1, stdout: differences_with_bytes }
  })
}

test "a bytes line has at most 32 bytes" with scenarios {
  with_tool(() => {
    expect_report("-b", "", "abcdefghijklmnopqrstuvwxyz0123456", [
      "bytes second=0 6162636465666768696a6b6c6d6e6f707172737475767778797a303132333435",
      "bytes second=32 36",
      "added first=0+0 second=0+33",
      "check crc32=62b03ae8",
    ])
  })
}

test "--bytes adds a check line, even for equal or empty streams" with scenarios {
  with_tool(() => {
    write_file("a", "the quick brown fox")
    write_file("b", "the quick green fox")
    expect run_command("compare -b -m 4 a b")
      == CommandResult { exit_code: 1, stdout: green_stretch + green_check + green_end }

    expect_report("--bytes", "123456789", "123456789", ["check crc32=cbf43926"], exit_code: 0)
    expect_report("-b", "gone", "", ["lost first=0+4 second=0+0", "check crc32=00000000"])
    expect_report("-b", "", "", ["check crc32=00000000"], exit_code: 0)
  })
}

test "apply rebuilds the second stream" with scenarios {
  with_tool(() => {
    expect run_command("apply sent -", input: differences_with_bytes)
      == CommandResult { stdout: received }
  })
}

test "apply takes a report that was saved on Windows" with scenarios {
  with_tool(() => {
    saved = "\u{feff}" + differences_with_bytes.replace("\n", "\r\n")
    expect run_command("apply sent -", input: saved) == CommandResult { stdout: received }

    write_file("a", "the quick brown fox")
    green = "\u{feff}" + (green_stretch + green_check + green_end).replace("\n", "\r\n")
    expect run_command("apply a -", input: green) == CommandResult { stdout: "the quick green fox" }
  })
}

test "applying any report gives the second stream" (seed: u64, texture: model.Texture)
    with scenarios {
  var rng = random.new(seed)
  match_size = 1 + rng.below(40)
  window = 2 * match_size + rng.below(300)
  first = model.sample(edit rng, texture, rng.below(1000))
  second = model.damaged(edit rng, texture, first, 200)
  with_tool(() => {
    write_file("first", first)
    compared = run_command("compare -b -w {window} -m {match_size} first -", input: second)
    expect compared.exit_code == Int(first != second)
    expect compared.stdout.contains("check crc32={model.crc32(second).hex(8)}\nend ")
    expect_rebuilt(first, compared.stdout, second)
  })
}

test "apply holds its output to a check line, and does without one" with scenarios {
  with_tool(() => {
    write_file("a", "the quick brown fox")
    write_file("capitals", "THE QUICK BROWN FOX")
    (checked, unchecked) = (green_stretch + green_check + green_end, green_stretch + green_end)
    expect run_command("apply a -", input: checked)
      == CommandResult { stdout: "the quick green fox" }
    expect run_command("apply a -", input: unchecked)
      == CommandResult { stdout: "the quick green fox" }

    message = "line 3 of the report: the output has another checksum, so the first stream or the "
      + "report is wrong"
    expect_refusal("capitals", checked, message)
    expect_refusal("a", checked.replace("67726565", "67726566"), message)
    expect_refusal("a", checked.replace("3138bb5b", "3138bb5c"), message)
  })
}

test "apply refuses other bytes of the right size, and a mistyped digit" with scenarios {
  with_tool(() => {
    write_file("a", "the quick brown fox")
    write_file("capitals", "THE QUICK BROWN FOX")
    lines = run_command("compare -b -m 4 a -", input: "the quick green fox").stdout
    result = if each(true, false) {
      run_command("apply capitals -", input: lines)
    } else {
      run_command("apply a -", input: lines.replace("67726565", "67726566"))
    }

    expect result.exit_code == 2 and result.stderr.contains("checksum")
  })
}

test "whatever is wrong with its inputs, apply only succeeds if it wrote the second stream" (
  seed: u64,
  texture: model.Texture,
) with scenarios {
  var rng = random.new(seed)
  first = model.sample(edit rng, texture, 1 + rng.below(300))
  second = model.damaged(edit rng, texture, first, 50)
  with_tool(() => {
    write_file("first", first)
    var given = copy first
    var lines = copy run_command("compare -b -m 4 first -", input: second).stdout.bytes
    for _ in 0..1 + rng.below(2) {
      match rng.below(3) {
        0 => given[rng.below(given.size)] ^= u8(1 + rng.below(255))
        1 => lines[rng.below(lines.size)] = "0123456789abcdef"[rng.below(16)]
        else => given.swap(rng.below(given.size), rng.below(given.size))
      }
    }

    write_file("given", given)
    write_file("report", lines)
    process = start_command("apply given report")
    code = process.wait_for_exit(1m)
    expect code == 2 or (code == 0 and process.stdout_bytes() == second)
  })
}

test "apply refuses a report that's incomplete, or isn't about this stream" with scenarios {
  with_tool(() => {
    whole = differences_with_bytes
    write_file("longer", "{sent}!")
    expect_refusal(
      "sent",
      differences,
      "line 2 of the report: the new bytes are missing. Make the report with --bytes",
    )
    expect_refusal("sent", "", "line 1 of the report: the report stops before its end line")
    expect_refusal("sent", "hello\n", "line 1 of the report: this isn't a line of a report")
    endless = "x".repeat(1000)
    expect_refusal("sent", endless, "line 1 of the report: this isn't a line of a report")
    expect_refusal("sent", whole + endless, "line 7 of the report: there's more after the end line")
    expect_refusal("sent", whole + whole, "line 7 of the report: there's more after the end line")
    expect_refusal(
      "empty",
      whole,
      "line 1 of the report: the first stream is shorter than the report says",
    )
    expect_refusal(
      "longer",
      whole,
      "line 7 of the report: the first stream is longer than the report says",
    )
  })
}

test "apply refuses a report that hides a stretch, even if its sizes add up" with scenarios {
  with_tool(() => {
    lines = run_command("compare --min-size 2 sent -", input: sent.replace("lazy", "hazy")).stdout
    message = "line 1 of the report: some stretches were hidden. Make the report with --bytes"
    expect_refusal("sent", lines, message)

    write_file("a", "the quick brown fox")
    expect_refusal("a", "hidden stretches=1\n" + green_end, message)
  })
}

test "apply refuses a check line anywhere but just before the end line" with scenarios {
  (lines, problem) = each(
    (green_check + green_stretch + green_end, "2 of the report: only the end line may follow"),
    (green_stretch + green_check + green_check + green_end, "4 of the report: only the end line"),
    (green_stretch + green_check + "adrift first=0 second=0\n" + green_end, "only the end line"),
    (green_stretch + green_end + green_check, "there's more after the end line"),
    (green_stretch + green_check, "the report stops before its end line"),
    (green_stretch + "check crc32=3138bb5\n" + green_end, "this isn't a line of a report"),
  )

  with_tool(() => {
    write_file("a", "the quick brown fox")
    result = run_command("apply a -", input: lines)
    expect result.exit_code == 2 and result.stderr.contains(problem)
  })
}

test "apply refuses lines whose offsets don't add up" with scenarios {
  lines = each(
    "lost first=9+1 second=9+0\nlost first=5+1 second=4+0",
    "lost first=9+1 second=9+0\nlost first=20+1 second=20+0",
    "bytes second=3 41\nbytes second=5 42",
    "bytes second=3 41\nadded first=4+0 second=4+1",
    "bytes second=3 4142\nadded first=3+0 second=3+1",
    "bytes second=71 41\nend first=71 second=72",
    "adrift first=0 second=0\nend first=71 second=70",
  )

  with_tool(() => {
    expect_refusal(
      "sent",
      lines,
      "line 2 of the report: the offsets don't follow from the lines before",
    )
  })
}

test "apply refuses a report that's cut short anywhere" with scenarios {
  with_tool(() => {
    for size in 0..differences_with_bytes.size - 1 {
      expect run_command("apply sent -", input: differences_with_bytes[..size]).exit_code == 2
    }
  })
}
