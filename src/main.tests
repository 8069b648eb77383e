// The exit codes, and what counts as trouble. The command's other subjects are tested in scenes/.
import random
import server/scenarios { CommandResult, run_command, start_command, write_file }
import ./model
import ./scenes/helpers { differences, received, sent, trouble, with_tool }

test "equal streams exit with 0" with scenarios {
  with_tool(() => {
    expect run_command("compare sent sent") == CommandResult { stdout: "end first=71 second=71\n" }
    expect run_command("compare empty -") == CommandResult { stdout: "end first=0 second=0\n" }
  })
}

test "lost, added and changed stretches are printed, and exit with 1" with scenarios {
  with_tool(() => {
    expected = CommandResult { exit_code: 1, stdout: differences }
    expect run_command("compare -m 6 sent received") == expected
    expect run_command("compare -m 6 -w 1K - received", input: sent) == expected
    expect run_command("compare sent - --match 6", input: received) == expected
  })
}

test "input that can't be read exits with 2, and the report has no end line" with scenarios {
  with_tool(() => {
    expect run_command("compare sent x") == trouble("\"x\": no such file or folder")
    expect run_command("compare sent .") == trouble("\".\": it's a folder")
    expect run_command("compare - -")
      == trouble("both inputs are the same stream, which can only be read once")
  })
}

test "a recording that grows or shrinks while it's compared exits with 2" with scenarios {
  with_tool(() => {
    write_file("rec", "abcdef")
    process = start_command("compare {each("", "-t ", "--max-ber 1 --max-loss 1 ")}- rec")
    expect process.wait_for_exit(1s) is none
    write_file("rec", each("abcdefEXTRA", "abc"))
    process.type_text("abcdef")
    process.close_input()
    expect process.wait_for_exit(1m) == 2 and process.stdout() == ""
    expect process.stderr() == "streamcmp: \"rec\": its size changed while it was being read\n"
  })
}

test "only a file that has kept its size gets an end line, whenever it's written to" (
  seed: u64,
  is_file_first: Bool,
) with scenarios {
  var rng = random.new(seed)
  stream = rng.bytes(rng.below(300))
  before = [stream, model.damaged(edit rng, :noise, stream, 100), []][rng.below(3)].list()
  after = [
    before,
    before + rng.bytes(1 + rng.below(9)),
    before[..rng.below(before.size + 1)],
  ][rng.below(3)].list()
  pause = rng.below(stream.size + 1)
  with_tool(() => {
    write_file("rec", before)
    process = start_command(if is_file_first { "compare rec -" } else { "compare - rec" })
    process.type_bytes(stream[..pause])
    expect process.wait_for_exit(1s) is none
    write_file("rec", after)
    process.type_bytes(stream[pause..])
    process.close_input()

    is_same_size = after.size == before.size
    expect process.wait_for_exit(1m) == if is_same_size { Int(before != stream) } else { 2 }
    expect process.stdout().contains("end ") == is_same_size
    expect process.stderr().contains("\"rec\": its size changed") == not is_same_size
  })
}

test "sizes that are out of range are refused" with scenarios {
  with_tool(() => {
    for option in [
      "-w 0", "-w 2G", "-w lots", "-m 0", "-w 16 -m 17", "-w 16 -m 9", "--every 0", "--every 2G",
    ] {
      result = run_command("compare {option} sent sent")
      expect result.exit_code == 2 and result.stdout == ""
    }
  })
}

test "the help gives the exit code for running out of memory" with scenarios {
  with_tool(() => { expect run_command("--help").stdout.contains("102") })
}

test "a reader that goes away ends the tool with 141" with scenarios {
  with_tool(() => {
    process = start_command("compare sent received")
    process.close_output()
    expect process.wait_for_exit(1m) == 141
  })
}
