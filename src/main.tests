// These tests run the real main on a simulated machine.
import server/scenarios { CommandResult, run_command, start_command }

const sent = "The quick brown fox jumps over the lazy dog, and then it runs far away."
const received = "The brown fox jumps right over the hazy dog, and then it runs far away."

const differences = """
  lost first=4+6 second=4+0
  added first=26+0 second=20+6
  changed first=35+1 second=35+1
  end first=71 second=71

  """

const differences_with_bytes = """
  lost first=4+6 second=4+0
  bytes second=20 726967687420
  added first=26+0 second=20+6
  bytes second=35 68
  changed first=35+1 second=35+1
  end first=71 second=71

  """

fn with_tool(scene: fn()) {
  files = [("sent", sent.bytes), ("received", received.bytes), ("empty", "".bytes)]
  scenarios.run(main, autostart: false, files: files, scene)
}

fn trouble(message: Str) -> CommandResult {
  CommandResult { exit_code: 2, stderr: "streamcmp: {message}\n" }
}

test "equal streams exit with 0" with scenarios {
  with_tool(() => {
    expect run_command("compare sent sent") == CommandResult { stdout: "end first=71 second=71\n" }
    expect run_command("compare empty -") == CommandResult { stdout: "end first=0 second=0\n" }
  })
}

test "lost, added and changed stretches are printed, and exit with 1" with scenarios {
  with_tool(() => {
    expected = CommandResult { exit_code: 1, stdout: differences }
    expect run_command("compare -m 6 sent received") == expected
    expect run_command("compare -m 6 -w 1K - received", input: sent) == expected
    expect run_command("compare sent - --match 6", input: received) == expected
  })
}

test "--bytes adds the new bytes" with scenarios {
  with_tool(() => {
    expect run_command("compare -m 6 --bytes sent received")
      == CommandResult { exit_code: 1, stdout: differences_with_bytes }
  })
}

test "by default, differences that are less than 32 bytes apart are one stretch" with scenarios {
  with_tool(() => {
    expect run_command("compare sent received").stdout
      == "changed first=4+32 second=4+32\nend first=71 second=71\n"
  })
}

test "a stretch that outlasts the window is announced" with scenarios {
  with_tool(() => {
    expect run_command("compare -w 32 sent empty").stdout
      == "adrift first=0 second=0\nlost first=0+71 second=0+0\nend first=71 second=0\n"
  })
}

test "a stretch is printed while its stream is still arriving" with scenarios {
  with_tool(() => {
    process = start_command("compare -m 6 sent -")
    process.type_text(received[..30])
    expect process.wait_for_exit(1h) is none
    expect process.stdout() == "lost first=4+6 second=4+0\n"

    process.type_text(received[30..])
    process.close_input()
    expect process.wait_for_exit(1m) == 1
    expect process.stdout() == differences
  })
}

test "input that can't be read exits with 2, and the report has no end line" with scenarios {
  with_tool(() => {
    expect run_command("compare sent x") == trouble("\"x\": no such file or folder")
    expect run_command("compare sent .") == trouble("\".\": it's a folder")
    expect run_command("compare - -")
      == trouble("both inputs are the same stream, which can only be read once")
  })
}

test "sizes that are out of range are refused" with scenarios {
  with_tool(() => {
    for option in ["-w 0", "-w 2G", "-w lots", "-m 0", "-w 16 -m 17"] {
      result = run_command("compare {option} sent sent")
      expect result.exit_code == 2 and result.stdout == ""
    }
  })
}

test "a reader that goes away ends the tool with 141" with scenarios {
  with_tool(() => {
    process = start_command("compare sent received")
    process.close_output()
    expect process.wait_for_exit(1m) == 141
  })
}
