// The tests in this folder, and main.tests, run the real main on a simulated machine.
import server/scenarios { CommandResult, run_command, start_command, write_file }
import ../main

pub const sent = "The quick brown fox jumps over the lazy dog, and then it runs far away."
pub const received = "The brown fox jumps right over the hazy dog, and then it runs far away."

pub const differences = """
  lost first=4+6 second=4+0
  added first=26+0 second=20+6
  changed first=35+1 second=35+1
  end first=71 second=71

  """

pub const differences_with_bytes = """
  lost first=4+6 second=4+0
  bytes second=20 726967687420
  added first=26+0 second=20+6
  bytes second=35 68
  changed first=35+1 second=35+1
  check crc32=ff907a83
  end first=71 second=71

  """

pub fn with_tool(scene: fn()) {
  files = [("sent", sent.bytes), ("received", received.bytes), ("empty", "".bytes)]
  scenarios.run(main.main, autostart: false, files: files, scene)
}

pub fn trouble(message: Str) -> CommandResult {
  CommandResult { exit_code: 2, stderr: "streamcmp: {message}\n" }
}

// Expects these lines, and then the end line, whether the second stream is a file or a pipe.
pub fn expect_report(options: Str, first: Str, second: Str, lines: [Str], exit_code: u8 = 1) {
  write_file("a", first)
  write_file("b", second)
  stdout = lines.map(line => "{line}\n").join("") + "end first={first.size} second={second.size}\n"
  expected = CommandResult { exit_code, stdout }
  expect run_command("compare {options} a b") == expected
  expect run_command("compare {options} a -", input: second) == expected
}

pub fn expect_rebuilt(first: [u8], report: Str, second: [u8]) {
  write_file("first", first)
  write_file("report", report)
  process = start_command("apply first report")
  expect process.wait_for_exit(1m) == 0 and process.stdout_bytes() == second
}
