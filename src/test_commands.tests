// Logs and helpers for tests that run the commands, inside main.tests' `with_tool`.
import server/scenarios { CommandResult, read_file, run_command, write_file }

// `with_tool` saves this in the file "log".
pub const plain_log = """
  1 09:30:00 add b1 buy 100 50
  2 09:30:00 add s1 sell 102 40
  3 09:30:05 fill s1 sell 102 30
  4 09:30:10 add s2 sell 103 60

  """

// It takes three lines.
pub const first_snapshot = "1 09:30:00 snapshot 2\norder a buy 100 200\norder b sell 102 200\n"

pub const crossing_log = """
  1 09:30:00 snapshot 2
  order a buy 100 200
  order b sell 102 200
  2 09:30:01 add c buy 102 50
  3 09:30:01 fill b sell 102 50
  4 09:30:01 cancel c
  5 09:30:02 add d buy 102 100
  6 09:30:02 add e sell 105 50
  7 09:30:03 change d buy 104 100
  8 09:30:04.001 cancel d
  9 09:30:05 add f sell 100 10
  10 09:30:05.000001 cancel f
  11 09:30:06 fill e sell 105 10
  12 09:30:08 add g sell 99 10
  """

pub const thinning_log = """
  1 09:30:00 add a buy 100 500
  2 09:30:01 add s sell 150 10
  3 09:30:02 add b sell 102 500
  4 09:35:00 fill b sell 102 500
  5 09:35:01 fill s sell 150 10
  6 09:35:02 cancel a
  7 09:35:03 add c buy 100 500
  8 09:35:04 add d sell 110 500
  9 09:35:05 change d sell 109 500
  10 09:39:00 add e buy 99 10
  11 09:40:00 cancel d
  12 09:40:01 cancel e
  13 09:40:02 cancel c
  """

pub fn failure(exit_code: u8, message: Str) -> CommandResult {
  CommandResult { exit_code, stderr: "depth: {message}\n" }
}

pub fn warning(message: Str) -> Text { "depth: warning: {message}\n" }

pub fn cut_warning(line_number: Int) -> Text {
  warning("line {line_number} has no line break, so the log may have been cut off")
}

// Saves the log as s.log, with a line feed after it, and runs `odd` on that.
pub fn run_odd(text: Str, options: Str = "") -> CommandResult {
  write_file("s.log", text + "\n")
  run_command("odd s.log {options}".trim())
}

// The lines of a log that has to be listed without a warning.
pub fn listed(text: Str, options: Str = "") -> List<Text> {
  ran = run_odd(text, options)
  expect ran.exit_code == 0 and ran.stderr == ""
  expect ran.stdout.is_empty() or ran.stdout.ends_with("\n")
  ran.stdout.lines().map(line => "{line}")
}

// The picture that's saved for a log, which has to be drawn without a word.
pub fn quietly_drawn(text: Str) -> Text {
  write_file("s.log", text)
  expect run_command("draw s.log -o s.svg") == CommandResult {}
  read_file("s.svg") else panic("the picture was saved")
}
