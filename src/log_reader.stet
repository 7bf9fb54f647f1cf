// Turns the lines of a log into a session, or says what's wrong and on which line.
import ./book { TooMuchWaiting }
import ./event_log { Parser, Problem, is_skipped }
import ./gaps { OutOfOrder }
import ./replay { Replay, TooMuchTraded }
import ./session { Session }

pub data BadLog { line_number: Int?, message: LogLine }

pub fn BadLog.text(self) -> Text {
  if @line_number is some(number) { "line {number}: {@message}" } else { "{@message}" }
}

pub type LogReader {
  parser: Parser,
  replay: Replay? = none,
  line_number: Int = 0,
  // The number of a message's or an order's line that had no line feed, and so may be cut short.
  pub readonly cut_line: Int? = none,
}

pub fn LogReader.new() -> LogReader { LogReader { parser: Parser() } }

const byte_order_mark = "\u{feff}"

// Takes the next line as it is in the log, with its ending.
pub fn LogReader.read_line(edit self, raw: [u8]) {
  @line_number += 1
  line = if @line_number == 1 { raw.strip_prefix(byte_order_mark) else raw } else { raw }
  if not line.ends_with("\n") and not is_skipped(line) { @cut_line = @line_number }
  @replay_line(line) catch e {
    message: LogLine = match e {
      Problem(problem) => problem.message
      OutOfOrder(:sequence) => "the sequence number isn't above the last one"
      OutOfOrder(:time) => "the time is before the last message's"
      TooMuchWaiting(_) => "the total quantity waiting is above 2^63 - 1"
      TooMuchTraded(_) => "the total quantity traded is above 2^63 - 1"
    }

    fail BadLog { line_number: @line_number, message }
  }
}

fn LogReader.replay_line(edit self, line: [u8]) {
  message = @parser.read_line(line) else return
  if edit @replay is some(begun) { begun.apply(message) } else { @replay = Replay(message) }
}

pub fn LogReader.finish(take self) -> Session {
  @parser.finish() catch problem {
    fail BadLog { line_number: @line_number, message: problem.message }
  }

  finished = take @replay else fail BadLog { line_number: none, message: "the log has no messages" }
  finished.finish()
}
