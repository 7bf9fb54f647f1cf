// Turns the lines of a log into a session, or says what's wrong and on which line.
import ./book { TooMuchWaiting }
import ./event_log { Message, Parser, Problem, is_blank_or_comment }
import ./gaps { TimeWentBack }
import ./originals { Fingerprint, Originals, fingerprint }
import ./replay { Replay, TooMuchTraded }
import ./session { Session }

pub data BadLog { line_number: Int?, message: LogLine }

pub fn BadLog.text(self) -> Text {
  if @line_number is some(number) { "line {number}: {@message}" } else { "{@message}" }
}

// The messages that were skipped because the feed had sent them again.
pub data Resent { count: Int, first_line: Int }

pub fn Resent.text(self) -> Text {
  skipped = @count.with_noun("resent message", "resent messages")
  "skipped {skipped}, starting at line {@first_line}"
}

// A message's number isn't above the highest so far, and it's no copy of one that was kept.
type NotACopy {}

pub type LogReader {
  parser: Parser,
  originals: Originals,
  replay: Replay? = none,
  line_number: Int = 0,
  message_line: Int = 0,  // Where the message that's being read began.
  pub readonly resent: Resent? = none,
  // The number of a message's or an order's line that had no line feed, and so may be cut short.
  pub readonly cut_line: Int? = none,
}
  claim every kept in @originals.fingerprints {
    @replay is some(begun) and kept.sequence <= begun.highest_sequence()
  }

pub fn LogReader.new() -> LogReader { LogReader { parser: Parser(), originals: Originals() } }

const byte_order_mark = "\u{feff}"

// Takes the next line as it is in the log, with its ending.
pub fn LogReader.read_line(edit self, raw: [u8]) {
  @line_number += 1
  line = if @line_number == 1 { raw.strip_prefix(byte_order_mark) else raw } else { raw }
  if not line.ends_with("\n") and not is_blank_or_comment(line) { @cut_line = @line_number }
  @replay_line(line) catch e {
    message: LogLine = match e {
      Problem(problem) => fail BadLog { line_number: @line_number, message: problem.message }
      NotACopy(_) => "the sequence number is old, but the message isn't a copy"
      TimeWentBack(_) => "the time is before the last message's"
      TooMuchWaiting(_) => "the total quantity waiting is above 2^63 - 1"
      TooMuchTraded(_) => "the total quantity traded is above 2^63 - 1"
    }

    // The lines are well formed, and it's their message that's refused.
    fail BadLog { line_number: @message_line, message }
  }
}

fn LogReader.replay_line(edit self, line: [u8]) {
  if @parser.is_between_messages() { @message_line = @line_number }
  message = @parser.read_line(line) else return
  @take_message(message)
}

// Whether this number isn't above the highest so far.
spec fn LogReader.has_reached(self, sequence: Int) -> Bool {
  @replay is some(begun) and sequence <= begun.highest_sequence()
}

fn LogReader.take_message(edit self, message: Message) {
  spec is_old = (old self).has_reached(message.sequence)
  spec is_resent = (old @originals.fingerprints).has(fingerprint(message))
  claim if is_resent { succeeds and identical(@replay, old @replay) }
  claim if is_old and not is_resent { fails NotACopy }
  claim if old @replay is none {
    succeeds == (Replay.new(message) returned _)
  } else if not is_old {
    succeeds == (Replay.apply(_, message) returned _)
  }

  // Once a message is taken, any copy of it is resent, however much later that comes.
  claim if succeeds and not is_resent {
    @originals.fingerprints == old @originals.fingerprints + [fingerprint(message)]
  } else {
    @originals.fingerprints == old @originals.fingerprints
  }

  claim if succeeds {
    every sequence: Int {
      @has_reached(sequence) == ((old self).has_reached(sequence) or sequence <= message.sequence)
    }
  }

  claim if not is_resent { @resent == old @resent }
  claim if is_resent {
    @resent is some(now)
      and now.count == ((old @resent)?.count else 0) + 1
      and now.first_line == ((old @resent)?.first_line else old @message_line)
  }

  arrived = fingerprint(message)
  if edit @replay is some(begun) {
    if message.sequence <= begun.highest_sequence() { return @skip_copy(arrived) }
    begun.apply(message)
  } else {
    @replay = Replay(message)
  }

  @originals.add(arrived)
}

fn LogReader.skip_copy(edit self, arrived: Fingerprint) {
  if not @originals.has(arrived) { fail NotACopy {} }
  if edit @resent is some(resent) {
    resent.count += 1
  } else {
    @resent = Resent { count: 1, first_line: @message_line }
  }
}

pub fn LogReader.finish(take self) -> Session {
  @parser.finish() catch problem {
    fail BadLog { line_number: @line_number, message: problem.message }
  }

  finished = take @replay else fail BadLog { line_number: none, message: "the log has no messages" }
  finished.finish()
}
