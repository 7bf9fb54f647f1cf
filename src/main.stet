// The command line. This is the only module that reads or writes anything.
import cli
import io
import streams { LineReader, LineTooLong }
import system
import ./framing { View }
import ./log_reader { BadLog, LogReader, Resent }
import ./market { Price }
import ./odd
import ./periods { Spread }
import ./picture { ChosenOutsideSession, OutsideSession }
import ./sample
import ./session { Period, Session }
import ./session_time { Time }

// Draws an order book's depth over time, from an event log.
type Command =
  | draw(log: cli.FileOrDash, Draw)  // replay a log, or - for standard input, and draw it as SVG
  | odd(log: cli.FileOrDash, Odd)    // replay a log, and list its odd moments
  | sample(Sample)                   // print the log of a made-up session

data Draw {
  out: cli.File?,   // save the picture here, and don't print it
  from: Text?,      // the first time to show, such as 09:36:20
  to: Text?,        // the last time to show
  low: Price?,      // the lowest price to show, in ticks
  high: Price?,     // the highest price to show
  spread: Spread?,  // also mark the times when the best sell is N or more above the best buy
  at: Text?,        // enlarge this moment, and not the thinnest
}

data Odd {
  from: Text?,      // the first time to list, such as 09:36:20
  to: Text?,        // the last time to list
  spread: Spread?,  // also list the times when the best sell is N or more above the best buy
}

data Sample {
  messages: MessageCount = 12_000,  // how many messages the exchange sends
  seed: Int = 1,                    // another seed gives another session
}

type MessageCount = Int where it >= 1

Command is cli.Cli

Draw is cli.Cli {
  out as "-o --out",
  at as "--at TIME",
  from as "--from TIME",
  to as "--to TIME",
  spread as "--spread N"
}

Odd is cli.Cli {
  from as "--from TIME", to as "--to TIME", spread as "--spread N"
}

Sample is cli.Cli

table Fault   | exit_code: u8 {
  bad_log     | 1
  bad_request | 2
  output_lost | 3
}

type Failure { fault: Fault, message: Text }

fn bad_request(message: Str) -> Failure { Failure { fault: :bad_request, message } }

fn output_lost(message: Str) -> Failure { Failure { fault: :output_lost, message } }

fn outside_log(whole: Period) -> Failure { bad_request("the log only covers {whole.text()}") }

fn parse_time(option: Str, text: Text?) -> Time? {
  given = try text
  session_time.parse(given) else fail bad_request("{option} needs a time such as 09:36:20.5")
}

fn parse_times(from_text: Text?, to_text: Text?) -> View {
  (from, to) = (parse_time("--from", from_text), parse_time("--to", to_text))
  if from is some(first) and to is some(last) and first > last {
    fail bad_request("--from is after --to")
  }

  View { from, to }
}

fn Draw.view(self) -> View {
  times = parse_times(@from, @to)
  if @low is some(low) and @high is some(high) and low > high {
    fail bad_request("--low is above --high")
  }

  chosen = parse_time("--at", @at)
  if chosen is some(time) and not times.includes(time) {
    fail bad_request("--at is outside --from and --to")
  }

  View { ..times, low: @low, high: @high, spread: @spread, chosen }
}

data Replayed { history: Session, resent: Resent?, cut_line: Int? }

fn read_session(log: cli.FileOrDash) -> Replayed {
  var reader = LogReader(), lines = LineReader(system.no_limit)
  {
    var input = io.reader_or_stdin(log.path())
    while lines.next(() => input.next()) { reader.read_line(lines.line_with_ending()) }
    Replayed { resent: reader.resent, cut_line: reader.cut_line, history: reader.finish() }
  } catch e {
    fail match e {
      BadLog(bad) => Failure { fault: :bad_log, message: bad.text() }
      io.Error(reason) => bad_request("{reason}")
      LineTooLong(_) => panic("a line has no limit")
    }
  }
}

fn write(out: cli.File?, text: Str) {
  io.save_or_print(out?.path(), add => add(text)) catch e { fail output_lost("{e}") }
}

fn refuse_to_replace_log(log: cli.FileOrDash, out: cli.File?) {
  out_path = out?.path() else return
  log_path: Path = log.path() else "/dev/stdin"
  log_stat = io.stat(log_path) catch e { fail bad_request("{e}") }
  out_stat = io.stat(out_path) catch e { fail output_lost("{e}") }

  // Both may be one terminal or socket, which writing doesn't harm.
  (some(source), some(target)) = (log_stat, out_stat) else return
  if source.kind == :file and source.is_same_file(target) {
    fail bad_request("--out is the log itself")
  }
}

fn warn(message: Str) { io.print_error("depth: warning: {message}") }

fn warn_if_resent_or_cut(resent: Resent?, cut_line: Int?) {
  if resent is some(skipped) { warn(skipped.text()) }
  if cut_line is some(number) {
    warn("line {number} has no line break, so the log may have been cut off")
  }
}

fn draw(log: cli.FileOrDash, options: Draw) {
  refuse_to_replace_log(log, options.out)
  view = options.view()
  Replayed { history, resent, cut_line } = read_session(log)
  svg = picture.draw(history, view) catch e {
    fail match e {
      OutsideSession(outside) => outside_log(outside.session)
      ChosenOutsideSession(outside) =>
        bad_request("--at is outside the log, which covers {outside.session.text()}")
    }
  }

  write(options.out, svg)
  for gap in history.gaps { warn(gap.text()) }
  for conflict in history.conflicts { warn(conflict.text()) }
  warn_if_resent_or_cut(resent, cut_line)
}

fn list_odd_moments(log: cli.FileOrDash, options: Odd) {
  view = parse_times(options.from, options.to)
  Replayed { history, resent, cut_line } = read_session(log)
  period = view.period(history.period) else fail outside_log(history.period)
  lines = odd.list(history, period, options.spread)
  io.with_stdout(add => for line in lines { add("{line.text()}\n") }) catch e {
    fail output_lost("{e}")
  }

  warn_if_resent_or_cut(resent, cut_line)
}

fn print_sample(options: Sample) {
  io.with_stdout(add => sample.write(options.messages, options.seed, text => add(text))) catch e {
    fail output_lost("{e}")
  }
}

fn main() -> u8 {
  command = cli.read<Command>("depth") catch e { return cli.report(e) }
  {
    match command {
      :draw(log, options) => draw(log, options)
      :odd(log, options) => list_odd_moments(log, options)
      :sample(options) => print_sample(options)
    }
  } catch failure {
    return io.report(failure.fault.exit_code, "depth: {system.unquoted_line(failure.message)}")
  }

  0
}
