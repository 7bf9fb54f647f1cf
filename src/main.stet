// The command line. This is the only module that reads or writes anything.
import cli
import io
import system
import ./log_reader { BadLog, LogReader }
import ./picture
import ./sample
import ./session { Session }

// Draws an order book's depth over time, from an event log.
type Command =
  | draw(log: cli.FileOrDash, Draw)  // replay a log, or - for standard input, and draw it as SVG
  | sample(Sample)                   // print the log of a made-up session

data Draw {
  out: cli.File?,  // save the picture here, and don't print it
}

data Sample {
  messages: MessageCount = 12_000,  // how many messages the exchange sends
  seed: Int = 1,                    // another seed gives another session
}

type MessageCount = Int where it >= 1

Command is cli.Cli
Draw is cli.Cli { out as "-o --out" }
Sample is cli.Cli

table Fault   | exit_code: u8 {
  bad_log     | 1
  bad_request | 2
  output_lost | 3
}

type Failure { fault: Fault, message: Text }

fn read_session(log: cli.FileOrDash) -> Session {
  var reader = LogReader()
  {
    io.reader_or_stdin(log.path()).each_line(line => reader.read_line(line))
    reader.finish()
  } catch e {
    fail match e {
      BadLog(bad) => Failure { fault: :bad_log, message: bad.text() }
      io.Error(reason) => Failure { fault: :bad_request, message: "{reason}" }
    }
  }
}

fn write(out: cli.File?, text: Str) {
  io.save_or_print(out?.path(), add => add(text)) catch e {
    fail Failure { fault: :output_lost, message: "{e}" }
  }
}

fn refuse_to_replace_log(log: cli.FileOrDash, out: cli.File?) {
  (some(log_path), some(out_path)) = (log.path(), out?.path()) else return
  is_same = io.is_same_file(log_path, out_path) catch e {
    fail Failure { fault: :bad_request, message: "{e}" }
  }

  if is_same {
    fail Failure { fault: :bad_request, message: "--out is the log itself" }
  }
}

fn warn(message: Str) { io.print_error("depth: warning: {message}") }

fn draw(log: cli.FileOrDash, options: Draw) {
  refuse_to_replace_log(log, options.out)
  history = read_session(log)
  write(options.out, picture.draw(history))
  for gap in history.gaps { warn(gap.text()) }
  for conflict in history.conflicts { warn(conflict.text()) }
}

fn print_sample(options: Sample) {
  io.with_stdout(add => sample.write(options.messages, options.seed, text => add(text))) catch e {
    fail Failure { fault: :output_lost, message: "{e}" }
  }
}

fn main() -> u8 {
  command = cli.read<Command>("depth") catch e { return cli.report(e) }
  {
    match command {
      :draw(log, options) => draw(log, options)
      :sample(options) => print_sample(options)
    }
  } catch failure {
    return io.report(failure.fault.exit_code, "depth: {system.unquoted_line(failure.message)}")
  }

  0
}
