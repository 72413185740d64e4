// The command line, the input file and the exit codes.
import cli
import io
import system
import ./goals { Goal }
import ./layout
import ./naming
import ./network { Network }
import ./report
import ./shutoff
import ./timing

// Picks the fewest valves to close around a damaged gas main.
data Options {
  network: cli.FileOrDash,  // the file that describes the network, or - for standard input
  pipe: Text,               // the name of the damaged pipe
  close: List<Text>,        // put this valve in the plan, even if it isn't needed
  least_outage: Bool,       // cut off the fewest meters, even if that takes more valves
  max_valves: ValveCount?,  // cut off the fewest meters that at most N valves can
  time_limit: Duration?,    // settle for the best plan so far after this long, such as 30s
}

Options is cli.Cli {
  network as "NETWORK", pipe as "PIPE", close as "--close VALVE", max_valves as "--max-valves N"
}

// Any whole number. No network has as many valves as the largest Size, so more mean the same.
data ValveCount { count: Size }

ValveCount is Shown {
  fn text(self) -> Text { "{@count}" }
}

ValveCount is FromText {
  misfit = "must be a whole number, 0 or more"

  fn read(text: Str) -> ValveCount? { ValveCount { count: try text.parse_size_clamped() } }
}

fn Options.goal(self) -> Goal {
  if @max_valves is some(most) { return :within(most.count) }
  if @least_outage { :least_outage } else { :fewest_valves }
}

table Exit       | code: u8 {
  planned        | 0
  blocked        | 1
  bad_input      | 2
  lost_output    | 3
  out_of_time    | 4
  too_few_valves | 5
}

type Failure { exit: Exit, message: Text }
  claim @exit.code == 2 or @exit.code == 3  // So it can't be taken for a plan or a refusal.

fn bad_input(take message: Text) -> Failure { Failure { exit: :bad_input, message } }

fn read_network(file: cli.FileOrDash) -> Network {
  claim if succeeds {
    any io.Reader.read_all(_, _) returned bytes {
      any layout.parse(given) returned parsed { given == bytes and identical(parsed, result) }
    }
  }

  // No network comes from input that stops partway through a line.
  claim if succeeds {
    every io.Reader.read_all(_, _) returned bytes { bytes.last() == '\n' }
  }

  bytes = io.reader_or_stdin(file.path()).read_all() catch e { fail bad_input("{e}") }
  name = if file.path() is none { "standard input" } else { file.text() }
  layout.parse(bytes) catch e {
    fail match e {
      :bad_line(number, message) => bad_input("{name}:{number}: {message}")
      :no_source => bad_input("{name}: the network has no source")
      :not_utf8 => bad_input("{name}: this isn't UTF-8 text")
    }
  }
}

fn print(text: Str) {
  io.write_stdout(text) catch e {
    fail Failure { exit: :lost_output, message: "the output is incomplete: {e}" }
  }
}

fn run(options: Options) -> Exit {
  // The decision is about the network that was read, and the pipe, valves and goal that were named.
  claim before shutoff.decide(asked, damage, named, goal, _) {
    last read_network returned read
      and identical(asked, read)
      and read.pipes.get(options.pipe) == damage
      and naming.flags_just(read, options.close, named)
      and goal == options.goal()
  }

  // What's printed is that decision and nothing else, and the exit code says which kind it is.
  claim if succeeds {
    last shutoff.decide returned outcome
      and io.printed() == report.describe(options.pipe, outcome)
      and result.code == match outcome {
        :plan(_, _, :complete) => 0
        :blocked(_, _) | :conflict(_) => 1
        :plan(_, _, :stopped | :stopped_over_limit) => 4
        :too_few_valves(_, _) => 5
      }
  }

  start = Clock.monotonic()
  network = read_network(options.network)
  damage =
    network.pipes.get(options.pipe) else fail bad_input("there's no pipe named {options.pipe}")

  named = naming.look_up(network, options.close) catch e {
    fail bad_input("there's no valve named {e.name}")
  }

  outcome = shutoff.decide(
    network,
    damage,
    named,
    options.goal(),
    () => timing.time_left(Clock.monotonic() - start, options.time_limit),
  )
  print(report.describe(options.pipe, outcome))
  match outcome {
    :plan(_, _, :complete) => :planned
    :plan(_, _, :stopped | :stopped_over_limit) => :out_of_time
    :too_few_valves(_, _) => :too_few_valves
    :blocked(_, _) | :conflict(_) => :blocked
  }
}

fn main() -> u8 {
  // A good command line is carried out once, as it was given, and nothing else is printed.
  claim every cli.read<Options>(_, _, _, _, _) returned _ { run.calls.size == 1 }
  claim before run(asked) {
    last cli.read<Options> returned given and identical(asked, given)
  }

  claim never uses Console except [run, cli.read, cli.report]
  claim never uses Stdout except [run, cli.read, cli.report]
  claim before cli.report(_) { run never called }

  claim every run(_) returned ended { result == ended.code }
  claim if run failed _ { result == 2 or result == 3 }

  options = cli.read<Options>("shutoff") catch e { return cli.report(e) }
  exit = run(options) catch failure {
    return io.report(failure.exit.code, "shutoff: {system.unquoted_line(failure.message)}")
  }

  exit.code
}
