// knit [CHART] [--circular]
//
// Reads a chart, and prints its written instructions. This is the only module that uses ports.
import cli
import io
import ./chart { ChartError }
import ./pattern { Method, PatternError }
import ./reports
import ./writing

// Turns a knitting chart into written rows. Reads standard input if there's no CHART.
data Options {
  chart: cli.FileOrDash?,
  circular: Bool,  // work in the round, with every round read from the right side
}

Options is cli.Cli { chart as "CHART", circular as "-c --circular" }

table Failure | exit_code: u8 {
  refused     | 1
  unreadable  | 2
  output_lost | 3
}

fn main() -> u8 {
  options = cli.read<Options>("knit") catch e { return cli.report(e) }
  file = options.chart?.file()
  bytes = io.reader_or_stdin(file?.path()).read_all() catch e {
    return io.report(Failure.unreadable.exit_code, "knit: {e}")
  }

  name = file?.text() else "stdin"
  text = bytes.utf8() else return refuse("{name}: a chart has to be UTF-8 text")
  method: Method = if options.circular { :circular } else { :flat }
  page = instructions(text, method) catch e {
    return refuse(match e {
      ChartError(error) => reports.chart_error(name, error)
      PatternError(error) => reports.pattern_error(name, method, error)
    })
  }

  io.with_stdout(add => add(page)) catch e {
    return io.report(Failure.output_lost.exit_code, "knit: the output is incomplete: {e}")
  }

  0
}

fn instructions(text: Str, method: Method) -> Text {
  charted = chart.parse(text)
  writing.write(charted.title, pattern.follow(charted, method))
}

fn refuse(message: Str) -> u8 {
  io.print_error(message)
  Failure.refused.exit_code
}
