// knit [CHART] [--width N | --repeats N] [--circular]
//
// Reads a chart, and prints its written instructions. This is the only module that uses ports.
import cli
import io
import ./chart { ChartError }
import ./pattern { PatternError }
import ./pattern_rows { Method }
import ./reports
import ./sizes { Request, SizeError, Width }
import ./stitches { Times }
import ./writing

// Turns a knitting chart into written rows. Reads standard input if there's no CHART, and writes
// for every size if none is given.
data Options {
  chart: cli.FileOrDash?,
  width: Width?,    // how many stitches to cast on
  repeats: Times?,  // how many times to work the frame, in place of a width
  circular: Bool,   // work in the round, with every round read from the right side
} where width is none or repeats is none, "give --width or --repeats, but not both"

Options is cli.Cli {
  chart as "CHART",
  width as "-w --width N",
  repeats as "-r --repeats N",
  circular as "-c --circular"
}

fn Options.request(self) -> Request? {
  if @width is some(width) {
    :width(width)
  } else {
    @repeats.map(repeats => Request.repeats(repeats))
  }
}

table Failure | exit_code: u8 {
  refused     | 1
  unreadable  | 2
  output_lost | 3
}

pub fn main() -> u8 {
  options = cli.read<Options>("knit") catch e { return cli.report(e) }
  file = options.chart?.file()
  bytes = io.reader_or_stdin(file?.path()).read_all() catch e {
    return io.report(Failure.unreadable.exit_code, "knit: {e}")
  }

  name = file?.text() else "stdin"
  text = bytes.utf8() else return refuse("{name}: a chart has to be UTF-8 text")
  method: Method = if options.circular { :circular } else { :flat }
  page = write_out(text, method, options.request()) catch e {
    return refuse(match e {
      ChartError(error) => reports.chart_error(name, error)
      PatternError(error) => reports.pattern_error(name, method, error)
      SizeError(error) => reports.size_error(name, error)
    })
  }

  io.with_stdout(add => add(page)) catch e {
    return io.report(Failure.output_lost.exit_code, "knit: the output is incomplete: {e}")
  }

  0
}

pub fn write_out(text: Str, method: Method, request: Request?) -> Text {
  charted = chart.parse(text)
  knitted = pattern.follow(charted, method)
  writing.write(charted.title, knitted, sizes.choose(knitted, request))
}

fn refuse(message: Str) -> u8 {
  io.print_error(message)
  Failure.refused.exit_code
}
