// edgesplit FILE
//
// Exits with 1 if the handler has a mistake, 2 if it can't be read, and 3 if output was lost.
import cli
import io
import scan
import ./compiler
import ./listing
import ./parser
import ./plan { Split }
import ./report
import ./syntax { Source }

// Divides a request handler between an edge and an origin, prints both programs, and runs its
// sample requests.
data Options {
  file: cli.FileOrDash,  // the handler, or - for standard input
  only: Section?,        // print just this part
  trace: Bool,           // show each request's effects and messages
}

Options is cli.Cli { file as "FILE", only as "--only" }

type Section = edge | origin | requests

fn output_for(text: Str, options: Options) -> Text {
  // Whichever part is asked for, the halves that are printed are those of this text's handler.
  claim before listing.half(split, _) {
    last parser.parse(parsed) returned source
      and parsed == text
      and compiler.do_what_it_says(split.plan.steps, source.handler)
      and identical(split.source, source)
  }

  source = parser.parse(text)
  split = compiler.compile(source)
  sections = Section.all.filter(section => (options.only else section) == section)
  sections
    .map(section => match section {
      :edge => listing.half(split, :edge)
      :origin => listing.half(split, :origin)
      :requests => requests_section(source, split, options.trace)
    })
    .join("\n")
}

fn requests_section(source: Source, split: Split, has_trace: Bool) -> Text {
  proved require compiler.do_what_it_says(split.plan.steps, source.handler)

  if source.requests.is_empty() { return "There are no sample requests to run.\n" }
  runs = report.run_samples(source, split)
  timelines = if has_trace { report.timelines(source, split, runs) } else { "" }
  "{timelines}{report.summary(runs)}\nEach had the same response and effects as the unsplit handler.\n"
}

fn main() -> u8 {
  options = cli.read<Options>("edgesplit") catch e { return cli.report(e) }
  name = options.file.text()
  contents = io.reader_or_stdin(options.file.path()).read_all() catch e {
    return io.report(2, "edgesplit: {e}")
  }

  decoded = contents.utf8() else return io.report(2, "edgesplit: {name} isn't UTF-8")
  text = decoded.trim_prefix("\u{feff}")
  output = output_for(text, options) catch mistake {
    position = scan.position(text, mistake.at)
    io.print_error("{name}:{position.line}:{position.column}: {mistake.message}")
    return 1
  }

  io.with_stdout(add => add(output)) catch e {
    return io.report(3, "edgesplit: output was lost: {e}")
  }

  0
}
