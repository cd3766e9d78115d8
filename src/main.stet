// ration [--json] FILE
//
// Reads the machines and the requests from a JSON file, and prints a decision for each request.
import cli
import io
import json { Json }
import system
import ./rationing/collection { Collection }
import ./rationing/decision { Decision }
import ./rationing/machine { Machine }
import ./rationing/request { Request }
import ./report

// Shares the wear that each museum machine can bear among ranked requests.
data Options {
  file: cli.FileOrDash,  // the machines and the requests, as JSON, or - for standard input
  as_json: Bool,         // print the decisions as JSON
}

Options is cli.Cli { file as "FILE", as_json as "--json" }

data Input is Json { machines: List<Machine>, requests: List<Request> }

// The reading is strict, since a misspelled field would silently drop a limit or a booking.
fn decide(source: [u8]) -> List<Decision> {
  input = json.decode_strict<Input>(source)
  var museum = Collection(input.machines)
  museum.allocate(input.requests)
}

fn report_error(exit_code: u8, message: Str) -> u8 {
  io.report(exit_code, "ration: {system.unquoted_line(message)}")
}

fn main() -> u8 {
  options = cli.read<Options>("ration") catch e { return cli.report(e) }
  source = io.reader_or_stdin(options.file.path()).read_all() catch e {
    return report_error(2, "{e}")
  }

  decisions = decide(source) catch e { return report_error(1, "{e}") }
  output = if options.as_json { report.as_json(decisions) } else { report.as_text(decisions) }
  io.with_stdout(print => print(output)) catch e {
    return report_error(3, "the output is incomplete: {e}")
  }

  0
}
